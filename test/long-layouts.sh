#!/bin/sh
# Loads scripts as long as all of Shakespeare, each full of one hard form, and prints a bookmark
# from the end of each. Reading them in quadratic time would take minutes.
set -eu
export XDG_DATA_HOME=data
mkdir -p data/concordance
echo '{"bookmarks":[{"citation":"Act 1, BOB","text":"Fair is foul.","repeat":0}]}' \
  > data/concordance/play.txt.json

# The script is $1, then $2 80,000 times, and then $3.
check() {
  awk -v first="$1" -v middle="$2" -v last="$3" 'BEGIN {
    printf "ACT I\n\n%s", first
    for (i = 0; i < 80000; i++) printf "%s", middle
    print last
  }' > play.txt
  printed=$("$PROGRAM" --print play.txt)
  [ "$printed" = "$(printf 'Fair is foul.\n    -- Act 1, BOB')" ] || { echo "$printed"; exit 1; }
}

check '' 'ANN, with a cry of\nher soul: When shall we three meet again?\n\n' 'BOB, low: Fair is foul.'
check 'BOB, turning to\n' 'ANN, who stands in the thunder and the rain, and then to\n' \
  'EVE: Fair is foul.'
check 'ANN. Hail.\n\nBOB. Fair is foul.\n\n' \
  'The girl [softly] enters in state, with a hat of feathers.\n\n' 'ANN. Go.'
check 'ANN.\n' 'When shall we [softly] three meet again, in the rain?    40\n' \
  '\nANN.  1606\n\nBOB.\nFair is foul.    45'
check 'BOB: Hail.\n\n' 'Police officer: When shall we meet?\n\n[Enter Bob.] BOB: Soon.\n\n' \
  '[Thunder.] BOB: Fair is foul.'
check '' 'K. Hen. When shall we three meet again, in the rain?\nExe. Soon.\n' 'BOB. Fair is foul.'
check '' '[Scene 2]\n\nANN: Go.\n\nTHE END\n\nSource: a copy.\n\n' \
  'Act 1, The Heath\n\nBOB: Fair is foul.'
check '' 'ANN Yes. When shall we meet?\n\nEVE “Soon,” I say.\n\nEVE exits with a torch.\n\n' \
  'BOB Yes. Fair is foul.'
check '' 'JUROR NO. 8: When?\n\nLIEUT. KAFFEE - in the rain: Soon.\n\nAt Rise: A heath,\nat night.\n\n' \
  'SCENE: 1692. A heath.\n\nBOB - low: Fair is foul.'
check 'ANN.\nI did not\n' '[She kneels in the thunder and the rain.]\n' 'go.\n\nBOB.\nFair is foul.'
