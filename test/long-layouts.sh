#!/bin/sh
# Loads scripts as long as all of Shakespeare, full of manners and narration, and prints a bookmark
# from the end of each. Reading them in quadratic time would take minutes.
set -eu
export XDG_DATA_HOME=data
mkdir -p data/concordance
echo '{"bookmarks":[{"citation":"Act 1, BOB","text":"Fair is foul.","repeat":0}]}' \
  > data/concordance/play.txt.json

# The script is $1, then $2 80,000 times, and then $3.
check() {
  awk -v first="$1" -v middle="$2" -v last="$3" 'BEGIN {
    printf "ACT I\n\n%s", first
    for (i = 0; i < 80000; i++) printf "%s", middle
    print last
  }' > play.txt
  printed=$("$PROGRAM" --print play.txt)
  [ "$printed" = "$(printf 'Fair is foul.\n    -- Act 1, BOB')" ] || { echo "$printed"; exit 1; }
}

check '' 'ANN, with a cry of\nher soul: When shall we three meet again?\n\n' 'BOB, low: Fair is foul.'
check 'BOB, turning to\n' 'ANN, who stands in the thunder and the rain, and then to\n' \
  'EVE: Fair is foul.'
check 'ANN. Hail.\n\nBOB. Fair is foul.\n\n' \
  'The girl [softly] enters in state, with a hat of feathers.\n\n' 'ANN. Go.'
