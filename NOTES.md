# Notes

## Open questions
None.

## Rules that must always hold
1. Labels, captions, headings, directions and margin numbers never count as spoken words. That covers a label's manner, and the speech after a label belongs to the whole name in it. Narration that README.md's rule makes a direction adds nothing to anyone's counts, and still shows in its scene.
2. I see every use of my word or family, once each, in the play's order, with the use in the center. The numbers beside the forms that I've kept add up to the number of lines.
3. Choosing a neighbor or a speaker leaves just the lines that have it, as many as the list said.
4. Speakers are ranked by their uses relative to how much they say, and their ranks and raw counts are true for the forms that I've kept.
5. Every printed quotation matches the script letter for letter, under the right act, scene and speaker. It's a whole sentence, even if a direction interrupts it, and its citation has no scene that the script doesn't give.
6. I don't lose a bookmark unless I remove it, and printing never overwrites a file of mine. A sheet is mine once I've changed it. Nothing that I do in one script loses a bookmark that it doesn't show me.
7. After I print, the file that the message names has exactly the quotations that `--print` gives, apart from changes that I was told weren't saved.
8. A print that fails leaves my earlier sheet whole.

README.md's limits say where the program is known to fall short of these.

## Other rules
### Words
- Case doesn't distinguish words, but accents and endings do: "blood" doesn't find "blood's". The apostrophes `'`, `’` and `ʼ` are the same, and are ignored at a word's edge.
- Any other mark separates words, even `‘`, `´` or a soft hyphen. So "to-morrow" is two words, and is found as a phrase.
- Any kind of space, such as a no-break space, reads as a plain one. A form feed at the start of a line is ignored.

### Searching
- Enter in the search box looks up the highlighted suggestion, which is the typed word itself if anyone says it. With a `+` or a `*` in the box, it looks up the whole family, whichever form is highlighted.
- A part of a family that has no word is ignored. A family is refused, with a message, if it has no word, or has a star that doesn't follow a word's last letter or digit, as in `bl*d`, `blood*'s`, `th'*`, `blood *` and `blood**`. What was typed then stays in the box, and the list under it is empty.
- A message names the parts that nobody says, as they were typed, and the rest are shown. A part is said even if all its matches are inside longer ones. If nobody says any part, I stay in the box.
- Matches that partly overlap are each a use. A use's form is its words, compared as in a search.

### Narrowing
- A neighbor is a single word within five spoken words of a use's own first or last word, in the same speech, and may be of the family. The rarer neighbor wins a tie, and ties among forms or speakers go by first use.
- Several neighbors can be chosen, and a line must have them all. They move to the top of their list. One speaker can be chosen at a time. While either is chosen, the line of help on the lines gives Esc in place of Tab, which still works.
- Speakers who never use the word aren't listed, and there's no minimum size of part. Choosing neighbors narrows their uses too, but their totals of words are always for the whole play.
- A form that's left out counts in neither the lines nor the side lists, and isn't highlighted in a scene. Shorter matches inside it don't return, and its word can still be a neighbor. A new search puts every form back.
- Each form has its number of lines beside it, even if that's 0 or it's left out. A message says so if it can't be left out. The title of the lines says how many are left out, on the row below if that doesn't fit on the border.

### Names
- Labels that differ only in case are one speaker. "ALL" and "ROSS and ANGUS" are speakers of their own.
- A word of the stage or an interjection, as in "SILENCE." or "AUTHOR:", is a label only if someone of that name enters.
- A period after a number ends the label in "GUARD 2. Yes.", but is part of the name in "1. WITCH". A name such as "JUROR NO. 8" must end as the script's other labels do, and one of its labels must be where a speech could begin. "J.B.:" is cited with both periods. "Rule No. 1: never lie" is speech, since it isn't in capitals and goes on in lower case, and "P.S.:" is no name.
- An initial or a rank is part of the name in "K. HENRY." and "Gen. Burgoyne:", but the label ends at it in "Gen. Tomorrow.", and in "K. Tomorrow." unless README.md's rule for "K. Hen." applies. For that rule, "I" isn't an initial, and a name such as "K. Hen." that comes twice shows what labels look like, as "Exe." does.
- A line of narration or of speech may begin with a speaker's title, as in "MRS. PEARCE returns." or "JUROR NO. 8 rises.", and that isn't the label "MRS." or "JUROR NO."

### Labels
- For a label, a line opens a paragraph if it comes after a blank line, a heading or a direction. But "Police officer:" opens none after a direction that follows a comma, since the sentence goes on.
- Once such a phrase has opened two, it's a label on any line that isn't in brackets, and may have a direction or a manner. Its words can't have a comma between them. Such labels show by themselves that a script's labels end in a colon, if they're most of them and one comes first.
- Where one space follows most labels, a speech may begin with a capital, a quotation mark, an apostrophe, an ellipsis, a dash or a direction. A number, or a mark that stands apart, needs a name that has another label. So does a word in lower case after such a mark or a quotation mark, and that line must also sound spoken. The longest name in capitals wins, unless a shorter one has another label and the longer goes on with a word such as "NO".
- Where most labels look like "_Nora_.", a name in that form without italics is a label only if it has them elsewhere.
- Before a label, there may be several directions, or one that began an earlier line. Such a label may have a manner, and its plain label may differ in case.

### Manners
- In a script whose labels end in a colon, a name in capitals may have a manner on any line that isn't in brackets. If blank lines separate the speeches, the line before mustn't break off in mid-sentence. In other scripts, only a short and evident manner counts, as in "NURSE, calling:".
- A manner doesn't run past a blank line, or end at a colon in brackets, in parentheses or between digits. It runs on to a line that looks like a label only from one that breaks off in mid-sentence. With no blank lines between speeches, a label of the usual form wins unless it follows a word such as "to" or "Mrs.".
- A comma joins names only after a name in capitals, so "Ross, Angus:" is Ross with a manner. After a name such as "GUARD 2" or "P.C. JONES", what looks like a manner is one, as in "GUARD 2, OFFSTAGE:". So is the "V.O." of "ANN, V.O.:".

### Directions, captions and narration
- A line inside a longer pair of square brackets is never a heading, a label or the end of a paragraph. But if a pair begins as "[Exit." does, or would hold two labels, or a heading that opens a paragraph, its first bracket may have been left open, so those lines are judged as usual. A bracket that isn't closed in its speech ends with its line.
- Whether a paragraph's wording is a direction's goes by its words outside brackets, parentheses and a closing exit.
- A caption that isn't in capitals stays in its speech where it reads as speech and couldn't be a label: in mid-sentence, after a sentence if it goes on in lower case or sounds spoken, and at a paragraph's start if both. A caption takes the rest of its paragraph if nothing follows its colon, or its line is evidently wrapped.
- For narration, the words for the speaker or the hearer are the first- and second-person pronouns, with forms such as "yourself", "we've" and "let's", but not "O" or "oh". A paragraph is indented if its first line begins with any space. It's in brackets only if all its words are, so "[Rising] It is late." can be narration. A label that has only directions after it has no speech yet.

### Headings, and what isn't the play
- A line such as "Act II. Did you?" is speech if it isn't in capitals, has a period, a question mark or an exclamation mark, and follows a line that breaks off or a label with no speech yet. The period of "Sc." doesn't count.
- A title page, contents, a cast list, Project Gutenberg's notices and text before a scene's first label aren't spoken. A cast list runs to the next heading or entrance. If neither comes, or dialogue comes first, it's one paragraph.
- Speeches before the first heading count if that's an epilogue's, or a later act's or scene's. Before any other, only a chorus or a narrator speaks.
- A prologue or an epilogue with no label is spoken by "Prologue" or "Epilogue", and none of its paragraphs is narration.
- A script that isn't UTF-8, has an escape or NUL character, or has no speeches is refused with exit code 1.

### Quotations
- A quotation is the sentence around the word, with the marks that follow it. So before "_[Exit.]_", it ends in that direction's first underscore. A direction that interrupts a sentence stays in its quotation, however many lines it takes, and one between two sentences is in neither.
- A blank line ends a sentence, even inside a direction, and so does a line such as "* * *". Before a direction that takes a whole line, a period ends the sentence unless it follows a title or one letter. Any other stop does unless the speech goes on in lower case.
- Citations use Arabic numbers, and leave out an act or a scene that the script doesn't give.

### Bookmarks
- Bookmarks are saved at each change, under the script's file name, in $XDG_DATA_HOME/concordance or ~/.local/share/concordance. Another window sees them when it next starts.
- A script is the same by any path or link that keeps its file name. One that can't be looked at, as in a locked folder, counts as still there.
- A bookmark's sentence also counts as gone if it's now read differently, or as another speaker's. A flagged bookmark isn't printed, and the warning about that follows "Printed to" or "Updated".
- A change to my bookmarks that can't be saved is reported, lasts for that run, and counts on the sheet. A damaged file of bookmarks stops the program from starting, and is never overwritten.

### Sheets
- `p` prints from the script and the bookmarks as they're saved now, so it includes another window's changes. If either can't be loaded, it prints what this window has.
- A sheet is updated only if its name is still a plain file with just what was printed. One that can't be read or replaced fails the print.
- A script keeps its sheet when it's edited or moved, but not if both happen between two prints. A script with another file name gets its own, and so does a copy while both files are there. Once either is gone, the other counts as that one moved. A working folder goes by its real path.
- Which sheets were printed is saved beside the bookmarks. If it can't be, the print still works, I'm told, and the sheet is updated only for that run. If that record is damaged, it's begun again.
