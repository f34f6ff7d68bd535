# Notes

## Open questions
- **What does a "plain script" look like?** SPEC.md names no format. The program reads the layouts that students are likely to download or type, and has to guess where a direction isn't marked.
- **How long is a quotation?** It's taken to be the sentence around the word.
- **What does "print" mean?** It's taken to be plain text, in a file or on standard output. No printer is driven.

## Rules that must always hold
1. Stage directions and speaker labels never count as spoken words.
2. I see every use of my word, once each, in the play's order, with the word in the center.
3. Choosing a neighbor or a speaker leaves just the lines that have it, as many as the list said.
4. Speakers are ranked by their uses relative to how much they say, and the raw counts beside them are true.
5. Every printed quotation matches the script letter for letter, under the right act, scene and speaker.
6. I don't lose a bookmark unless I remove it, and printing never overwrites a file of mine.
