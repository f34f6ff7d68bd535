# Reviews

## 2027-01-08, at df7ea52
I ran the built program on a terminal, and read the code and its claims. I tried:
- **Sheets:** a second print, two windows, a link, a pipe or notes in the sheet's place, a write that fails, a history or bookmarks cut short, and a script that's copied, replaced or cut short while it's open.
- **Scripts:** passages typed in the layouts of the Folger, MIT and Project Gutenberg editions, and odd names, headings and characters.
- **Keys:** 14,400 random keys, clicks and resizes on four scripts, with no panic.
- **Size:** 900,000 words with 1,000 bookmarks, which loads in 2 s and prints in under 2 s.

I didn't try a folder or a sheet that the user may not write to.

Below, " // " stands for a blank line, and " / " for a plain line break. "Quote" means look up the word, and press `b` and then `p`.

### Bugs, worst first
**1. A label with a period inside its name gives the wrong speaker, and its words count as spoken.** There's no warning. Twelve Angry Men labels its jurors in this way.
- Input: `ACT I // FOREMAN: Who votes guilty? // JUROR NO. 3: The boy is a killer. // JUROR NO. 8: I have a doubt.` Quote "doubt".
- Right: `I have a doubt.` under `Act 1, JUROR NO. 8`, in a play of 12 words and 3 speakers. SPEC.md says that labels never count as spoken words. These begin a line, are in capitals and end in a colon like the script's other label, and README.md names no such limit.
- It did: `8: I have a doubt.` under `Act 1, JUROR NO`, with 14 words and 2 speakers. The two jurors are ranked as one, and "8" is a neighbor.
- With the labels `NO. 3:` and `NO. 8:`, it prints `NO. 8: I have a doubt.` under `Act 1, FOREMAN`, who is given all 16 words.
- Likewise, among labels such as `SARAH:`, `P.C. SMITH:` and `P.C. JONES:` become one speaker, and it prints `JONES: We have a warrant.` under `P`. `J.B.:` is cited as `J`, and `CMDR. GALLOWAY: Open the door.` prints as `GALLOWAY: Open the door.` under `CMDR`.

**2. A direction on a line of its own cuts a quotation in two, which can reverse its meaning.** There's no warning.
- Input: `ACT I // ANN. / I did not / [She kneels.] / kill the king. // BOB. / Rise.` Quote "king".
- Right: `I did not / [She kneels.] / kill the king.` NOTES.md says "A direction that interrupts a sentence stays in its quotation", and there's no blank line in this one.
- It did: just `kill the king.`, under `Act 1, ANN`.
- A direction that wraps over three lines does the same: `ANN. I did not [she rises, and crosses / slowly to the window, where she stands / looking out] kill the king.` One that takes two lines is quoted properly.

**3. Once a copy of the script is deleted, the original updates the copy's sheet, and its own goes out of date.**
- Input: save the sample as p.txt and as c/p.txt, and work in one folder throughout. Open p.txt, bookmark the first line of "blood", and print: `Printed to p-quotations.txt.` Open c/p.txt and print: `Printed to p-quotations-2.txt.` Delete c/p.txt. Open p.txt, bookmark the second line, and print.
- Right: `Updated p-quotations.txt.`, with both quotations. The ticket says that `p` updates "the sheet that I last printed for this script", and NOTES.md that a copy gets its own. Neither p.txt nor its sheet was touched.
- It did: `Updated p-quotations-2.txt.`, and so did the next print. p-quotations.txt kept one quotation, so the sheet with the plain name is the stale one, as the ticket complained.

**4. A rank before a name ends a quotation.**
- Input: `ACT I // ANN: I never met Gen. Burgoyne at all. // BOB: No.` Quote "met".
- Right: `I never met Gen. Burgoyne at all.` NOTES.md says that a quotation is the sentence around the word.
- It did: `I never met Gen.`

### For the owner to decide
I saw each of these. They're stated limits, or could fairly be meant, but they can hurt a student.
- **Another play saved under the script's path takes over its sheet.** Print from p.txt, rename that to mac.txt, save Hamlet as p.txt, and quote from it. It says `Updated`, with one bookmark left out, and the Macbeth quotation is gone from the sheet. mac.txt has no bookmarks to print it from.
- **An update drops quotations that the script no longer has,** and the earlier sheet isn't kept. Just saving the script with CR LF line endings dropped both of my quotations that ran over a line. It warns, and keeps their bookmarks. But if the script is edited while it's open, `v` doesn't flag which were left out, and if all were, `p` only says "There's nothing to print."
- **Deleting a flagged bookmark can lose another play's,** as README.md says. I moved Macbeth's script.txt, pressed `d` in Hamlet's, and Macbeth had no bookmarks.
- **A link to the script with another file name shows no bookmarks.** NOTES.md says both that they're saved under the file name and that a script is the same file "by any path or link".
- **A sheet with notes in it stays out of date under the plain name,** which is NOTES.md's first open question.
- **Misreadings that README.md gives** have no warning. `de GUICHE.`'s speech is printed as the speaker's before him. A running head `ACT I` loses the rest of a speech, and the scene from later citations. A second paragraph `The rain has stopped.` can't be found.
- **Misreadings that it doesn't give:**
  - Where labels look like `Jack.`, the paragraph `Gwendolen and Cecily [Speaking together.] Your names are a barrier.` is printed, names and all, as the previous speaker's.
  - Where a label is a name by itself, as in MIT's Shakespeare, the unmarked direction `To BANQUO` becomes a speaker, and takes the rest of Macbeth's speech.
  - `Scene 4a` isn't a heading, so its speeches are cited as Scene 4.
  - `don‘t` and `don´t` aren't found by "don't", though NOTES.md says that an apostrophe's shape doesn't matter.
