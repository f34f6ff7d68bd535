# Reviews

## 2027-01-08, at df7ea52
I ran the built program on a terminal, and read the code and its claims. I tried:
- **Sheets:** a second print, two windows, a link, a pipe or notes in the sheet's place, a write that fails, a history or bookmarks cut short, and a script that's copied, replaced or cut short while it's open.
- **Scripts:** passages typed in the layouts of the Folger, MIT and Project Gutenberg editions, and odd names, headings and characters.
- **Keys:** 14,400 random keys, clicks and resizes on four scripts, with no panic.
- **Size:** 900,000 words with 1,000 bookmarks, which loads in 2 s and prints in under 2 s.

I didn't try a folder or a sheet that the user may not write to.

Below, " // " stands for a blank line, and " / " for a plain line break. "Quote" means look up the word, and press `b` and then `p`.

### Bugs, worst first
**1. A label with a period inside its name gives the wrong speaker, and its words count as spoken.** There's no warning. Twelve Angry Men labels its jurors in this way.
- Input: `ACT I // FOREMAN: Who votes guilty? // JUROR NO. 3: The boy is a killer. // JUROR NO. 8: I have a doubt.` Quote "doubt".
- Right: `I have a doubt.` under `Act 1, JUROR NO. 8`, in a play of 12 words and 3 speakers. SPEC.md says that labels never count as spoken words. These begin a line, are in capitals and end in a colon like the script's other label, and README.md names no such limit.
- It did: `8: I have a doubt.` under `Act 1, JUROR NO`, with 14 words and 2 speakers. The two jurors are ranked as one, and "8" is a neighbor.
- With the labels `NO. 3:` and `NO. 8:`, it prints `NO. 8: I have a doubt.` under `Act 1, FOREMAN`, who is given all 16 words.
- Likewise, among labels such as `SARAH:`, `P.C. SMITH:` and `P.C. JONES:` become one speaker, and it prints `JONES: We have a warrant.` under `P`. `J.B.:` is cited as `J`, and `CMDR. GALLOWAY: Open the door.` prints as `GALLOWAY: Open the door.` under `CMDR`.

**2. A direction on a line of its own cuts a quotation in two, which can reverse its meaning.** There's no warning.
- Input: `ACT I // ANN. / I did not / [She kneels.] / kill the king. // BOB. / Rise.` Quote "king".
- Right: `I did not / [She kneels.] / kill the king.` NOTES.md says "A direction that interrupts a sentence stays in its quotation", and there's no blank line in this one.
- It did: just `kill the king.`, under `Act 1, ANN`.
- A direction that wraps over three lines does the same: `ANN. I did not [she rises, and crosses / slowly to the window, where she stands / looking out] kill the king.` One that takes two lines is quoted properly.

**3. Once a copy of the script is deleted, the original updates the copy's sheet, and its own goes out of date.**
- Input: save the sample as p.txt and as c/p.txt, and work in one folder throughout. Open p.txt, bookmark the first line of "blood", and print: `Printed to p-quotations.txt.` Open c/p.txt and print: `Printed to p-quotations-2.txt.` Delete c/p.txt. Open p.txt, bookmark the second line, and print.
- Right: `Updated p-quotations.txt.`, with both quotations. The ticket says that `p` updates "the sheet that I last printed for this script", and NOTES.md that a copy gets its own. Neither p.txt nor its sheet was touched.
- It did: `Updated p-quotations-2.txt.`, and so did the next print. p-quotations.txt kept one quotation, so the sheet with the plain name is the stale one, as the ticket complained.

**4. A rank before a name ends a quotation.**
- Input: `ACT I // ANN: I never met Gen. Burgoyne at all. // BOB: No.` Quote "met".
- Right: `I never met Gen. Burgoyne at all.` NOTES.md says that a quotation is the sentence around the word.
- It did: `I never met Gen.`

### For the owner to decide
I saw each of these. They're stated limits, or could fairly be meant, but they can hurt a student.
- **Another play saved under the script's path takes over its sheet.** Print from p.txt, rename that to mac.txt, save Hamlet as p.txt, and quote from it. It says `Updated`, with one bookmark left out, and the Macbeth quotation is gone from the sheet. mac.txt has no bookmarks to print it from.
- **An update drops quotations that the script no longer has,** and the earlier sheet isn't kept. Just saving the script with CR LF line endings dropped both of my quotations that ran over a line. It warns, and keeps their bookmarks. But if the script is edited while it's open, `v` doesn't flag which were left out, and if all were, `p` only says "There's nothing to print."
- **Deleting a flagged bookmark can lose another play's,** as README.md says. I moved Macbeth's script.txt, pressed `d` in Hamlet's, and Macbeth had no bookmarks.
- **A link to the script with another file name shows no bookmarks.** NOTES.md says both that they're saved under the file name and that a script is the same file "by any path or link".
- **A sheet with notes in it stays out of date under the plain name,** which is NOTES.md's first open question.
- **Misreadings that README.md gives** have no warning. `de GUICHE.`'s speech is printed as the speaker's before him. A running head `ACT I` loses the rest of a speech, and the scene from later citations. A second paragraph `The rain has stopped.` can't be found.
- **Misreadings that it doesn't give:**
  - Where labels look like `Jack.`, the paragraph `Gwendolen and Cecily [Speaking together.] Your names are a barrier.` is printed, names and all, as the previous speaker's.
  - Where a label is a name by itself, as in MIT's Shakespeare, the unmarked direction `To BANQUO` becomes a speaker, and takes the rest of Macbeth's speech.
  - `Scene 4a` isn't a heading, so its speeches are cited as Scene 4.
  - `don‘t` and `don´t` aren't found by "don't", though NOTES.md says that an apostrophe's shape doesn't matter.

## 2027-01-08, a second look, at aea6867
I read the code, and looked where the review above didn't. Its notation holds here, and the bugs are numbered on from its four. I saw each in the built program, on a terminal. I tried:
- **Scripts:** labels with one space after them, captions and titles under a heading, punctuation in names, and marks or invisible characters in and around words.
- **Loading:** 138,000 random jumbles of labels, headings, brackets and odd spaces, with no panic.
- **Paths:** odd file names, a script from a pipe, linked data folders, and a working folder that's linked, moved, deleted or not named in UTF-8.
- **The screen:** odd searches and families, pasting, typing ahead, Ctrl-Z, control and wide characters, and a bookmark taller than the screen.
- **Size:** a family of 26 stars on 890,000 words, which takes 7 s to type and look up, and a speech of 180,000 words on one line.

I too ran as root, so a folder that the user may not write to is still untried.

### Bugs, worst first
Only bug 12 gives a warning.

**5. Where one space follows a label, ordinary speeches go to the wrong speaker, or vanish.** The program reads the other speeches of such a script properly, and README.md names no such limit.
- Input: `ACT I // HAMLET Is he mad? // GRAVEDIGGER Yes. You sent him to England. // HAMLET Why was he sent? // GRAVEDIGGER Because he was mad.` Quote "England".
- Right: `You sent him to England.` under `Act 1, GRAVEDIGGER`, in a play of 17 words. It gives that with two spaces after each label.
- It did: the same under `Act 1, HAMLET`, with 18 words, one of them the label.
- With `BARNARDO 'Tis now struck twelve.` among such labels, it says `Nobody says "twelve" in this play.` `BARNARDO He.` is lost too, and `BARNARDO “Stand,” I say.` is printed, label and all, as FRANCISCO's, who spoke before.

**6. Captions such as `Setting:`, `Time:` and `At Rise:` become speakers, and their directions count as spoken.**
- Input: `ACT I // Setting: A dark kitchen. // Time: Late at night. // At Rise: Ann is washing a knife. // ANN: It is so dark in here tonight. // BOB: Put the knife down. // ANN: No.` Quote "knife".
- Right: one use, by BOB, in a play of 12 words and 2 speakers, as it gives if the captions are in capitals. SPEC.md says that directions never count as spoken words, and README.md that a character such as TIME needs an entrance.
- It did: two uses, 23 words and 5 speakers, and printed `Ann is washing a knife.` under `Act 1, At Rise`. For "night", the only speaker is "Time".

**7. Some more labels are missed, and their speeches are cited as the speaker's before.** Neither is among README.md's limits.
- Input: `ACT I // ANN: Who did it? // JAMES' MOTHER: I killed him. // ANN: Why?` Quote "killed".
- Right: `I killed him.` under `Act 1, JAMES' MOTHER`, with 7 words and 2 speakers. `JAMES'S MOTHER:` works.
- It did: `JAMES' MOTHER: I killed him.` under `Act 1, ANN`, with 9 words and 1 speaker. `"DOC":` goes the same way.
- Input: `ACT I // Macb. If we should fail? // Lady M. Peace: we shall not fail. // Macb. Go on. // Lady M. Come to bed.` Quote "peace".
- Right: `Peace: we shall not fail.` under `Act 1, Lady M`, with 14 words, as it gives with a comma for the colon.
- It did: the same under `Act 1, Macb`, with 16 words.

**8. A setting that begins with a number makes up a scene for the citations.**
- Input: `ACT II // SCENE: 1692. A bedroom in Salem. // ANN: Who is there? // BOB: I am home.` Quote "home".
- Right: `Act 2, BOB`. NOTES.md says that citations leave out a scene that the script doesn't give.
- It did: `Act 2, Scene 1692, BOB`. `SCENE: 10 Downing Street.` gives Scene 10, and `SCENE: SIX MONTHS LATER` gives Scene 6, which a student wouldn't notice.

**9. A soft hyphen or italics inside a word hides that use.** NOTES.md's rule 2 says that I see every use.
- Input: `ACT I // ANN: It was mur-der. // BOB: It was no murder.`, with an invisible soft hyphen (U+00AD) for the `-`, as text from a web page may have. Look up "murder".
- Right: two uses, in a play of 7 words. It did: just BOB's, with 8 words.
- Likewise, in `ACT I // ANN: _You_'re mad. // BOB: No, you're mad.`, which has Project Gutenberg's italics, "you're" finds just BOB's.

**10. A quotation loses the sign that begins it, or takes the next one's.** NOTES.md says that a quotation is the sentence around the word.
- Input: `ACT I // ANN: $500 is all I have. // BOB: No.` Quote "all".
- Right: `$500 is all I have.` It did: `500 is all I have.`
- In `ANN: I know. *Never* again.`, "know" prints as `I know. *`.

**11. An initial ends a quotation,** as a rank does in bug 4.
- Input: `ACT I // ANN: I never met J. B. Priestley at all. // BOB: No.` Quote "met".
- Right: the whole sentence. It did: `I never met J.`

**12. Bookmarks can't be saved from the home folder, if their folder is a link that leads out of it.**
- Input: with XDG_DATA_HOME unset, bookmark a line and quit. Move ~/.local/share/concordance, or ~/.local/share, out of the home folder, and leave a link to it. Start with the home folder as the working folder, and bookmark another line.
- Right: it's saved, as it is from a working folder outside the home folder. The user may write there.
- It did: `That change wasn't saved: … access is denied`. `p` then prints, but can't record its sheet.

### For the owner to decide
- **Speakers whose names begin alike can't be told apart in the ranking.** ANTIPHOLUS OF SYRACUSE and ANTIPHOLUS OF EPHESUS are both `ANTIPHOLUS O…`, even at 200 columns, until one is chosen.
- **A scene's title in capitals becomes a speaker.** In `SCENE THREE // THE POKER NIGHT // Four men sit at cards. // ANN: …`, the direction is counted, ranked and printed as THE POKER NIGHT's.
- **`First Clown.` isn't a label among ones like `HAMLET.`,** however often it comes, though each word has the capital that README.md asks for. His speeches are cited as Hamlet's.
- **`--- ACT II ---` and `FINAL SCENE` aren't headings,** so their speeches are cited under the act or scene before.
- **Renaming the working folder leaves the sheet with the plain name out of date,** and starts a numbered one. NOTES.md states this, but it's what the ticket complained of.
