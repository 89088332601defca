# Reviews

## 2027-01-08, of 928a5e4

One bug, which needs a failed save. None was found in rounds, moves or introductions.

**Tried,** on the built page in Chromium, with an emulated touch screen and no real phone:

- 3,000 drawn steps on 60 drawn books of up to 13 dogs (moves, ticks, away marks, limits, bonds,
  removals, Undo, Redo and reloads), against a model written for this review that searches every
  split. Then 70 plans on those books, followed through their walks. Nothing differed.
- Backups that were cut short, had a dog or a day twice, a missing dog or very large ids, and one
  restored twice. A saved book cut short, a replaced book brought back, and a killed browser.
- Double presses, a held Enter, odd names and limits, and a Move with 37 walks on a small phone.
- Full storage, two tabs, a tab of the earlier release, and books of 60 to 1,000 dogs.

### Bug: after one "couldn't be saved" is dismissed, later changes go unsaved without a word

**Input.** Open the sample in tabs A and B.

1. Fill the site's storage (in a test, `set_storage_full(true)`). In A, add a dog, Uno. The page says
   "Your changes couldn't be saved on this device." Press Dismiss.
2. Free the storage. In B, add a dog, Otro, which is saved.
3. In A, add Dos, and move Frida to a walk of her own on Monday. A minute later, add Tres.

**The right answer.** There's room again, so step 3's changes are saved, or else the page says that
they weren't. README.md: "If a change can't be saved, the page says so".

**What it did.** A showed each change as made, with no warning anywhere. It saved none of them, and
never showed Otro. A reload brought only the browser's general question about leaving, and after
that, Uno, Dos, Tres and the move were gone.

- If step 2 records instead that Frida and Luna quarrel, A's Monday goes on suggesting them together
  on walk 1, with no warning. SPEC.md rules that out.
- The silence needs no second tab. While storage stays full, no change after Dismiss gets a warning.
  A lone tab does save them all at its first change once there's room.

### For the owner to decide

Each of these was seen, and may be deliberate.

1. **A move can put a dog with an away dog that it quarrels with, and says nothing.** On Monday, give
   Luna a walk of her own, mark Borges and Lobo away, and move her to Canela and Truco. When Lobo is
   back, all your Monday walks are set aside, and the next move replaces them. Should Move warn of it?
2. **Two tabs that save at the same moment lose a change, and neither says so.** With a tick timed for
   the same millisecond in each, one was lost in 10 tries of 10. A person could hardly do that by hand.
3. **A round can be a walk too long from as few as eighteen dogs.** Eighteen friends in three packs of
   six, at a limit of 9, get three walks where two would do. The summary does say that there may be a
   shorter round.
4. **Undo reaches back only 200 changes.** After 201 ticks, the first couldn't be undone. README.md
   gives no such limit, and entering a book's friendships could easily pass it.
5. **Going back to the earlier release drops the arranged walks** at its first save, with no warning.
   README.md says that of a tab that's still open from before Move, but that one kept them: it refused
   to save, and said that its change couldn't be saved.

## 2027-01-08, a second look, of 7cd18cc

Two small bugs, both in how a press reaches the book. None was found in the rules of the trial pack or
of bonds. The code is as it was for the review above, so that one's bug is still open.

**Tried,** on the built page in Chromium, with an emulated touch screen and no real phone:

- 3,000 drawn steps in Build a pack and Friendships, on 40 drawn books of 5 to 12 dogs (following,
  filling, cards, saving packs, bonds, removals, Undo and Redo). After each, the saved book, the web's
  fading, the flags and the summary were compared with a model written for this review. Nothing differed.
- A tab that was frozen, or left and reached by Back, while another recorded a quarrel. Storage that
  was blocked or cleared, and a backup taken while it was full.
- Ctrl+Z in forms, questions and fields, a name still being composed by a phone's keyboard, a press
  straight after typing, and a list left open while the book is replaced.
- Names such as `__proto__`, with ñ typed both ways, or very long. Backups with a byte order mark, in
  other encodings, or with a bond twice.
- Whether each dog in the web can be hit, with 16, 30 and 60 dogs on five screens, and scrolling past
  the web by finger. "Fill it for me" took 0.2 s for 60 dogs, nearly all friends, and 8 s for 200.

### Bug 1: an open "Who has to come too?" outlasts its book, and overwrites another pair's bond

**Input.**

1. Start an empty book, and add Coco, Sol, Nube, Bruno and Toto, in that order. Record that Sol and
   Toto quarrel, and download a backup. Then load the sample dogs.
2. In tab A, with Luna centered in Friendships, press the leaf on Frida's row. Leave its list open.
3. In tab B, restore the backup.
4. Go back to A, and choose Coco from the list.

**The right answer.** The list was opened for Luna and Frida, so it closes, as an open Move does, or
the choice is refused. Sol and Toto still quarrel. README.md says of a replaced book that "a press
that was meant for it is refused".

**What it did.** The list stayed open, now with the new book's dogs. The choice was saved for Sol and
Toto, with no warning: their quarrel became "Only with Coco". The panel behind the list does change to
Sol, but the list shows neither dog of its pair. With a backup that had the sample's other dogs, the
list looked just as before, and a pack with the two that had quarreled was then called at ease.

### Bug 2: a press on a tick is lost if it comes straight after typing the limit

**Input.** In the sample, on a screen of 390 × 844 or 1280 × 900, open Rounds and choose Monday. Type
4 in "Most dogs on a walk". Without pressing Enter, press Alfajor's tick.

**The right answer.** "13 dogs in 4 walks.", without Alfajor, as it is after Enter. README.md says that
leaving the field takes the limit too.

**What it did.** "14 dogs in 4 walks.", with Alfajor still ticked, by mouse and by finger. The list
moved by a row during the press. README.md says that the ticks can move, but not that a press is lost.
It happened in 11 of 27 tries over three screens, limits and controls, Away switches among them. No
other dog was ever changed instead.

### For the owner to decide

Each of these was seen, and may be deliberate.

1. **Coming back to Introductions can change the dog.** Center Frida there, and record her first walk
   into Parque Lezama. Visit Friendships, where a blocked plan sends you, and come back. It's now
   Mora's plan, also into Parque Lezama, so a hasty "They got along" is recorded for the wrong pair.
2. **An introduction can ask for a dog that's away, and doesn't say so.** With Canela away, Mora's
   next walk is still "With Canela for company". README.md does say that away marks affect no plan.
3. **Two dogs can have names that look the same.** "Don Juan" was let in three times: with one space,
   with two, and with a no-break space. A quarrel could then be recorded for the wrong one.
4. **An edited backup can lose every bond without a word.** With `"recorded"` misspelled, it was
   restored as sixteen strangers. The page's own backups can't be like that.
