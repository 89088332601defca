# Reviews

## 2027-01-08, of 928a5e4

One bug, which needs a failed save. None was found in rounds, moves or introductions.

**Tried,** on the built page in Chromium, with an emulated touch screen and no real phone:

- 3,000 drawn steps on 60 drawn books of up to 13 dogs (moves, ticks, away marks, limits, bonds,
  removals, Undo, Redo and reloads), against a model written for this review that searches every
  split. Then 70 plans on those books, followed through their walks. Nothing differed.
- Backups that were cut short, had a dog or a day twice, a missing dog or very large ids, and one
  restored twice. A saved book cut short, a replaced book brought back, and a killed browser.
- Double presses, a held Enter, odd names and limits, and a Move with 37 walks on a small phone.
- Full storage, two tabs, a tab of the earlier release, and books of 60 to 1,000 dogs.

### Bug: after one "couldn't be saved" is dismissed, later changes go unsaved without a word

**Input.** Open the sample in tabs A and B.

1. Fill the site's storage (in a test, `set_storage_full(true)`). In A, add a dog, Uno. The page says
   "Your changes couldn't be saved on this device." Press Dismiss.
2. Free the storage. In B, add a dog, Otro, which is saved.
3. In A, add Dos, and move Frida to a walk of her own on Monday. A minute later, add Tres.

**The right answer.** There's room again, so step 3's changes are saved, or else the page says that
they weren't. README.md: "If a change can't be saved, the page says so".

**What it did.** A showed each change as made, with no warning anywhere. It saved none of them, and
never showed Otro. A reload brought only the browser's general question about leaving, and after
that, Uno, Dos, Tres and the move were gone.

- If step 2 records instead that Frida and Luna quarrel, A's Monday goes on suggesting them together
  on walk 1, with no warning. SPEC.md rules that out.
- The silence needs no second tab. While storage stays full, no change after Dismiss gets a warning.
  A lone tab does save them all at its first change once there's room.

### For the owner to decide

Each of these was seen, and may be deliberate.

1. **A move can put a dog with an away dog that it quarrels with, and says nothing.** On Monday, give
   Luna a walk of her own, mark Borges and Lobo away, and move her to Canela and Truco. When Lobo is
   back, all your Monday walks are set aside, and the next move replaces them. Should Move warn of it?
2. **Two tabs that save at the same moment lose a change, and neither says so.** With a tick timed for
   the same millisecond in each, one was lost in 10 tries of 10. A person could hardly do that by hand.
3. **A round can be a walk too long from as few as eighteen dogs.** Eighteen friends in three packs of
   six, at a limit of 9, get three walks where two would do. The summary does say that there may be a
   shorter round.
4. **Undo reaches back only 200 changes.** After 201 ticks, the first couldn't be undone. README.md
   gives no such limit, and entering a book's friendships could easily pass it.
5. **Going back to the earlier release drops the arranged walks** at its first save, with no warning.
   README.md says that of a tab that's still open from before Move, but that one kept them: it refused
   to save, and said that its change couldn't be saved.
