# Reviews

## 2027-01-09, at e8ebe5d

Two bugs were found. Both lose work without a warning, and both need a second tab. They were seen
in the site that `stet build` makes, in headless Chromium 156 with real key and mouse events. Each
tab had a window of its own.

### Bugs

**1. After a crash, opening two tabs together can lose the latest work for good, even a solved
shift and its tick.**

- *Input.* In a new browser profile, open `?shift=breakfast-1` and wait 7 seconds. Solve it, a move
  every 1.5 seconds: 1, 3 and 2 in rack A, B and C, 1 and 2 in log A and B, and 2, 5 and 1 at minutes
  1 to 3. Five seconds after the win, kill all the browser's processes with SIGKILL. Start it on the
  same profile, and open `?shift=breakfast-1` and `?shift=banquet-14` at the same moment, as someone
  might who gets their tabs back.
- *The right answer.* Breakfast 1 is solved, and has its tick. README.md says that work "outlasts a
  crash".
- *What it did.* Breakfast 1 had only its clues, and Breakfast had "0 solved". Neither tab said
  anything, and loading the page again didn't bring the work back.
- *How often.* In 3 of 3 tries, and 3 of 3 with Banquet 3597 as the second tab. With Lunch 1, Dinner 2
  and Banquet 3597 opened together, Lunch 1 lost its last two entries in 7 of 7. Nothing was lost with
  one tab, with the second opened 2 seconds later, or with Banquet 1 or Dinner 2 as the second tab.

**2. A move that's made while another tab is loading can vanish, and takes Undo's history with it.**

- *Input.* Open `?shift=lunch-1`, write 1 in rack A, and select log A. Begin to load
  `?shift=banquet-3597` in a second tab, and 100 ms later type 1 in the first.
- *The right answer.* Log A keeps its 1, and both moves can be undone. The other tab is on another
  shift, and nobody has played in it.
- *What it did.* The 1 was written, and then log A went blank again, with no message. Undo and Redo
  were both disabled.
- *How often.* In 10 of 11 tries, with the key from 50 to 300 ms after the load began. With Banquet 1
  it was 2 of 11, and with Breakfast 2 none. So a player would meet it only rarely.

### For the owner to decide

- **Keep leaves a grid's last blank.** On Breakfast 1, Suppose, write 1 and 2 in log A and B, and
  Keep. The log stays 1 2 3 4 and a blank. The ticket says "any move that changes a grid's numbers or
  marks", but an earlier rule says that Keep changes no number. README.md asks this too.
- **One Undo too many loses a second try at a solved shift.** Solve Breakfast 1, Start over, make two
  moves, and press Ctrl+Z three times. The solved shift is back, as promised. But a solved shift has
  no Redo, so the two moves are gone, and nothing asked first.

### Tried, with nothing found

- **Puzzles.** All 39,996 answers give their two grids, by a separate program. Each Breakfast and
  Lunch has just one answer, by trying every order. README.md's counts for Breakfast are right.
- **Hints.** The 30,725 rewinding explanations in each level's first 1,500 shifts name the true
  slots, bumps and pans. Hints alone solve Dinner 9423.
- **Play.** About 4,500 random steps in 42 shifts agree with a plain model. They covered buttons,
  keys, two digits, notes, last numbers, suppositions, hints, Undo, Redo, Start over and reloads.
  Pressing the replay's and the practice rack's buttons in a rush raised no error.
- **Saving.** A real kill with one tab, Back to a page that another tab has played since, a frozen
  tab, and full storage, which does warn. Also odd links and odd shift numbers.
- **Layout.** For all 31 shapes of rack, in 69 windows from 320 to 1,920 px wide, notes stay in their
  cells and no cell is cut off. A hint's cell stays in view on seven screens, three of them phones on
  their side.

No other browser, real phone or screen reader was tried, and nobody listened to the sound.
