# Reviews

## 2027-01-09, at e8ebe5d

Two bugs were found. Both lose work without a warning, and both need a second tab. They were seen
in the site that `stet build` makes, in headless Chromium 156 with real key and mouse events. Each
tab had a window of its own.

### Bugs

**1. After a crash, opening two tabs together can lose the latest work for good, even a solved
shift and its tick.**

- *Input.* In a new browser profile, open `?shift=breakfast-1` and wait 7 seconds. Solve it, a move
  every 1.5 seconds: 1, 3 and 2 in rack A, B and C, 1 and 2 in log A and B, and 2, 5 and 1 at minutes
  1 to 3. Five seconds after the win, kill all the browser's processes with SIGKILL. Start it on the
  same profile, and open `?shift=breakfast-1` and `?shift=banquet-14` at the same moment, as someone
  might who gets their tabs back.
- *The right answer.* Breakfast 1 is solved, and has its tick. README.md says that work "outlasts a
  crash".
- *What it did.* Breakfast 1 had only its clues, and Breakfast had "0 solved". Neither tab said
  anything, and loading the page again didn't bring the work back.
- *How often.* In 3 of 3 tries, and 3 of 3 with Banquet 3597 as the second tab. With Lunch 1, Dinner 2
  and Banquet 3597 opened together, Lunch 1 lost its last two entries in 7 of 7. Nothing was lost with
  one tab, with the second opened 2 seconds later, or with Banquet 1 or Dinner 2 as the second tab.

**2. A move that's made while another tab is loading can vanish, and takes Undo's history with it.**

- *Input.* Open `?shift=lunch-1`, write 1 in rack A, and select log A. Begin to load
  `?shift=banquet-3597` in a second tab, and 100 ms later type 1 in the first.
- *The right answer.* Log A keeps its 1, and both moves can be undone. The other tab is on another
  shift, and nobody has played in it.
- *What it did.* The 1 was written, and then log A went blank again, with no message. Undo and Redo
  were both disabled.
- *How often.* In 10 of 11 tries, with the key from 50 to 300 ms after the load began. With Banquet 1
  it was 2 of 11, and with Breakfast 2 none. So a player would meet it only rarely.

### For the owner to decide

- **Keep leaves a grid's last blank.** On Breakfast 1, Suppose, write 1 and 2 in log A and B, and
  Keep. The log stays 1 2 3 4 and a blank. The ticket says "any move that changes a grid's numbers or
  marks", but an earlier rule says that Keep changes no number. README.md asks this too.
- **One Undo too many loses a second try at a solved shift.** Solve Breakfast 1, Start over, make two
  moves, and press Ctrl+Z three times. The solved shift is back, as promised. But a solved shift has
  no Redo, so the two moves are gone, and nothing asked first.

### Tried, with nothing found

- **Puzzles.** All 39,996 answers give their two grids, by a separate program. Each Breakfast and
  Lunch has just one answer, by trying every order. README.md's counts for Breakfast are right.
- **Hints.** The 30,725 rewinding explanations in each level's first 1,500 shifts name the true
  slots, bumps and pans. Hints alone solve Dinner 9423.
- **Play.** About 4,500 random steps in 42 shifts agree with a plain model. They covered buttons,
  keys, two digits, notes, last numbers, suppositions, hints, Undo, Redo, Start over and reloads.
  Pressing the replay's and the practice rack's buttons in a rush raised no error.
- **Saving.** A real kill with one tab, Back to a page that another tab has played since, a frozen
  tab, and full storage, which does warn. Also odd links and odd shift numbers.
- **Layout.** For all 31 shapes of rack, in 69 windows from 320 to 1,920 px wide, notes stay in their
  cells and no cell is cut off. A hint's cell stays in view on seven screens, three of them phones on
  their side.

No other browser, real phone or screen reader was tried, and nobody listened to the sound.

## 2027-01-09, a second look, at 7cd2bd3

One more bug was found. It's akin to bug 1 above, but needs no second tab. It was seen in the site
that `stet release` makes, in headless Chromium 156 with real key and mouse events. No code has
changed since the review above, so its two bugs stand. They weren't tried again.

### Bugs

**3. After a crash, a key or a click while the page is loading loses the latest work for good, with
just one tab.**

- *Input.* As in bug 1, solve Breakfast 1 in a new profile, here with a move a second, and kill the
  browser five seconds after the win. Start it on the same profile, begin to load `?shift=lunch-1` in
  one tab, and 100 ms later type 1. Then open `?shift=breakfast-1`.
- *The right answer.* Breakfast 1 is solved, and has its tick. README.md says that work "outlasts a
  crash", and the key was a move in another shift.
- *What it did.* Lunch 1 had its 1, but Breakfast 1 had only its clues, and Breakfast had "0 solved".
  The page said nothing. Clicking Lunch while Banquet 3597 was loading did the same, in 2 of 3 tries.
- *How often.* In 9 of 9 kills where the key came just before the page was first drawn, whether on
  Lunch 1 or on Breakfast 1 itself. Nothing was lost in 18 where it came later or not at all. On a
  busy machine, a key half a second into loading Banquet 3597 still lost the work. So a player would
  meet it only rarely.

### For the owner to decide

- **The page is hard to read in a high-contrast theme.** This was seen with Chromium's emulation of
  forced colors. In the light theme, a number that you write in the log is pale yellow on white, at
  about 1.4 to 1. In both themes, a clue in the rack or the order looks just like your own entry, and
  "See the striped slots" points to slots with no stripes. To see all three, write 3 and 2 in rack A
  and B of Lunch 3, and 1 in log A.
- **A tab with the page's first version can replace a solved shift.** Begin Lunch 3 in the page of
  442c6da, and leave that tab open. Solve it in today's page, and then write one number in the old
  tab. The solution and its tick are gone, with no question and no Undo. README.md allows this, and
  it matters only if someone still has such a tab.
- **Undo forgets Start over after 1,000 moves.** Solve Breakfast 1, Start over, and switch a note on
  and off 1,000 times in all. Undo then stops at the empty board, though after 999 it brings back the
  solution. README.md gives no such limit.

### Tried, with nothing found

- **Puzzles.** In Chromium, all 39,996 shifts show the same clues as the native build that
  shifts.sh pins, and each opens in under a second. Each has just one answer, Dinners and Banquets
  too, by a separate program that tries every rack and log.
- **Hints.** About 10,300 hints in 800 shifts, from boards with right entries in random cells, all
  fill the right number. A separate program checked the reasons that they give for sorting, replaying
  and about 2,350 trials, and found none false. No trial that ends in "nothing fits" came up.
- **The replay.** For 30 shapes of rack on five screens, each pan ends in its slot and nothing is cut
  off at the sides. Two whole replays have the right captions. Their sound plays without clipping, and
  muting silences it.
- **Touch and keys.** A double tap on Start over doesn't agree to it, even where "Clear and start
  over" appears under the finger. Quick taps on notes and Undo all count. Keys still work after the
  focused button is disabled, and digits work with Shift.
- **Saving.** Closing a tab straight after a move, two crashes in a row, and a reload or a close
  while the page is loading after a crash. Blocked storage, which does warn. Sharing saves with
  real builds of two earlier versions. With 2,000 solved Banquets saved, a move takes under 50 ms.
- **Other settings.** Serving from a subfolder, and dark mode. With 24 px text a phone's grids and
  pad no longer fit together, but the page doesn't scroll sideways.

No other browser, real phone or screen reader was tried. The sound was measured, but not listened to.

## Since those reviews

Bugs 1 to 3 are fixed, as are the lost second try and the high-contrast theme. The owner chose to keep
the rest as it is: Keep and Drop write no last number, Undo stops after 1,000 steps, and a move in a
tab with an older version may replace that shift's work.
