# The Dishwasher's Rack

A logic puzzle in a web page. Each clean pan takes the place of the first larger pan on the top
shelf. That pan drops a shelf and does the same, and a pan that finds nothing larger joins the end.
You get fragments of three records of a shift, and work out the rest:

- **the rack** at closing time,
- **the log**, which has the minute in which each slot first filled, and
- **the washing order**.

Then the shift is replayed, clatter and all. It's the Robinson–Schensted correspondence in an apron.

## Playing

    stet run --watch    # serves it at http://127.0.0.1:8080, and needs Node 22.15 or later

Pick a blank and then a number, with the pointer or the keys. **How to play** has a rack to practice
on, the tricks and the keys. Two scratch racks follow your entries from each end of the shift.
**Hint** points out a wrong entry if there is one. Otherwise it says where to look, then why, and
only then fills the cell.

There are four levels, of 5, 7, 9 and 12 pans. Each has shifts numbered from 1 to 9999, and a number
always gives the same puzzle, so the address can be shared. Two numbers may give the same one too,
most often at Breakfast, whose 9,999 shifts have only 1,453 different puzzles and 49 different
answers.

- **Start over** asks first, and says what it will clear, including a solved shift's tick. Enter or
  Escape keeps the work, and no key plays a move behind the question. If another tab changes that
  shift meanwhile, the question is withdrawn. After you agree, Undo brings everything back.
- **Undo** goes back at most 1,000 steps, and can't take back a win. Undo and Redo forget their steps
  when you reload, leave that shift or play it in another tab.
- **Redo** is beside the replay's buttons when Undo has brought back a solved shift. It starts over
  again without asking, and then gives back your moves.
- **The keys** 0, - and = do what the pad's 10, 11 and 12 do. With Notes on, each key is one note. In
  ink, typing both digits within 0.9 seconds writes those numbers too.
- **Notes** are at least 9 px, and inside their cell, on screens from 360 px wide. A cell that's too
  narrow for them all says how many more it has. The selected cell's notes are all listed just above
  the pad, at 12 px or more.
- **On a phone, a hint** lies along the bottom of the screen, and the page scrolls to keep its cell in
  view. A long explanation scrolls above its button. Afterward the grids and the pad are in view.
  It's the same in any window too narrow for a side column. The replay that follows the last hint
  can be a little taller than a phone's screen.
- **In a high-contrast theme** (forced colors), text has a contrast of at least 4.5 to 1, unless its
  button is disabled. A clue has a solid frame and backing, and any other cell a thin dashed frame. An
  out-of-order slot is striped, the selected cell has a thick ring, a hint's cell has a question mark,
  and a marked cell has its dots and a dotted frame. Linked cells aren't tinted there.
- A hint for slot A says that it always has the smallest number. One for a slot with none to its
  right or below it doesn't speak of larger numbers.
- A win says how many cells came from how many clues, and not who filled them.
- Typing a shift that doesn't exist says how shifts are numbered, and leaves yours open.

### Saved work

Work is saved in the browser, shift by shift, and outlasts a crash.

- The page appears once it has read your work. A key or a click before then is ignored.
- Tabs on the same shift share their moves, and a move in one clears the others' Undo and Redo. If
  two move at the same moment, the later save wins. Nothing else in one tab changes another's board.
- A save takes a moment, and until it's done the browser asks before the tab is closed.
- If the browser refuses to read your work, you can still play. The page says that your moves aren't
  being saved, and leaves what was saved alone.
- What an older version of the page saved still opens. A tab that still has that version can't see
  newer work, and a move there may replace that shift's work, suppositions included.

### A grid's last number

When you or a hint write a number that leaves its grid with one blank and no marked cell, the page
writes the missing number there, even if it's out of order. It's then an entry like any of yours, and
can win the shift.

- Moving a number within a full grid sets it off, so two numbers can be swapped in one move.
- Nothing else does: not erasing, notes, a move in another grid, writing the number that a cell
  already has, opening a shift, Undo, Redo, Suppose, Keep or Drop, even a hint's.
- Your move and the page's number are one step for Undo and Redo. No note changes, the selection
  stays where it was, and a screen reader is told which number went where.
- Both digits of 10, 11 or 12 are one move. The second takes back all that the 1 did, even a win.

### Supposing

To try a possibility, press **Suppose** (s) and play on. Up to three suppositions can be open, each
inside the last, numbered 1 to 3.

- **Drop** (d) ends the innermost, and puts every number and note back as it was when that one began.
- **Keep** (k) ends the innermost, and its changes now belong to the one around it, or are ordinary
  work. A key or a button that can't apply does nothing.
- **A mark** of one, two or three dots is on each cell whose number differs from when an open
  supposition began, even if it's now blank. It's the mark of the innermost such supposition, and is
  in the cell's spoken name.
- **A line by the pad** says how many are open, and the first of these that the page finds: a grid is
  out of order, rewinding objects, replaying objects, or the board is full but unsolved. Otherwise
  nothing has broken yet. It never looks at the answer, and nothing is dropped for you. On a full,
  unsolved board, one of the first three is always found first.
- **Undo** and Redo take Suppose, Keep and Drop as one step each. Like any move, each closes a hint
  and parts two digits.
- **Hint** points out an unmarked wrong entry first, and then the wrong entry with the lowest mark.
  For that one, its button drops that supposition and any inside it, as one step. What a hint writes
  or erases belongs to the innermost supposition.
- **Winning** keeps them all. **Start over** clears them too, and its question says so.
- They're **saved** with their shift, so they can be kept or dropped after a reload, or in another
  tab. A link has none.
- **On a phone,** at 360 by 740, the grids, the whole pad and the line fit on the screen together once
  the header has scrolled away. Suppose brings them into view.

### Choices

The brief left these choices open:

- The rack's shape is always shown. A puzzle has at least one clue in each grid, and no grid is more
  than half given.
- Writing a number that you've used elsewhere in that grid moves it. A clue can't be moved.
- A puzzle is won when replaying your order gives your two grids. It then takes no more moves.
- In rare puzzles, such as Dinner 9423, a right entry can hide the engine's way forward. The hint is
  then the first of the puzzle's own steps that you haven't taken, and its words and sketches may
  leave out some of your entries.

## The rules that it keeps

The owner asks that these always hold:

- Start over never clears your work or your tick unless you've agreed.
- With Notes on, how fast you type never changes which notes you get.
- Drop gives back exactly the numbers and notes that you had when you pressed that Suppose, whatever
  you did inside it, and even after a reload.
- Suppose and Keep never change a number or a note.
- While all your entries are right, the number that the page writes is right.
- The page writes only in a grid's one blank, and changes no other cell.
- Unless it won the shift, one Undo takes back your move and the page's number together.
- Until you make another move, Redo gives back exactly what Undo took.
- Opening a tab, or playing one shift, never costs you work or a tick in another shift, even after a
  crash.
- Every shift is the puzzle that it was, and your saved work still opens, with its ticks and
  suppositions.

**Proved,** by `stet prove`, for any number of pans. Apart from the yes before Start over, the proofs
are about the game's rules, in site/src/rules. That the page's buttons and keys use those rules
rightly, and that it shows their answers, is only tested. Nor does a proof rule out a panic or a
hang, unless it says so.

*The shift*

- Washing a pan follows the dishwasher's rule on every shelf, and writes its minute in the slot that
  was newly filled. A washing order's rack and log are what washing its pans in turn leaves, and an
  order can leave only one of each.
- After any washing order, the rack and the log have the same shape, and both increase along rows
  and down columns. Each pan is on the rack once, and each minute is in the log once.
- A board counts as solved exactly when it's full, and replaying its order gives both of its grids.
- The replay's steps start in an empty kitchen, have every wash and bump in turn with the rack and
  the log as they then stood, and end on both grids exactly.

*Puzzles and hints*

- Replaying a puzzle's solved order reproduces both of its grids exactly, and every clue agrees with
  that solution.
- The hint engine is sound. Each step fills a blank, with the number that every washing order that
  fits the board would put there.
- The engine's steps lead from a puzzle's clues to its whole solution. That holds because the
  generator runs the engine for every clue that it removes, and keeps the clue if the engine fails.
- So a puzzle has exactly one answer.
- There's a hint until the puzzle is solved. It points out a wrong entry if there's one. Otherwise
  it fills a blank rightly, from numbers that are already on the board. Finding it always ends, and
  never panics, short of running out of stack or memory. The reason that it gives is only tested.
- While your entries are right, no cell is called out of order, and neither the scratch racks nor
  the line by the pad says that anything is wrong. What they say of wrong entries is only tested,
  and they don't notice every one. Hint does.
- When rewinding can't tell which chain of bumps filled a slot, it has at least two to choose from.

*Moves*

- No grid of a board ever has a number twice, even in the middle of a game.
- No move changes the puzzle, or erases, overwrites or moves a clue. Until you win, a number in ink
  is refused only if it or its cell is out of range, or it would disturb a clue.
- Apart from a grid's last number, writing changes just its cell, and the cell that had that number.
  Erasing takes just the cell's number, or else its notes. A note changes no other note, and no
  number.
- With Notes on, the rule for two-digit numbers never joins two keys, at any speed.
- Start over clears a shift only after a yes to a question. What the question says, that keeping the
  work is the default, that no key plays behind it, and that Redo only repeats a Start over that you
  agreed to, are only tested.

*A grid's last number*

- Writing is followed by a last number exactly when it changes a cell, and leaves that grid with one
  blank and no mark. The number goes in that blank, and no other cell or note changes.
- If all your entries are right, so is that number.
- That one Undo takes back both numbers, and what a screen reader is told, are only tested. No real
  screen reader has been tried.

*Suppositions*

- Suppose and Keep change no number or note. Suppose remembers the game as it stands, unless three
  are open or the puzzle is won. Keep forgets just the innermost.
- No move changes what's remembered, except the one that wins, which leaves none open.
- Drop gives back exactly the game that its Suppose remembered, and leaves the outer ones alone. So
  does dropping several at once. With none open, it changes nothing.
- A cell is marked just if its number differs from when an open supposition began, and has the mark
  of the innermost such one.
- Of several wrong entries, Hint points out an unmarked one, or else one with the lowest mark.

*Saved work*

- What's saved for a shift gives back exactly its numbers, its notes and its open suppositions.
- A shift's record gives back the work that was last saved in it, for as long as what an older
  version has for that shift stays the same. That version's work opens if you haven't played on it.
- A move that's made on a stale copy of an older version's work, as after a crash, changes nothing
  that opens once the true copy is back.
- Finding a shift's work in an older version's save, the ticks, that a move writes only its own
  shift's record, and the browser's keeping of what's saved, are only tested.

**Only tested.**

- Every one of the 39,996 shifts gets a puzzle, which fits the page and is the one that it has
  always been. That test runs outside a browser. In the page, it's checked for the last shift of
  each level.
- A puzzle has a fragment of each grid, which is checked as it's made.
- Everything that's drawn, said, heard or saved: the hints' words and sketches, the replay, the
  keys, Undo and Redo, links, and two tabs at once. Nobody has listened to the sound, and the tests only
  check when it's played.
- The size and place of notes and marks, on six screens. At 360 by 740, what's in view during a hint,
  and after Suppose for each of the 31 shapes of rack. Those are measured in Chromium, and not on a
  real phone.
- The contrast of the text on four screens, and that no two looks of a cell are alike in black and
  white. Those are measured in Chromium's light and dark forced colors, and not in a system's own.
- Coming back after Chromium has really been killed, a move while another tab loads, and a refused
  read, by the Python 3 scripts in site/test. A real kill of an older version, followed by this one,
  has only been tried by hand, and the tests simulate it.

Stet's pages are experimental, and this one has only been tried in Chromium.

## The code

| In site/src | What it has |
|-|-|
| rules/shelves, kitchen, board | The bumping rule, a shift, and the three grids |
| rules/survey, rewind, replay, pairs | The four ways to reason about a partly filled board |
| rules/hints, puzzle, game | The hint engine, the generator, and a player's moves |
| rules/attempt, trouble | A game with its open suppositions, when a last number is written, and what has broken on a board |
| rules/truth, rules/proofs/ | What sound reasoning means, and the lemmas. None of it is in the page |
| rules/film, sketch, cursor, digits, progress | The replay's beats, the diagrams, the arrow keys, two-digit numbers, and what's saved |
| session, saving, keyboard, projector, sound | The page's state, and what the browser keeps |
| explanation, words | What the hints and the captions say |
| views/ | The HTML and SVG, each file with its own styles |

Saved games and links name a puzzle only by its level and number. So a change to the generator, or
to what the engine can deduce, changes people's puzzles. site/test/shifts.sh pins them all, by a
digest for each level that census/main.stet works out.

The page uses Stet's look, icons, dialog, tabs, toasts, tooltips, shortcuts and undo. It leaves out
extra/data_table and its grid, which are for rows of records with columns, where these grids are
ragged shelves of pictures. It leaves out extra/sortable too, since the washing order has fixed
clues and blanks, and moving one pan mustn't shift the others. A phone's hint isn't the dialog's
Sheet, which is modal, since you can go on playing while a hint is up.

    stet prove --thorough && stet test --thorough --scripts    # the gate
    stet release                                               # writes the site to site/dist
