# The Dishwasher's Rack

This is a logic puzzle in a web page. Each clean pan takes the place of the first larger pan on the
top shelf. That pan drops a shelf and does the same, and a pan that finds nothing larger joins the
end. You get fragments of three grids: the rack at closing time, a log of the minute in which each
slot first filled, and the washing order. You work out the rest, and then the shift is replayed,
clatter and all. It's the Robinson–Schensted correspondence in an apron.

## Play a shift

You need Stet, and Node 22.15 or later. Run this, and open http://127.0.0.1:8080/?shift=breakfast-1.

    stet run --watch

Breakfast 1 has five slots, A to E, and four clues. Each letter or dot here is a blank.

    The rack    The log    The washing order
    A B         A B        . . . . 3
    C 4         3 4
    E           E

Pick a blank and then a number, with the pointer or the keys. The rack and the log each grow to the
right and downward.

1. The smallest pan is in the corner, so write 1 in rack A. Nothing can bump the last pan, so write
   3 in rack B. That leaves 2 for rack C, and the page writes the rack's last number, 5.
2. Write 1 and 2 in log A and B, and the page writes 5.
3. Now rewind. At minute 5, pan 3 bumped 4, which bumped 5 into slot E. At minute 4, pan 4 bumped 5
   into D. At minute 3, pan 1 bumped 2 into C. Before that, the top shelf had 2 and 5. So write 2, 5
   and 1 at minutes 1 to 3, and the page writes 4.

The page says "Spotless!", and Breakfast gets a tick. A moment later, the replay washes the pans in
your order, and ends on your grids.

    1 3         1 2        2 5 1 4 3
    2 4         3 4
    5           5

**How to play** has a rack to practice on, the tricks and the keys. Two scratch racks follow your
entries from each end of the shift.

## The rules

The owner asks that the rules in **bold** always hold. Those in a list headed *Proved* are proved,
and the others are only tested. [How it's checked](#how-its-checked) says how far each goes.

### Shifts and puzzles

There are four levels, of 5, 7, 9 and 12 pans, and each has shifts numbered from 1 to 9999. **Every
shift is the puzzle that it has always been,** so its address can be shared. Two numbers may give
the same puzzle, most often at Breakfast, which has only 1,453 different puzzles and 49 different
answers. Typing a shift that doesn't exist says how shifts are numbered, and leaves yours open.

The rack's shape is always shown. Each grid has at least one clue, and is at most half given. A
puzzle that's won takes no more moves. The page then says how many cells came from how many clues,
and not who filled them.

*Proved*

- Washing a pan follows the dishwasher's rule on every shelf, and logs its minute in the slot that
  was newly filled. An order leaves just one rack and one log, by washing its pans in turn.
- That rack and log have the same shape, both increase along rows and down columns, and each has
  every number once.
- A board is solved exactly when it's full, and replaying its order gives both of its grids.
- A puzzle has exactly one answer, which is a solved board and agrees with every clue.
- The replay's steps start in an empty kitchen, have every wash and bump in turn with the rack and
  the log as they then stood, and end on both grids exactly.

### Numbers and notes

The keys 0, - and = do what the pad's 10, 11 and 12 do. In ink, typing both digits within 0.9
seconds writes those numbers too, as one move. The second digit takes back all that the 1 did, even
a win. **With Notes on, how fast you type never changes which notes you get,** since each key is one
note.

The page writes a grid's last number after your number or a hint's, even if it's out of order. It's
an entry like any of yours, and can win the shift. The selection stays where it was, and a screen
reader is told which number went where. Only writing sets it off, so erasing, notes, opening a
shift, Undo, Redo, Suppose, Keep and Drop don't, even for a hint.

*Proved*

- No move changes the puzzle, or erases, overwrites or moves a clue. Until you win, a number in ink
  is refused only if it or its cell is out of range, or it would disturb a clue.
- No grid ever has a number twice, so writing one that you've used elsewhere in that grid moves it.
  Apart from a last number, nothing else changes.
- Erasing takes just the cell's number, or else its notes. A note changes no other note, and no
  number.
- The rule that joins two digits never does so with Notes on.
- A grid gets its last number exactly when a write changes one of its cells, and leaves it with one
  blank and no supposition's mark. So one move can swap two numbers of a full grid. **The page
  writes only in that blank, and changes no other cell** or note.
- **While all your entries are right, the number that the page writes is right.**

### Hints

Hint says where to look, then why, and only then fills the cell. A hint for slot A says that it
always has the smallest number, and one for a slot with none to its right or below it doesn't speak
of larger numbers. In rare puzzles, such as Dinner 9423, a right entry can hide the engine's way
forward. The hint is then the first of the puzzle's own steps that you haven't taken, and its words
and sketches may leave out some of your entries.

*Proved*

- Each step of the hint engine fills a blank, with the number that every order that fits the board
  would put there.
- Those steps lead from a puzzle's clues to its whole answer. That holds because the generator runs
  the engine for each clue that it removes, and keeps the clue if the engine fails.
- There's a hint until the puzzle is solved. It points out a wrong entry if there is one:
  first one with no supposition's mark, and then one with the lowest mark. Otherwise it fills a
  blank rightly, from numbers that are already on the board. Finding it always ends, and never
  panics, short of running out of stack or memory.
- While your entries are right, no cell is called out of order, and neither the scratch racks nor
  the line by the pad says that anything is wrong. Unlike Hint, they don't notice every wrong entry.
- When rewinding can't tell which chain of bumps filled a slot, it has at least two to choose from.

### Supposing

To try a possibility, press Suppose (s) and play on. Suppositions are numbered from 1, each inside
the last. Keep (k) and Drop (d) end the innermost, and a key or a button that can't apply does
nothing. Like any move, each of the three is one step for Undo, closes a hint and parts two digits.

A mark is one, two or three dots, and is in the cell's spoken name. What a hint writes or erases
belongs to the innermost supposition. For a marked wrong entry, the hint's button drops that
supposition and any inside it, as one step.

A line by the pad says how many are open, and the first of these that the page finds: a grid is out
of order, rewinding objects, replaying objects, or the board is full but unsolved. Otherwise it says
that nothing has broken yet. On a full, unsolved board, one of the first three is always found
first. The line never looks at the answer, and nothing is dropped for you.

*Proved*

- **Suppose and Keep never change a number or a note.** Suppose remembers the game as it stands,
  unless three are open or the puzzle is won. Keep forgets just the innermost, whose changes then
  belong to the one around it, or are ordinary work.
- **Drop gives back exactly the numbers and notes that you had when you pressed that Suppose,
  whatever you did inside it, and even after a reload,** if the browser has kept the save. It leaves
  the outer ones alone. The same holds for dropping several at once. With none open, it changes
  nothing.
- No number, note or erasure changes what's remembered, except that winning keeps them all.
- A cell is marked just if its number differs from when an open supposition began, even if it's now
  blank. It has the mark of the innermost such supposition.

### Undo, Redo and Start over

Undo goes back at most 1,000 steps, and can't take back a win. **Unless it won the shift, one Undo
takes back your move and the page's number together. Until you make another move, Redo gives back
exactly what Undo took.** Both forget their steps when you reload, leave that shift or play it in
another tab.

Start over asks first, and says what it will clear, including open suppositions and a solved shift's
tick. Enter or Escape keeps the work, and no key plays a move behind the question. If another tab
changes that shift meanwhile, the question is withdrawn. After you agree, Undo brings everything
back. If that's a solved shift, Redo is beside the replay's buttons. It repeats the Start over that
you agreed to, without asking again, and then gives back your moves.

*Proved*

- **Start over never clears your work or your tick unless you've agreed.** The proof is that a yes
  to a question comes first.

### Saved work

Work is saved in the browser, shift by shift, with its suppositions, and outlasts a crash. A link
has none of it. **Opening a tab, or playing one shift, never costs you work or a tick in another
shift, even after a crash.**

The page appears once it has read your work, and ignores a key or a click before then. A save takes
a moment, and until it's done the browser asks before the tab is closed. If the browser refuses to
read your work, you can still play. The page says that your moves aren't being saved, and leaves
what was saved alone.

Tabs on the same shift share their moves, and if two move at the same moment, the later save wins.
Nothing else in one tab changes another's board.

**Work that any version of the page has saved still opens, with its ticks and suppositions.** A tab
that still has an older version can't see newer work, and a move there may replace that shift's
work, suppositions included. site/src/old_saves.stet lists the versions.

*Proved*

- What's saved for a shift gives back exactly its numbers, its notes and its open suppositions.
- A shift's record gives back the work that was last saved in it, for as long as what an older
  version has for that shift stays the same. That version's work opens if you haven't played on it.
- A move that's made on a stale copy of an older version's work, as after a crash, changes nothing
  that opens once the true copy is back.

### Small screens and high contrast

Notes are at least 9 px, and inside their cell, on screens from 360 px wide. A cell that's too
narrow for them all says how many more it has. The selected cell's notes are all listed just above
the pad, at 12 px or more.

On a phone of 360 by 740, the grids, the whole pad and its line fit together once the header has
scrolled away, and Suppose brings them into view. In any window too narrow for a side column, a hint
lies along the bottom, and the page scrolls to keep its cell in view. A long explanation scrolls
above its button, and afterward the grids and the pad are in view. The replay that follows the last
hint can be a little taller than a phone's screen.

With forced colors, as in a high-contrast theme, text has a contrast of at least 4.5 to 1, except on
a disabled button or a used pad key. A clue has a solid frame and backing, and any other cell a thin
dashed frame. An out-of-order slot is striped, the selected cell has a thick ring, a hint's cell has
a question mark, and a marked cell has its dots and a dotted frame. Linked cells aren't tinted
there.

Two limits are known, and stay as they are:

- With forced colors, a pad key whose number is already used is dimmed though it still works. Its
  contrast was measured at 3.4 to 1 in the light theme.
- On a phone, a second tap after Redo on a solved shift can land on a number, which is a move.

## How it's checked

**The proofs** hold for any number of pans. Apart from the yes before Start over, they're about the
game's rules, in site/src/rules. A proof doesn't rule out a panic or a hang, unless it says so.

**Everything else is only tested.** That includes whether the buttons and keys use those rules
rightly, and all that's drawn, said or heard, such as a hint's reasons and what's said of wrong
entries. It also includes Undo and Redo, the ticks, finding a shift's work in an old save, that a
move writes only its own shift's record, and the browser's keeping of what's saved.

- All 39,996 puzzles are made outside a browser, to check that each fits the page and hasn't
  changed. In the page, that's checked for the last shift of each level. That each grid has a clue
  is checked as a puzzle is made.
- Notes and marks are measured on six screens. What's in view is measured at 360 by 740, during a
  hint, and after Suppose for each of the 31 shapes of rack.
- In Chromium's light and dark forced colors, the text's contrast is measured on four screens, and
  no two looks of a cell may be alike in black and white.
- The Python scripts in site/test really kill Chromium, move while another tab loads, and refuse a
  read. A real kill of an older version, followed by a newer one, has only been tried by hand.

Stet's pages are experimental, and this one has only been tried in Chromium. No real phone, screen
reader or system's high-contrast theme has been tried. Nobody has listened to the sound, and the
tests only check when it's played.

**The gate** needs Stet, Node, Python 3 and Chromium. Chromium has to be on the PATH as `chromium`,
or named by CHROME or CHROME_PATH.

    stet prove --thorough && stet test --thorough --scripts    # the gate
    stet release                                               # writes the site to site/dist

## The code

| In site/src | What it has |
|-|-|
| rules/shelves, kitchen, board | The bumping rule, a shift's washing, and the three grids |
| rules/survey, rewind, replay, pairs | The four ways to reason about a partly filled board |
| rules/hints, puzzle, game | The hint engine, the generator, and a player's numbers and notes |
| rules/attempt, trouble | Moves, suppositions and last numbers, and what has broken on a board |
| rules/shift, work, record | A shift's name, the work that's saved for it, and its record |
| rules/truth, rules/proofs/ | What sound reasoning means, and the lemmas. None of it is in the page |
| rules/film, sketch, cursor, digits | The replay's beats, the diagrams, the arrow keys, and two-digit numbers |
| session, keyboard, attention | The game on the screen, its keys, and scrolling and the focus |
| saving | What the browser keeps |
| old_saves, rules/old_format | What older versions saved |
| projector, sound | Playing the replay, and its clatter |
| explanation, words | What the hints and the captions say |
| views/ | The HTML and SVG, each file with its own styles. The narrow layout is in site/one_column.css |

Saved games and links name a puzzle only by its level and number. So a change to the generator, or
to what the engine can deduce, changes people's puzzles. site/test/shifts.sh pins them all, by a
digest for each level that census/main.stet works out.

The page uses Stet's look, icons, dialog, tabs, toasts, tooltips, shortcuts and undo. It leaves out
extra/data_table and its grid, which are for rows of records, where these grids are ragged shelves
of pictures. It leaves out extra/sortable too, since moving one pan in the order mustn't shift the
others. A phone's hint isn't the dialog's Sheet, which is modal, since you can go on playing while a
hint is up.
