import ./rules/board { Cell, Grid }
import ./rules/helpers { Pans, masked, random_boards }
import ./rules/hints { Skill }
import ./rules/pairs { Pair }
import ./rules/puzzle { Level }
import ./rules/survey { Survey }

const order = [4, 2, 7, 3, 6, 1, 5]
const patient = Skill { trials: 1, knows_pairs: false }

fn said(rack: Str, log: Str, washed: Str) -> List<Text> {
  shown = masked(order, rack, log, washed)
  step = hints.next_step(shown, patient) else panic("the engine is stuck")
  of_step(shown, step).map(it => Text("{it.lead} {it.text}".trim())) + [conclusion(step)]
}

test "sorting says which rule leaves one answer" {
  expect said("135 26 47", "1.. 24 67", "4273615")[0]
    == "The log has each number once, and they grow to the right and downward. Of those that are left, only minute 3 leaves enough smaller ones to go before slot B, and enough larger ones to go after it."
  expect said("13. .. ..", "1.. .. ..", ".......")[0]
    == "The rack has each number once, and they grow to the right and downward. Pan 2 has to go somewhere, and no other blank slot could keep to that."
  expect said("135 26 47", "135 24 67", "42736.5") == [
    "Each pan is washed once, and only one is missing from the order.",
    "So minute 6 washed pan 1.",
  ]
}

test "slot A has the smallest number, but the order's first minute needn't" {
  expect said("... .. ..", "1.. .. ..", ".......") == [
    "The rack has each number once, and they grow to the right and downward. That’s why slot A always has the smallest pan.",
    "So pan 1 ends up in slot A.",
  ]

  expect said("135 26 47", ".35 24 67", "4273615") == [
    "The log has each number once, and they grow to the right and downward. That’s why slot A always has the smallest number.",
    "So minute 1 filled slot A.",
  ]

  expect said("135 26 47", "135 24 67", ".273615")[0]
    == "Each pan is washed once, and only one is missing from the order."
}

test "a rewind from the top shelf has no bumps" {
  expect said("135 26 47", "135 24 67", ".....15") == [
    "Minute 5 filled slot C. That’s on the top shelf, so nothing was bumped, and pan 6 had just been washed.",
    "So minute 5 washed pan 6.",
  ]
}

test "a rewind names each bump, from the bottom up" {
  expect said("13. 2. ..", "135 24 67", "......5") == [
    "Minute 7 filled slot G. A pan is bumped by the largest smaller pan on the shelf above, and only one chain fits: pan G by pan E, and pan E by pan C. That makes pan C the one that was washed. The order says that it was pan 5.",
    "So pan 5 ends up in slot C.",
  ]
}

test "a replay names the pans that it uses" {
  expect said("1.. .. ..", "1.. .. ..", "42.....") == [
    "The order starts 4, 2. Put those pans away in turn, and the rack looks like this.",
    "So minute 2 filled slot D.",
  ]
}

// A sketch's pans, a shelf at a time.
fn sketched(paragraph: Paragraph) -> Text {
  drawing = paragraph.sketch else return "no sketch"
  drawing.shelves.map(row => row.map(words.piece_name).join(" ")).join(" / ")
}

test "a replay stops at the minute that it's about, in words and in its sketch" {
  paragraph = by_replaying(masked(order, "... .. ..", "... .. ..", "4273..."), 3)
  expect paragraph.text.starts_with("The order starts 4, 2, 7. ")
    and sketched(paragraph) == "2 7 / 4"
}

test "a trial lists the possibilities, and rules out the wrong one" {
  expect said("135 26 47", "1.5 .. .7", ".....15") == [
    "Log slot E can only be 4 or 6.",
    "Suppose minute 6 filled slot E. Then rewinding shows that minute 6 washed pan 6. But the order says pan 1.",
    "So minute 4 filled slot E.",
  ]
}

test "a replay's clash sets what happens against what's written" {
  rising = masked(order, "... .. ..", "... 2. ..", "4......")
    .with_entry(Cell { grid: :order, index: 1 }, 6)
  clash = replay.run(rising).clash else panic("no clash")
  expect of_replay(rising, clash)
    == "Then a replay shows that minute 2 filled slot B, which can’t be if minute 2 filled slot D."
}

// What's said against a guess, when the engine's objection to it is a replay.
fn replayed_with(shown: Board, cell: Cell, number: Int) -> Paragraph {
  clash = replay.run(shown.with_entry(cell, number)).clash else panic("no clash")
  of_trial(shown, Trial { guess: Guess { cell, number }, objection: :replay(clash) })
}

test "a replay's clash names the number that's in the way, and sketches that minute" {
  shown = masked(order, "... .. ..", ".3. .. ..", "4......")
  paragraph = replayed_with(shown, Cell { grid: :order, index: 1 }, 6)
  expect paragraph.text
    == "Then a replay shows that minute 2 filled slot B, which can’t be if minute 3 filled slot B."
  expect sketched(paragraph) == "4 6"
}

test "a replay that runs off the rack says in which minute" {
  var shown = masked(order, "... .. ..", "... .. ..", ".......")
  for index in 0..3 { shown.write(Cell { grid: :order, index }, index + 1) }
  paragraph = replayed_with(shown, Cell { grid: :order, index: 3 }, 7)
  expect paragraph.text == "Then in a replay, minute 4 fills a slot that the rack doesn’t have."
  expect sketched(paragraph) == "1 2 3 7"
}

test "a dead end names the cell in which nothing fits, and not the guess's" {
  guess = Guess { cell: Cell { grid: :rack, index: 2 }, number: 2 }
  trial = Trial { guess, objection: :dead_end(Cell { grid: :rack, index: 1 }) }
  expect of_trial(masked(order, "1.. .. ..", "... .. ..", "......."), trial) == Paragraph {
    lead: "Suppose pan 2 ends up in slot C.",
    text: "Then nothing fits in rack slot B.",
  }
}

test "a breach says which way its pair has to go" {
  expect of_breach(Breach { pair: Pair { kind: :minutes, first: 3 }, must_be_lower: true })
    == "Minute 4 washes a smaller pan than minute 3, so it must fill a lower shelf. The log doesn’t allow that."
  expect of_breach(Breach { pair: Pair { kind: :sizes, first: 3 }, must_be_lower: false })
    == "Pan 4 is washed after pan 3, so it can’t end on a lower shelf. The rack doesn’t allow that."
}

test "the other two breaches say the opposite" {
  expect of_breach(Breach { pair: Pair { kind: :minutes, first: 1 }, must_be_lower: false })
    .starts_with("Minute 2 washes a larger pan than minute 1, so it can’t fill a lower shelf.")
  expect of_breach(Breach { pair: Pair { kind: :sizes, first: 1 }, must_be_lower: true })
    .starts_with("Pan 2 is washed before pan 1, so it must end on a lower shelf.")
}

test "the places that a number could go are listed in order, by minute or by letter" {
  for (grid, expected) in [
    (Grid.order, "Pan 2 can only be washed in minute 1, 3 or 5."),
    (Grid.log, "Minute 2 can only go in log slot A, C or E."),
  ] {
    trials = [4, 0].map(index => {
      cell = Cell { grid, index }
      Trial { guess: Guess { cell, number: 2 }, objection: :dead_end(cell) }
    })

    step = Step {
      cell: Cell { grid, index: 2 },
      number: 2,
      reason: :only_answer(:which_cell, trials),
    }

    expect possibilities(step, :which_cell) == expected
  }
}

fn rewound_with(rack: Str, index: Int, pan: Int) -> Text {
  wrong = masked(order, rack, "... .. .7", ".......").with_entry(Cell { grid: :order, index }, pan)
  turn = rewind.turns(Survey(wrong))[0]
  :clashes(routes) = turn.outcome else panic("no clash")
  of_rewind(wrong, turn, routes)
}

test "a rewind's clash says what's wrong with the pan that comes off" {
  expect rewound_with("135 26 47", 0, 5)
    == "Then rewinding shows that minute 7 washed pan 5. But the order has that at another minute."
  expect rewound_with("13. 2. ..", 6, 1)
    == "Then rewinding shows that minute 7 washed pan 3 or pan C. But the order says pan 1, which can’t be the same one."
}

test "two ways up that lift the same pan name it once" {
  shown = masked(order, "135 .. ..", "... .. ..", "......5")
  turn = Turn { minute: 7, shelves: shown.shelves(), outcome: :unclear([[1, 0, 0], [1, 1, 0]]) }
  expect of_rewind(shown, turn, [[1, 0, 0], [1, 1, 0]])
    == "Then rewinding shows that minute 7 washed pan 3. But the order says pan 5."
}

test "a nudge names the cell and the way to it, but not its number" {
  for (rack, log, washed, expected) in [
    (
      "13. .. ..",
      "1.. .. ..",
      ".......",
      "One of the missing numbers fits nowhere but in rack slot D.",
    ),
    ("13. 2. ..", "135 24 67", "......5", "Rewind minute 7, and you’ll know rack slot C."),
    (
      "135 26 47",
      "1.5 .. .7",
      ".....15",
      "Think about log slot E. Try each possibility, and see what goes wrong.",
    ),
    (
      "1.. .. ..",
      "1.. .. ..",
      "42.....",
      "Replay the order from the start, and you’ll know log slot D.",
    ),
  ] {
    expect hints.next_step(masked(order, rack, log, washed), patient).map(nudge) == expected
  }
}

test "every step of many puzzles can be explained, with a pan at each point of its arrows" {
  set_time_limit(120s)
  for level in Level.all {
    for number in 1..=12 {
      var shown = copy puzzle.generate(level, number).clues
      for step in hints.steps(shown, level.skill) {
        for drawing in of_step(shown, step).filter_map(paragraph => paragraph.sketch) {
          for route in drawing.routes {
            expect shelves.end_of(route) == drawing.ringed
            for shelf, place in route { expect place < drawing.shelves[shelf].size }
          }
        }

        shown.write(step.cell, step.number)
      }
    }
  }
}

test "sorting speaks of what goes before or after a slot just if there's a slot there" (
  pans: Pans,
  seed: Int,
) {
  (whole, _) = random_boards(pans, seed)
  rows = whole.shelves()
  for shelf, row in rows {
    for place, index in row {
      is_followed = place + 1 < row.size or place < (rows.get(shelf + 1)?.size else 0)
      for grid in [Grid.rack, Grid.log] {
        cell = Cell { grid, index }
        number = whole.at(cell) else panic("the board is full")
        step = Step { cell, number, reason: :only_answer(:which_number, []) }
        text = of_step(whole.with_entry(cell, none), step)[0].text
        expect text.contains("to go before") == (index > 0)
        expect text.contains("to go after") == (index > 0 and is_followed)
      }
    }
  }
}
