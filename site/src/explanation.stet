// Puts a step of the hint engine into words and sketches.
import ./rules/board { Board, Guess }
import ./rules/hints { Question, Step, Trial }
import ./rules/pairs { Breach }
import ./rules/replay { Clash }
import ./rules/rewind { Turn }
import ./rules/shelves { Route }
import ./rules/sketch { Sketch }
import ./rules/survey
import ./words { capitalized, letter, number_name, statement }

pub data Paragraph { lead: Text = "", text: Text, sketch: Sketch? = none }

// A push in the right direction, which doesn't give the number away.
pub fn nudge(step: Step) -> Text {
  place = words.cell_name(step.cell)
  match step.reason {
    :only_answer(:which_number, []) => "Only one number fits in {place}."
    :only_answer(:which_cell, []) => "One of the missing numbers fits nowhere but in {place}."
    :only_answer(_, _) => "Think about {place}. Try each possibility, and see what goes wrong."
    :rewound(turn, _) => "Rewind minute {turn.minute}, and you’ll know {place}."
    :replayed(_) => "Replay the order from the start, and you’ll know {place}."
  }
}

pub fn of_step(board: Board, step: Step) -> List<Paragraph> {
  match step.reason {
    :only_answer(question, []) => [Paragraph { text: by_sorting(board, step, question) }]
    :only_answer(question, trials) => {
      [Paragraph { text: possibilities(step, question) }]
        + trials.map(trial => of_trial(board, trial))
    }
    :rewound(turn, route) => [by_rewinding(board, turn, route)]
    :replayed(minute) => [by_replaying(board, minute)]
  }
}

pub fn conclusion(step: Step) -> Text { "So {statement(step.guess())}." }

fn by_sorting(board: Board, step: Step, question: Question) -> Text {
  grid = step.cell.grid
  if grid == :order {
    return "Each pan is washed once, and only one is missing from the order."
  }

  number = number_name(grid, step.number)
  rule = "The {grid.name} has each number once, and they grow to the right and downward."
  if step.cell.index == 0 {
    return "{rule} That’s why slot A always has the smallest {if grid == :rack { "pan" } else { "number" }}."
  }

  is_followed = board.slots.any(other => survey.comes_before(board.slots[step.cell.index], other))
  larger = if is_followed { ", and enough larger ones to go after it" } else { "" }
  match question {
    :which_number => "{rule} Of those that are left, only {number} leaves enough smaller ones to go before slot {letter(step.cell.index)}{larger}."
    :which_cell => "{rule} {capitalized(number)} has to go somewhere, and no other blank slot could keep to that."
  }
}

fn possibilities(step: Step, question: Question) -> Text {
  grid = step.cell.grid
  guesses = (step.trials().map(trial => trial.guess) + [step.guess()]).sorted_by(
    guess => (guess.cell.index, guess.number)
  )
  if question == :which_number {
    numbers = words.either(guesses.map(guess => "{guess.number}"))
    return "{capitalized(words.cell_name(step.cell))} can only be {numbers}."
  }

  number = capitalized(number_name(grid, step.number))
  if grid == :order {
    return "{number} can only be washed in minute {words.either(guesses.map(it => "{it.cell.index + 1}"))}."
  }

  "{number} can only go in {grid.name} slot {words.either(guesses.map(it => letter(it.cell.index)))}."
}

fn by_rewinding(board: Board, turn: Turn, route: Route) -> Paragraph {
  pans = List.filled_by(route.size, shelf => pan_name(board, turn.shelves[shelf][route[shelf]]))
  bumps = List.filled_by(route.size - 1, shelf => "{pans[shelf + 1]} by {pans[shelf]}").reversed()
  trail = if bumps.is_empty() {
    "That’s on the top shelf, so nothing was bumped, and {pans[0]} had just been washed."
  } else {
    "A pan is bumped by the largest smaller pan on the shelf above, and only one chain fits: {bumps.join(", and ")}. That makes {pans[0]} the one that was washed."
  }

  size = board.at(turn.washed()).map(pan => " The order says that it was pan {pan}.") else ""
  filled = board.slots.find(shelves.end_of(route)) else panic("a route ends in a slot")
  Paragraph {
    text: "Minute {turn.minute} filled slot {letter(filled)}. {trail}{size}",
    sketch: sketch.of_turn(board, turn, [route]),
  }
}

fn by_replaying(board: Board, minute: Int) -> Paragraph {
  pans = board.opening()[..minute].map(pan => "{pan}").join(", ")
  Paragraph {
    text: "The order starts {pans}. Put those pans away in turn, and the rack looks like this.",
    sketch: sketch.of_opening(board, minute),
  }
}

fn of_trial(board: Board, trial: Trial) -> Paragraph {
  lead = "Suppose {statement(trial.guess)}."
  supposed = board.with_entry(trial.guess.cell, trial.guess.number)
  match trial.objection {
    :dead_end(cell) => Paragraph { lead, text: "Then nothing fits in {words.cell_name(cell)}." }
    :breach(breach) => Paragraph { lead, text: of_breach(breach) }
    :replay(clash) => {
      Paragraph {
        lead,
        text: of_replay(supposed, clash),
        sketch: sketch.of_opening(supposed, clash.minute()),
      }
    }
    :rewind(turn, routes) => {
      Paragraph {
        lead,
        text: of_rewind(supposed, turn, routes),
        sketch: sketch.of_turn(supposed, turn, routes),
      }
    }
  }
}

fn of_breach(breach: Breach) -> Text {
  (first, second) = (breach.pair.first, breach.pair.first + 1)
  rule = match (breach.pair.kind, breach.must_be_lower) {
    (:minutes, true) =>
      "Minute {second} washes a smaller pan than minute {first}, so it must fill a lower shelf."
    (:minutes, false) =>
      "Minute {second} washes a larger pan than minute {first}, so it can’t fill a lower shelf."
    (:sizes, true) => "Pan {second} is washed before pan {first}, so it must end on a lower shelf."
    (:sizes, false) => "Pan {second} is washed after pan {first}, so it can’t end on a lower shelf."
  }

  "{rule} The {breach.pair.kind.grid.name} doesn’t allow that."
}

fn of_replay(board: Board, clash: Clash) -> Text {
  :contradicts(finding) = clash
    else return "Then in a replay, minute {clash.minute()} fills a slot that the rack doesn’t have."
  found = Guess { cell: finding.cell, number: finding.number }
  written = match board.at(found.cell) {
    some(number) => Guess { ..found, number }
    none => Guess {
      ..found,
      cell: board.find(found.cell.grid, found.number) else panic("no clash"),
    }
  }

  "Then a replay shows that {statement(found)}, which can’t be if {statement(written)}."
}

fn of_rewind(board: Board, turn: Turn, routes: [Route]) -> Text {
  var lifted = List<Text>()
  for route in routes {
    lifted.push_unique(pan_name(board, turn.lifted(route).index))
  }

  trouble = match board.at(turn.washed()) {
    none => "the order has that at another minute"
    some(pan) if routes.all(route => board.at(turn.lifted(route)) is not none) =>
      "the order says pan {pan}"
    some(pan) => "the order says pan {pan}, which can’t be the same one"
  }

  "Then rewinding shows that minute {turn.minute} washed {words.either(lifted)}. But {trouble}."
}

fn pan_name(board: Board, index: Int) -> Text {
  "pan {words.piece_name(sketch.piece(board, index))}"
}
