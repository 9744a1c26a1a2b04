// Some steps lead from a board to just one other.
part of hints

proof fn leads_to_one(a: Board, b: Board, start: Board, taken: [Step]) {
  require is_after(a, start, taken) and is_after(b, start, taken)
  claim a == b

  board.same_cells(a, b)
}

proof fn takes_one_more(filled: Board, start: Board, taken: [Step], step: Step, skill: Skill) {
  require are_in_turn(taken, start, skill) and is_after(filled, start, taken)
  require is_sound(step, filled) and next_step(filled, skill) == step
  claim are_in_turn(taken + [step], start, skill)

  prove every other: Board {
    if is_after(other, start, taken) { other == filled }
  } by {
    leads_to_one(other, filled, start, taken)
  }
}
