import random
import ./helpers { Pans, random_boards }
import ./replay
import ./survey { Survey }

// The scratch racks are drawn from whatever the player has written, however wrong it is.
test "any mess of entries can be sketched from both ends" (pans: Pans, seed: Int) {
  var rng = random.new(seed), board = random_boards(pans, seed).1
  for cell in rng.sample(board.cells(), pans) { board.write(cell, 1 + rng.below(pans)) }
  for turn in rewind.turns(Survey(board)) {
    expect of_turn(board, turn, []).shelves.flatten().size == turn.minute
  }

  minute = replay.run(board).clash?.minute() else board.opening().size
  if minute > 0 {
    expect of_opening(board, minute).shelves.flatten().size == minute
  }
}
