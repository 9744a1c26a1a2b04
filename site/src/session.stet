// The game that's on the screen, and everything that the player can do to it.
import ./rules/game { Game }
import ./rules/puzzle

pub var game = Game(puzzle.generate(:breakfast, 1))
