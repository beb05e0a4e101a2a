// The game that's on the screen.
import ./rules/game { Game }

pub var game = Game(:vestibule, 1)
