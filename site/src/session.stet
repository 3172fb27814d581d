// The game that's being played.
import ./game { Game }

pub var game = Game.deal(1)
