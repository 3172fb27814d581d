// What's kept between visits. A game is saved as its deal and its moves, so whatever is read back
// has been through the rules.
import json { Json }
import time
import ./game { Game, Move }

pub type DealNumber = Int where 1 <= it <= 99_999_999, "Enter a number from 1 to 99999999."

pub data Save { deal: DealNumber = 1, moves: List<Move> = [], hints: Size = 0 }
pub Save is Json

// It's none if any of the moves can't be made.
pub fn Save.replay(self) -> Game? {
  var game = Game.deal(@deal)
  for move in @moves {
    game.play(move) catch _ { return none }
  }

  game
}

// Everyone gets the same deal on the same date.
pub fn deal_of(day: time.Date) -> DealNumber { day.year * 10_000 + day.month * 100 + day.day }
