// What's kept between visits. A game is saved as its deal and its moves, so whatever is read back
// has been through the rules.
import json { Json }
import ./game { Game, Move }
import ./rooms { Kind }

pub type DealNumber = Int where 1 <= it <= 99_999_999, "Enter a number from 1 to 99999999."

// A save from before there were houses has no `kind`. `moves` are those of the room that's being
// played, and `earlier` has the moves of each room that the player has gone on from. A lay that's
// taken back leaves `moves`, and `has_taken_back` is then true until the next move.
pub data Save {
  deal: DealNumber = 1,
  moves: List<Move> = [],
  hints: Size = 0,
  kind: Kind = :single,
  earlier: List<List<Move>> = [],
  has_taken_back: Bool = false,
}

pub Save is Json

pub fn Save.move_count(self) -> Size { @earlier.sum(moves => moves.size) + @moves.size }

// What comes of making each move in turn, or none if one of them can't be made.
pub spec fn after_moves(start: Game, moves: [Move]) -> Game? {
  move = moves.last() else return start
  (try after_moves(start, moves[..moves.size - 1])).after(move)
}

proof fn one_bad_move_spoils_all(start: Game, moves: [Move], count: Int) {
  require 0 <= count <= moves.size, after_moves(start, moves[..count]) is none
  claim after_moves(start, moves) is none

  if count < moves.size {
    one_bad_move_spoils_all(start, moves[..moves.size - 1], count)
  }
}

// What comes of playing each room in turn and going on from it, or none if that can't be done.
pub spec fn after_rooms(start: Game, rooms: [List<Move>]) -> Game? {
  moves = rooms.last() else return start
  (try after_moves(try after_rooms(start, rooms[..rooms.size - 1]), moves)).in_next_room()
}

proof fn one_bad_room_spoils_all(start: Game, rooms: [List<Move>], count: Int) {
  require 0 <= count <= rooms.size, after_rooms(start, rooms[..count]) is none
  claim after_rooms(start, rooms) is none

  if count < rooms.size {
    one_bad_room_spoils_all(start, rooms[..rooms.size - 1], count)
  }
}

pub spec fn after_all_of(save: Save, start: Game) -> Game? {
  after_moves(try after_rooms(start, save.earlier), save.moves)
}

fn play_out(take game: Game, moves: [Move]) -> Game? {
  claim result == after_moves(old game, moves)

  spec start = game
  for done, move in moves {
    invariant after_moves(start, moves[..done]) == game

    game.play(move) catch _ {
      proof one_bad_move_spoils_all(start, moves, done + 1)
      return none
    }
  }

  game
}

// It's none if any of the moves can't be made, or a room that was left doesn't lead on.
pub fn Save.replay(self) -> Game? {
  claim result == after_all_of(self, Game.deal(@deal, kind: @kind))

  var game = Game.deal(@deal, kind: @kind)
  spec start = game
  for done, moves in @earlier {
    invariant after_rooms(start, @earlier[..done]) == game

    game = play_out(game, moves)?.in_next_room() else {
      proof one_bad_room_spoils_all(start, @earlier, done + 1)
      return none
    }
  }

  play_out(game, @moves)
}
