// What's kept between visits. A game is saved as its deal and its moves, so whatever is read back
// has been through the rules.
import json { Json }
import time
import ./game { Game, Move }
import ./outcome { score }
import ./rulebook { is_legal, points }

pub type DealNumber = Int where 1 <= it <= 99_999_999, "Enter a number from 1 to 99999999."

// The largest Size, which only a save that was edited can reach.
pub const most_hints = 1 << 56

pub data Save { deal: DealNumber = 1, moves: List<Move> = [], hints: Size = 0 }
pub Save is Json

// What comes of making each move in turn, or none if one of them can't be made.
pub spec fn after_moves(start: Game, moves: [Move]) -> Game? {
  move = moves.last() else return start
  (try after_moves(start, moves[..moves.size - 1])).after(move)
}

proof fn one_bad_move_spoils_all(start: Game, moves: [Move], count: Int) {
  require 0 <= count <= moves.size, after_moves(start, moves[..count]) is none
  claim after_moves(start, moves) is none

  if count < moves.size {
    one_bad_move_spoils_all(start, moves[..moves.size - 1], count)
  }
}

// It's none if any of the moves can't be made.
pub fn Save.replay(self) -> Game? {
  claim result == after_moves(Game.deal(@deal), @moves)

  var game = Game.deal(@deal)
  spec start = game
  for done, move in @moves {
    invariant after_moves(start, @moves[..done]) == game

    game.play(move) catch _ {
      proof one_bad_move_spoils_all(start, @moves, done + 1)
      return none
    }
  }

  game
}

// To a proof, this is none only if dealing runs out of memory.
fn opening(deal: DealNumber) -> Game? {
  claim result == Game.deal(deal)

  Game.deal(deal)
}

// A game in progress, and the save that brings it back.
pub type Playthrough { pub readonly save: Save, pub readonly game: Game }
  // The game is just what its deal and some legal moves have made it.
  claim if opening(@save.deal) is some(dealt) { after_moves(dealt, @save.moves) == @game }
  // Nothing takes back a move or a hint, or swaps the deal.
  claim every method {
    @save.deal == old @save.deal
      and @save.hints >= old @save.hints
      and @save.moves.size >= old @save.moves.size
      and @save.moves[..old @save.moves.size] == old @save.moves
  }

pub fn Playthrough.new(deal: DealNumber) -> Playthrough {
  claim result.save == Save { deal, moves: [], hints: 0 } and result.game == Game.deal(deal)

  Playthrough { save: Save { deal }, game: Game.deal(deal) }
}

// A save whose moves break the rules starts its deal over.
pub fn Playthrough.of(save: Save) -> Playthrough {
  spec is_sound = after_moves(Game.deal(save.deal), save.moves) is not none
  claim result.save == if is_sound { save } else { Save { deal: save.deal } }

  Playthrough { save, game: save.replay() else return Playthrough(save.deal) }
}

pub fn Playthrough.play(edit self, move: Move) {
  claim succeeds == is_legal(old @game, move)
  claim if fails { identical(self, old self) }
  claim fails or @game == (old @game).after(move)
  claim fails or @save == Save { ..old @save, moves: old @save.moves + [move] }

  @game.play(move)
  @save.moves.push(move)
}

pub fn Playthrough.count_hint(edit self) {
  claim @game == old @game
    and @save == Save { ..old @save, hints: min(old @save.hints + 1, most_hints) }
  claim @save.hints > 0
  claim never panics

  if @save.hints < most_hints { @save.hints += 1 }
}

// Everyone gets the same deal on the same date.
pub fn deal_of(day: time.Date) -> DealNumber { day.year * 10_000 + day.month * 100 + day.day }

// The best score, once this game has been counted. A game stops counting at its first hint.
pub fn Playthrough.improve_on(self, best: Int) -> Int {
  claim result >= best
  claim if @save.hints == 0 { result >= points(@game) }
  claim result == best or (@save.hints == 0 and result == points(@game))

  if @save.hints > 0 { best } else { max(best, score(@game)) }
}

// This shows the prover that there is such a thing, before it reasons about a var that holds one.
pub spec fn some_playthrough() -> Playthrough { Playthrough(1) }
