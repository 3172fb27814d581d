// A game in progress, and what a player can do to it. Its two parts are in files of their own.
import ./card { Card }
import ./game { Game, Move }
import ./outcome { score }
import ./rooms { Kind }
import ./rulebook { copies_of, is_a_slip, is_legal, leads_on, points }
import ./saves { DealNumber, Save, after_all_of, after_moves, after_rooms }

part take_back, best_score

// The largest Size, which only a save that was edited can reach.
pub const most_hints = 1 << 56

// A game, and the save that brings it back.
pub type Playthrough { pub readonly save: Save, pub readonly game: Game }
  // The game is just what its deal, some legal moves and going on have made it.
  claim if try_deal(@save.kind, @save.deal) is some(dealt) { after_all_of(@save, dealt) == @game }
  // Nothing takes back a hint, or swaps the deal.
  claim every method {
    @save.kind == old @save.kind and @save.deal == old @save.deal and @save.hints >= old @save.hints
  }
  // Only take_back takes back a move, and nothing goes back to a room.
  claim every method except [take_back] {
    if @save.earlier == old @save.earlier {
      @save.moves.size >= old @save.moves.size
        and @save.moves[..old @save.moves.size] == old @save.moves
    } else {
      @save.earlier == old @save.earlier + [old @save.moves]
    }
  }
  // No card recovers, anywhere in a house.
  claim every method {
    every card: Card { Int(@game.wetness[card]) >= Int(old @game.wetness[card]) }
  }

pub fn Playthrough.new(kind: Kind, deal: DealNumber) -> Playthrough {
  claim result.save == Save { kind, deal, earlier: [], moves: [], hints: 0 }
  claim result.game == Game.deal(deal, kind: kind)

  Playthrough { save: Save { kind, deal }, game: Game.deal(deal, kind: kind) }
}

// A save whose moves break the rules starts its deal over, or its house from the cellar.
pub fn Playthrough.of(save: Save) -> Playthrough {
  spec is_sound = after_all_of(save, Game.deal(save.deal, kind: save.kind)) is not none
  claim result.save == if is_sound { save } else { Save { kind: save.kind, deal: save.deal } }

  Playthrough { save, game: save.replay() else return Playthrough(save.kind, save.deal) }
}

pub fn Playthrough.play(edit self, move: Move) {
  claim succeeds == is_legal(old @game, move)
  claim if fails { identical(self, old self) }
  claim fails or @game == (old @game).after(move)
  claim fails
    or @save == Save { ..old @save, moves: old @save.moves + [move], has_taken_back: false }

  // This is the position that taking back returns to.
  claim fails or before_last_of(@save) == old @game
  claim fails or @may_take_back() == is_a_slip(move, old @game, @game)

  @game.play(move)
  @save.moves.push(move)
  @save.has_taken_back = false
}

// Returns false if the room doesn't lead on.
pub fn Playthrough.go_on(edit self) -> Bool {
  claim result == leads_on(old @game)
  claim if result { @game == (old @game).in_next_room() } else { identical(self, old self) }
  claim if result {
    @save == Save { ..old @save, earlier: old @save.earlier + [old @save.moves], moves: [] }
  }

  @game = @game.in_next_room() else return false
  @save.earlier.push(replace(edit @save.moves, []))
  true
}

pub fn Playthrough.count_hint(edit self) {
  claim @game == old @game
    and @save == Save { ..old @save, hints: min(old @save.hints + 1, most_hints) }
  claim @save.hints > 0
  claim never panics

  if @save.hints < most_hints { @save.hints += 1 }
}

// Only Playthrough's claim uses this. The prover can't tell that Game.deal always returns, since
// any code that builds a list might run out of memory. It takes an optional result to be none in
// that case, so this lets the claim speak of just the deals that do return.
fn try_deal(kind: Kind, deal: DealNumber) -> Game? {
  claim result == Game.deal(deal, kind: kind)

  Game.deal(deal, kind: kind)
}

// This shows the prover that there is such a thing, before it reasons about a var that holds one.
pub spec fn some_playthrough() -> Playthrough { Playthrough(:house, 1) }
