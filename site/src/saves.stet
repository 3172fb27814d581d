// What's kept between visits. A game is saved as its deal and its moves, so whatever is read back
// has been through the rules.
import json { Json }
import time
import ./card { Card }
import ./game { Game, Move }
import ./outcome { score }
import ./rooms { Kind }
import ./rulebook { copies_of, is_a_slip, is_legal, leads_on, points }

pub type DealNumber = Int where 1 <= it <= 99_999_999, "Enter a number from 1 to 99999999."

// The largest Size, which only a save that was edited can reach.
pub const most_hints = 1 << 56

// A save from before there were houses has no `kind`. `moves` are those of the room that's being
// played, and `earlier` has the moves of each room that the player has gone on from. A lay that's
// taken back leaves `moves`, and `has_taken_back` is then true until the next move.
pub data Save {
  deal: DealNumber = 1,
  moves: List<Move> = [],
  hints: Size = 0,
  kind: Kind = :single,
  earlier: List<List<Move>> = [],
  has_taken_back: Bool = false,
}

pub Save is Json

pub fn Save.move_count(self) -> Size { @earlier.sum(moves => moves.size) + @moves.size }

// What comes of making each move in turn, or none if one of them can't be made.
pub spec fn after_moves(start: Game, moves: [Move]) -> Game? {
  move = moves.last() else return start
  (try after_moves(start, moves[..moves.size - 1])).after(move)
}

proof fn one_bad_move_spoils_all(start: Game, moves: [Move], count: Int) {
  require 0 <= count <= moves.size, after_moves(start, moves[..count]) is none
  claim after_moves(start, moves) is none

  if count < moves.size {
    one_bad_move_spoils_all(start, moves[..moves.size - 1], count)
  }
}

// What comes of playing each room in turn and going on from it, or none if that can't be done.
pub spec fn after_rooms(start: Game, rooms: [List<Move>]) -> Game? {
  moves = rooms.last() else return start
  (try after_moves(try after_rooms(start, rooms[..rooms.size - 1]), moves)).in_next_room()
}

proof fn one_bad_room_spoils_all(start: Game, rooms: [List<Move>], count: Int) {
  require 0 <= count <= rooms.size, after_rooms(start, rooms[..count]) is none
  claim after_rooms(start, rooms) is none

  if count < rooms.size {
    one_bad_room_spoils_all(start, rooms[..rooms.size - 1], count)
  }
}

pub spec fn after_all_of(save: Save, start: Game) -> Game? {
  after_moves(try after_rooms(start, save.earlier), save.moves)
}

// The position that this room's last move was made from, or none if it has had no move.
pub spec fn before_last_of(save: Save) -> Game? {
  if save.moves.is_empty() { return none }
  entered = try after_rooms(Game.deal(save.deal, kind: save.kind), save.earlier)
  after_moves(entered, save.moves[..save.moves.size - 1])
}

fn play_out(take game: Game, moves: [Move]) -> Game? {
  claim result == after_moves(old game, moves)

  spec start = game
  for done, move in moves {
    invariant after_moves(start, moves[..done]) == game

    game.play(move) catch _ {
      proof one_bad_move_spoils_all(start, moves, done + 1)
      return none
    }
  }

  game
}

// It's none if any of the moves can't be made, or a room that was left doesn't lead on.
pub fn Save.replay(self) -> Game? {
  claim result == after_all_of(self, Game.deal(@deal, kind: @kind))

  var game = Game.deal(@deal, kind: @kind)
  spec start = game
  for done, moves in @earlier {
    invariant after_rooms(start, @earlier[..done]) == game

    game = play_out(game, moves)?.in_next_room() else {
      proof one_bad_room_spoils_all(start, @earlier, done + 1)
      return none
    }
  }

  play_out(game, @moves)
}

// To a proof, this is none only if dealing runs out of memory.
fn opening(kind: Kind, deal: DealNumber) -> Game? {
  claim result == Game.deal(deal, kind: kind)

  Game.deal(deal, kind: kind)
}

// Why the last move can't be taken back.
pub table Obstacle | reason: Str {
  no_move          | "There's nothing to take back."
  taken_back       | "You can only take back one lay. Make another first."
  went_on          | "“Go on” can't be taken back."
  drew             | "A draw can't be taken back."
  rescued          | "A lay that rescued a run can't be taken back."
  wetted           | "That lay can't be taken back. A card got wetter, and cards never dry."
}

// A game in progress, and the save that brings it back.
pub type Playthrough { pub readonly save: Save, pub readonly game: Game }
  // The game is just what its deal, some legal moves and going on have made it.
  claim if opening(@save.kind, @save.deal) is some(dealt) { after_all_of(@save, dealt) == @game }
  // Nothing takes back a hint, or swaps the deal.
  claim every method {
    @save.kind == old @save.kind and @save.deal == old @save.deal and @save.hints >= old @save.hints
  }
  // Only take_back takes back a move, and nothing goes back to a room.
  claim every method except [take_back] {
    if @save.earlier == old @save.earlier {
      @save.moves.size >= old @save.moves.size
        and @save.moves[..old @save.moves.size] == old @save.moves
    } else {
      @save.earlier == old @save.earlier + [old @save.moves]
    }
  }
  // No card recovers, anywhere in a house.
  claim every method {
    every card: Card { Int(@game.wetness[card]) >= Int(old @game.wetness[card]) }
  }

pub fn Playthrough.new(kind: Kind, deal: DealNumber) -> Playthrough {
  claim result.save == Save { kind, deal, earlier: [], moves: [], hints: 0 }
  claim result.game == Game.deal(deal, kind: kind)

  Playthrough { save: Save { kind, deal }, game: Game.deal(deal, kind: kind) }
}

// A save whose moves break the rules starts its deal over, or its house from the cellar.
pub fn Playthrough.of(save: Save) -> Playthrough {
  spec is_sound = after_all_of(save, Game.deal(save.deal, kind: save.kind)) is not none
  claim result.save == if is_sound { save } else { Save { kind: save.kind, deal: save.deal } }

  Playthrough { save, game: save.replay() else return Playthrough(save.kind, save.deal) }
}

pub fn Playthrough.play(edit self, move: Move) {
  claim succeeds == is_legal(old @game, move)
  claim if fails { identical(self, old self) }
  claim fails or @game == (old @game).after(move)
  claim fails
    or @save == Save { ..old @save, moves: old @save.moves + [move], has_taken_back: false }

  // This is the position that taking back returns to.
  claim fails or before_last_of(@save) == old @game
  claim fails or @may_take_back() == is_a_slip(move, old @game, @game)

  @game.play(move)
  @save.moves.push(move)
  @save.has_taken_back = false
}

pub spec fn Playthrough.may_take_back(self) -> Bool {
  not @save.has_taken_back
    and @save.moves.last() is some(move)
    and before_last_of(@save) is some(before)
    and is_a_slip(move, before, @game)
}

fn Playthrough.before_last_move(self) -> Game {
  require not @save.moves.is_empty()
  claim before_last_of(@save) == result
  claim result.after(@save.moves[@save.moves.size - 1]) == @game

  shorter = Save { ..@save, moves: @save.moves[..@save.moves.size - 1] }
  shorter.replay() else panic("These moves have been made once already.")
}

// Why the last move can't be taken back, or none if it can.
pub fn Playthrough.obstacle(self) -> Obstacle? {
  claim (result is none) == @may_take_back()

  if @save.has_taken_back { return :taken_back }
  last = @save.moves.last() else return if @save.earlier.is_empty() { :no_move } else { :went_on }
  if last == :draw { return :drew }
  before = @before_last_move()
  if @game.runs_rescued() > before.runs_rescued() { return :rescued }

  // Cards never recover, and going back past a wetting would dry one.
  if @game.wetness != before.wetness { :wetted } else { none }
}

pub fn Playthrough.take_back(edit self) {
  claim succeeds == (old self).may_take_back()

  // A lay goes back whole or not at all, and the one before it then stands.
  claim if fails { identical(self, old self) } else { @game == before_last_of(old @save) }
  claim fails
    or @save == Save {
      ..old @save,
      moves: old @save.moves[..old @save.moves.size - 1],
      has_taken_back: true,
    }

  claim not @may_take_back()

  // No card is lost or doubled, and none goes back to the deck or comes off the line.
  claim every card: Card {
    copies_of(card, @game.tableau) == copies_of(card, old @game.tableau)
  }

  claim @game.tableau.deck == old @game.tableau.deck
    and @game.tableau.line == old @game.tableau.line

  // The score stays as it was, and so does what it makes of any best score.
  claim points(@game) == points(old @game)
  claim every best: Int { @improve_on(best) == (old self).improve_on(best) }

  // The water is one move behind where it was.
  claim fails or (old @game).floor.is_one_move_after(@game.floor)

  if @obstacle() is some(obstacle) { fail obstacle }
  @game = @before_last_move()
  _ = @save.moves.pop()
  @save.has_taken_back = true
}

// Returns false if the room doesn't lead on.
pub fn Playthrough.go_on(edit self) -> Bool {
  claim result == leads_on(old @game)
  claim if result { @game == (old @game).in_next_room() } else { identical(self, old self) }
  claim if result {
    @save == Save { ..old @save, earlier: old @save.earlier + [old @save.moves], moves: [] }
  }

  @game = @game.in_next_room() else return false
  @save.earlier.push(replace(edit @save.moves, []))
  true
}

pub fn Playthrough.count_hint(edit self) {
  claim @game == old @game
    and @save == Save { ..old @save, hints: min(old @save.hints + 1, most_hints) }
  claim @save.hints > 0
  claim never panics

  if @save.hints < most_hints { @save.hints += 1 }
}

// Everyone gets the same deal on the same date.
pub fn deal_of(day: time.Date) -> DealNumber { day.year * 10_000 + day.month * 100 + day.day }

// The best score, once this game has been counted. A game stops counting at its first hint.
pub fn Playthrough.improve_on(self, best: Int) -> Int {
  claim result >= best
  claim if @save.hints == 0 { result >= points(@game) }
  claim result == best or (@save.hints == 0 and result == points(@game))

  if @save.hints > 0 { best } else { max(best, score(@game)) }
}

// This shows the prover that there is such a thing, before it reasons about a var that holds one.
pub spec fn some_playthrough() -> Playthrough { Playthrough(:house, 1) }
