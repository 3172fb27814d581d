// The rule of "Take back": when a lay can be taken back, and what that restores.
part of playthrough

// Why the last move can't be taken back.
pub table Obstacle | reason: Str {
  no_move          | "There's nothing to take back."
  taken_back       | "You can only take back one lay. Make another first."
  went_on          | "“Go on” can't be taken back."
  drew             | "A draw can't be taken back."
  rescued          | "A lay that rescued a run can't be taken back."
  wetted           | "That lay can't be taken back. A card got wetter, and cards never dry."
}

// The position that this room's last move was made from, or none if it has had no move.
pub spec fn before_last_of(save: Save) -> Game? {
  if save.moves.is_empty() { return none }
  entered = try after_rooms(Game.deal(save.deal, kind: save.kind), save.earlier)
  after_moves(entered, save.moves[..save.moves.size - 1])
}

pub spec fn Playthrough.may_take_back(self) -> Bool {
  not @save.has_taken_back
    and @save.moves.last() is some(move)
    and before_last_of(@save) is some(before)
    and is_a_slip(move, before, @game)
}

fn Playthrough.before_last_move(self) -> Game {
  require not @save.moves.is_empty()
  claim before_last_of(@save) == result
  claim result.after(@save.moves[@save.moves.size - 1]) == @game

  shorter = Save { ..@save, moves: @save.moves[..@save.moves.size - 1] }
  shorter.replay() else panic("These moves have been made once already.")
}

// Why the last move can't be taken back, or none if it can.
pub fn Playthrough.obstacle(self) -> Obstacle? {
  claim (result is none) == @may_take_back()

  if @save.has_taken_back { return :taken_back }
  last = @save.moves.last() else return if @save.earlier.is_empty() { :no_move } else { :went_on }
  if last == :draw { return :drew }
  before = @before_last_move()
  if @game.runs_rescued() > before.runs_rescued() { return :rescued }

  // Cards never recover, and going back past a wetting would dry one.
  if @game.wetness != before.wetness { :wetted } else { none }
}

pub fn Playthrough.take_back(edit self) {
  claim succeeds == (old self).may_take_back()

  // A lay goes back whole or not at all, and the one before it then stands.
  claim if fails { identical(self, old self) } else { @game == before_last_of(old @save) }
  claim fails
    or @save == Save {
      ..old @save,
      moves: old @save.moves[..old @save.moves.size - 1],
      has_taken_back: true,
    }

  claim not @may_take_back()

  // No card is lost or doubled, and none goes back to the deck or comes off the line.
  claim every card: Card {
    copies_of(card, @game.tableau) == copies_of(card, old @game.tableau)
  }

  claim @game.tableau.deck == old @game.tableau.deck
    and @game.tableau.line == old @game.tableau.line

  // The score stays as it was, and so does what it makes of any best score.
  claim points(@game) == points(old @game)
  claim every best: Int { @improve_on(best) == (old self).improve_on(best) }

  // The water is one move behind where it was.
  claim fails or (old @game).floor.is_one_move_after(@game.floor)

  if @obstacle() is some(obstacle) { fail obstacle }
  @game = @before_last_move()
  _ = @save.moves.pop()
  @save.has_taken_back = true
}
