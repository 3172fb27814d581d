// What the player does to the game, and what goes with it on the page: the held card, the hint and
// the status line.
import ./advisor { advice }
import ./card { Card }
import ./floor { Tile }
import ./game { Game, Move }
import ./narration { Topic }
import ./progress
import ./rooms { Kind }
import ./saved_best
import ./saved_game
import ./saves { DealNumber, Save }
import ./sound
import ./spots { Target }

pub live save: Save = progress.current.save
pub live game: Game = progress.current.game
pub live can_take_back: Bool = progress.current.obstacle() is none

var topic = Topic.opening
pub live notice: Text = narration.status(@game, @topic)

// This goes up whenever the cards have to be dealt out afresh.
pub var round = 0

// Lifting a card isn't a move. It stays in its place in the game until it's laid.
pub var held: Card? = none
pub live lifted: List<Card> = if @held is some(card) { @game.tableau.lifted_with(card) } else { [] }

// The move that was last suggested. It outlasts putting its card back, so that asking for the same
// hint again isn't counted.
var suggestion: Move? = none

pub live suggested_tile: Tile? = if @suggestion is some(:lay(card, tile)) and @held == card {
  tile
} else {
  none
}

// The canvas shows a move's cards landing before it shows what the water does to them.
var interlude: Game? = none
pub live shown = @interlude else @game

action show_briefly(game: Game) {
  restart if running

  @interlude = game
  await sleep(260ms)
  @interlude = none
}

fn drop_card_and_hint() {
  @held = none
  @suggestion = none
}

// For when the position changes with no move to show. Nothing of the old one may linger.
fn forget_old_position() {
  drop_card_and_hint()
  @interlude = none
}

pub fn start(kind: Kind, deal: DealNumber) {
  progress.start(kind, deal)
  saved_game.update()
  begin_round()
}

// A house starts over from its cellar.
pub fn start_over() { start(@save.kind, @save.deal) }

pub fn go_on() {
  if saved_game.catch_up() or not progress.go_on() { return }
  saved_game.update()
  begin_round()
}

pub fn begin_round() {
  @topic = if @save.moves.is_empty() { :opening } else { :welcome_back }
  forget_old_position()
  @round += 1
}

pub fn lift(card: Card) {
  if @game.is_door_open() { return }
  @held = card
  @topic = :holding(card)
}

pub fn put_back() {
  if @held.take() is not none { @topic = :put_back }
}

pub fn play(move: Move) {
  if saved_game.catch_up() { return }

  // Even a move that's refused uses up the held card and the hint. It leaves the last move's
  // interlude to play out, since the position is the same.
  drop_card_and_hint()
  before = copy @game
  progress.play(move) catch refusal {
    @topic = :refusal(refusal)
    return
  }

  saved_game.update()
  saved_best.record()
  sound.play_move(before, @game)
  show_briefly(before.halfway_through(move))
  @topic = :news(before)
}

// Unlike a move, this leaves the held card and the hint alone if it's refused.
pub fn take_back() {
  if saved_game.catch_up() { return }
  progress.take_back() catch obstacle {
    @topic = :obstacle(obstacle)
    return
  }

  saved_game.update()
  forget_old_position()
  @topic = :taken_back
}

pub fn lay_on(tile: Tile) {
  card = @held else return
  if @game.pile(tile).has(card) { put_back() } else { play(:lay(card, tile)) }
}

// A click draws, picks a card up, or puts down the one that's held.
pub fn choose(target: Target) {
  if target.spot is :deck { return play(:draw) }
  if @held is some(card) and target.spot is :tile(tile) and not @game.pile(tile).has(card) {
    return lay_on(tile)
  }

  if target.card is some(card) and @held != card { lift(card) } else { put_back() }
}

pub fn hint() {
  if saved_game.catch_up() { return }
  move = advice(@game) else {
    @topic = :no_hint
    return
  }

  if @suggestion != move {
    progress.count_hint()
    saved_game.update()
  }

  @suggestion = move
  @held = if move is :lay(card, _) { card } else { none }
  @topic = :hint(move)
}
