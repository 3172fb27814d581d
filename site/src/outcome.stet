// How a game stands: whether it's over, and what it has scored.
import ./card { Card, Wetness, pack_size }
import ./floor { Tile, tile_count }
import ./game { Game, Move }
import ./rooms { Room, room_after }
import ./rulebook {
  cards_in_play, has_runs_for_door, is_stuck, is_won, leads_on, points, points_for_runs,
  points_in_room,
}
import ./tableau { hand_size, run_length }

// A door that isn't the way out either `leads_on`, or leaves `too_few` cards for the next.
pub type Outcome = playing | leads_on | too_few | escaped | stuck

pub fn outcome(game: Game) -> Outcome {
  claim (result is :leads_on | :too_few | :escaped) == has_runs_for_door(game)
  claim (result == :escaped) == is_won(game)
  claim (result == :leads_on) == leads_on(game)
  claim (result == :stuck) == is_stuck(game)

  // Nobody is told that they're stuck while they could draw, or put a card down on dry floor.
  claim if result == :stuck {
    game.tableau.deck.is_empty() or game.tableau.hand.size == hand_size
  }

  claim if result == :stuck and not game.tableau.hand.is_empty() {
    every tile: Tile {
      game.floor.is_flooded(tile) or not game.pile(tile).is_empty()
    }
  }

  if game.is_door_open() {
    if room_after(game.room) is none { return :escaped }
    return if game.next_room() is none { :too_few } else { :leads_on }
  }

  if game.allows(:draw) or can_lay(game) { return :playing }
  prove every tile: Tile {
    game.tableau.hand.is_empty() or not game.allows(:lay(game.tableau.hand[0], tile))
  }

  :stuck
}

fn can_lay(game: Game) -> Bool {
  claim result == any card: Card { has_somewhere_to_go(game, card) }

  for card in 0..pack_size {
    if has_somewhere_to_go(game, card) { return true }
  }

  false
}

fn has_somewhere_to_go(game: Game, card: Card) -> Bool {
  claim result == any tile: Tile { game.allows(:lay(card, tile)) }

  for tile in 0..tile_count {
    if game.allows(:lay(card, tile)) { return true }
  }

  false
}

// The cards that are neither rescued nor pulp.
pub fn cards_left(game: Game) -> Int {
  claim result == cards_in_play(game)

  game.tableau.deck.size + game.tableau.hand.size + game.tableau.piles.sum(pile => pile.size)
}

// The most runs that there are still enough cards for, counting those on the line.
pub fn runs_possible(game: Game) -> Int { game.runs_rescued() + cards_left(game) / run_length }

// How many more cards a house can lose. It's below zero once the hall's door is out of reach.
pub fn cards_to_spare(game: Game) -> Int {
  claim result == 10 - game.wetness.count(it => it == :pulp)

  pack_size - Room.hall.runs * run_length - game.cards_lost()
}

pub fn doors_opened(game: Game) -> Int { game.earlier.size + Int(game.is_door_open()) }

pub const points_for_a_run = 40
pub const points_for_a_dry_tile = 25

pub table points_for_a_card(wetness: Wetness) -> Int {
  :dry  => 10
  :damp => 5
  else  => 0
}

// What each rescued run is worth, in the order that they were rescued.
pub fn run_scores(game: Game) -> List<Int> {
  claim result.size * 6 == game.tableau.line.size
  claim every i, score in result {
    score == points_for_runs(game.wetness, game.tableau.line[i * 6..i * 6 + 6])
  }

  claim result.sum() == points_for_runs(game.wetness, game.tableau.line)

  List.filled_by(game.runs_rescued(), index => {
    run = game.tableau.line[index * run_length..(index + 1) * run_length]
    points_for_a_run + run.sum(card => points_for_a_card(game.wetness[card]))
  })
}

pub fn escape_bonus(game: Game) -> Int {
  if game.is_door_open() { game.floor.dry_count() * points_for_a_dry_tile } else { 0 }
}

pub fn room_score(game: Game) -> Int {
  claim result == points_in_room(game)

  run_scores(game).sum() + escape_bonus(game)
}

pub fn score(game: Game) -> Int {
  claim result == points(game)

  game.earlier.sum(it => it.points) + room_score(game)
}
