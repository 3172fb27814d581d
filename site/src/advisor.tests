import json
import random
import test_tabs
import ./game { first_cellar, go_on, pass, staged, with_deck_shuffled }
import ./playing { click, middle, notice, open_game, open_game_after }
import ./saves { Save }
import ./staging { named }

// The moves that the advisor makes when it's left to play a whole deal.
pub fn advised_moves(number: Int) -> List<Move> { advised_from(Game.deal(number)) }

pub fn advised_from(start: Game) -> List<Move> {
  var game = start, moves = List<Move>()
  while advice(game) is some(move) {
    game.play(move)
    moves.push(move)
  }

  moves
}

test "the advisor saves a pile that's about to be pulped" {
  var game = staged(["", "2c 9s Kd"])
  pass(edit game, 4)
  game.play(advice(game) else panic("There's no advice."))
  expect game.cards_lost() == 0
}

test "the advisor doesn't know what's next in the deck" {
  // The fifth card that's named for the hand stays on top of the deck.
  piles: [Str; 4] = ["", "", "", "9c 8h 7s 6d 5c"]
  var lucky = staged(piles, hand: "Kc Ks Kh Kd 4h"), unlucky = staged(piles, hand: "Kc Ks Kh Kd 2h")
  pass(edit lucky, 1)
  pass(edit unlucky, 1)
  expect lucky.tableau.deck.last() == named("4h")
  expect advice(lucky) == advice(unlucky)
}

test "nor does it know which cards of a wet pack are where in the deck" {
  var game = go_on(first_cellar()), rng = random.new(each(1, 2, 3))
  while advice(game) is some(move) {
    expect advice(with_deck_shuffled(game, edit rng)) == move
    game.play(move)
  }
}

test "in a house, the advisor doesn't put off a door that it could open without loss" {
  var game = Game.deal(each(1..=5), kind: :house)
  while advice(game) is some(move) {
    openings = game.legal_moves().filter_map(it => game.after(it)).filter(it => it.is_door_open())
    is_free = openings.any(it => it.cards_lost() == game.cards_lost())
    game.play(move)
    expect game.is_door_open() or not is_free
    if game.in_next_room() is some(next) { game = next }
  }

  expect game.room == :hall and game.is_door_open()
}

test "the first deal can be won" {
  var game = Game.deal(1)
  for move in advised_moves(1) { game.play(move) }
  expect game.is_door_open()
}

test "a hint picks up its card, so that one click on its tile makes the move" with test_tabs {
  tab = open_game()
  tab.click("Hint")
  expect notice(tab).starts_with("Try laying the ")
  click(tab, middle(tab, notice(tab)[notice(tab).size - 3..notice(tab).size - 1]))
  expect notice(tab) == "C1 floods in 2 moves."
}

test "a hint is counted once, however often it's shown" with test_tabs {
  tab = open_game()
  tab.click("Hint")
  tab.press("escape")
  tab.click("Hint")
  expect tab.stored(:local, "game") == json.encode(Save { hints: 1 })
}

test "a save with the most hints that can be counted still gets another" with test_tabs {
  tab = open_game_after([], hints: 1 << 56)
  tab.click("Hint")
  expect notice(tab).starts_with("Try laying the ")
  expect tab.stored(:local, "game") == json.encode(Save { hints: 1 << 56 })
}
