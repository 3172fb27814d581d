import json
import random
import test_tabs
import ./game { cornered, staged, with_deck_shuffled }
import ./helpers/games {
  advised_from, advised_moves, first_cellar, game_of, go_on, near_the_door, pass,
}
import ./helpers/notation { named, written }
import ./helpers/playing {
  click, middle, notice, open_game, open_game_after, open_saved, saved_in, tally,
}
import ./outcome { outcome }
import ./saves { Save }

test "the advisor saves a pile that's about to be pulped" {
  var game = staged(["", "2c 9s Kd"])
  pass(edit game, 4)
  game.play(advice(game) else panic("There's no advice."))
  expect game.cards_lost() == 0
}

test "the advisor doesn't know what's next in the deck" {
  // The fifth card that's named for the hand stays on top of the deck.
  piles: [Str; 4] = ["", "", "", "9c 8h 7s 6d 5c"]
  var lucky = staged(piles, hand: "Kc Ks Kh Kd 4h"), unlucky = staged(piles, hand: "Kc Ks Kh Kd 2h")
  pass(edit lucky, 1)
  pass(edit unlucky, 1)
  expect lucky.tableau.deck.last() == named("4h")
  expect advice(lucky) == advice(unlucky)
}

test "nor does it know which cards of a wet pack are where in the deck" {
  var game = go_on(first_cellar()), rng = random.new(each(1, 2, 3))
  while advice(game) is some(move) {
    expect advice(with_deck_shuffled(game, edit rng)) == move
    game.play(move)
  }
}

test "in a house, the advisor doesn't put off a door that it could open without loss" {
  var game = Game.deal(each(1..=5), kind: :house)
  while advice(game) is some(move) {
    openings = game.legal_moves().filter_map(it => game.after(it)).filter(it => it.is_door_open())
    is_free = openings.any(it => it.cards_lost() == game.cards_lost())
    game.play(move)
    expect game.is_door_open() or not is_free
    if game.in_next_room() is some(next) { game = next }
  }

  expect game.room == :hall and game.is_door_open()
}

test "the first deal can be won" {
  var game = Game.deal(1)
  for move in advised_moves(1) { game.play(move) }
  expect game.is_door_open()
}

test "the hints of house 1 and of deal 1 are those that they always have been" {
  expect advised_from(Game.deal(1, kind: :house)) == written(
    "4s>E3 8s>A1 7c>D3 9h>E2 3d>D3 Js>D3 4h>C3 10d>E2 3s>C3 5c>E4 10h>A2 draw Jc>E1 4d>E4"
  )
  var game = Game.deal(1, kind: :house)
  for (move_count, total) in [(14, 595), (16, 1320), (33, 2035)] {
    moves = advised_from(game)
    for move in moves { game.play(move) }
    expect moves.size == move_count and score(game) == total
    if game.in_next_room() is some(next) { game = next }
  }

  expect outcome(game) == :escaped and game.cards_lost() == 0
  expect advised_moves(1).size == 47 and score(game_of(Save { moves: advised_moves(1) })) == 705
}

fn dead_ends(game: Game) -> List<Move> {
  game.legal_moves().filter(move => {
    move != :draw and game.after(move) is some(after) and outcome(after) == :stuck
  })
}

test "in deal 346, the hint is neither of the two dead ends among 32 lays" {
  moves = written("3d>D4 10d>C1 Ac>A3 6d>B3 Js>B2 5d>E3 8s>E4 3c>D3 3d>B4 7c>C3 2c>D2 4d>D4 10h>A4")
    + written("2c>C4 4c>E3 8d>A2 6h>B2 10c>E4 10d>B2 6d>D2 10d>E4 Jd>C3 Kd>D2 3h>E3 2c>B4 draw")
    + written("4h>E4 Jc>E2 2c>E4 4h>A3 8h>C2")
  game = game_of(Save { deal: 346, moves })
  expect game.legal_moves().count(move => move != :draw) == 32
  expect Set.of(dead_ends(game)) == Set.of(written("5c>E3 7h>A3"))
  expect advice(game) is some(move) and not dead_ends(game).has(move)
}

test "a dead end that rescues a run is passed over too" {
  moves = written("8h>C4 7d>D3 6c>C2 3s>C3 4h>A3 3s>E2 Kc>C3 Kd>D1 Qs>A4 2h>B2 9s>C4 Qh>C3 5s>E1")
    + written("3s>E1 2d>D4 10c>D4 Kc>E1 Jh>C3 3c>A1 Jh>E1 10h>A2 9s>E1 2d>C2 2d>A3 Jh>C4 9s>D4")
    + written("2d>E4 2d>B2 2d>C2 2d>A3 2d>E3 Jd>A4 3c>B4 4h>A1 Ac>B2 2d>E4 10h>A1 Jc>A2 9h>E4")
    + written("2h>B4 Qs>B2 Jc>A4 Qs>A4 9h>B2 draw 10s>A4 7c>B4 2d>B4 draw")
  game = game_of(Save { deal: 455, moves })
  rescue = written("Kh>E4")[0]
  expect dead_ends(game).has(rescue) and played(game, rescue).runs_rescued() > game.runs_rescued()
  expect advice(game) is some(move) and not dead_ends(game).has(move)
}

test "if only a dead end is left, that's the hint" {
  game = cornered("Qd 3c 9s", "8h Kc Ks", :single)
  expect dead_ends(game) == written("8h>E4") and advice(game) == dead_ends(game)[0]
}

test "the advisor doesn't peek to see whether a draw would leave the player stuck" {
  var rng = random.new(1), gambles = 0
  for number in 1..=40 {
    var game = Game.deal(number)
    while rng.choice(game.legal_moves()) is some(move) {
      other = with_deck_shuffled(game, edit rng)
      if game.allows(:draw) and outcome(played(game, :draw)) != outcome(played(other, :draw)) {
        expect advice(game) == advice(other)
        gambles += Int(game.legal_moves().size > 1)
      }

      game.play(move)
    }
  }

  expect gambles >= 3
}

test "two lays from the door of deal 1665, the hints pass over a dead end and win" with test_tabs {
  tab = open_saved(Save { deal: 1665, moves: near_the_door() })
  for card in ["king of clubs", "queen of hearts"] {
    tab.click("Hint")
    expect notice(tab) == "Try laying the {card} on E4."
    click(tab, middle(tab, "E4"))
  }

  expect notice(tab).ends_with("The door is open!") and tally(tab)[0] == "640"
}

test "a hint picks up its card, so that one click on its tile makes the move" with test_tabs {
  tab = open_game()
  tab.click("Hint")
  expect notice(tab).starts_with("Try laying the ")
  click(tab, middle(tab, notice(tab)[notice(tab).size - 3..notice(tab).size - 1]))
  expect notice(tab) == "C1 floods in 2 moves."
}

test "a hint is counted once, however often it's shown" with test_tabs {
  tab = open_game()
  tab.click("Hint")
  tab.press("escape")
  tab.click("Hint")
  expect tab.stored(:local, "game") == json.encode(Save { hints: 1 })
}

test "the same hint counts again after a refused move, or a lay that's taken back" with test_tabs {
  tab = open_saved(none)
  hint = "Try laying the 4 of spades on E3."
  for (key, count) in [("h", 1), ("escape", 1), ("h", 1), ("d", 1), ("h", 2)] {
    tab.press(key)
    expect saved_in(tab).hints == count and (notice(tab) == hint) == (key == "h")
  }

  click(tab, middle(tab, "E3"))
  expect saved_in(tab).moves == written("4s>E3")
  tab.press("z")
  tab.press("h")
  expect saved_in(tab).hints == 3 and notice(tab) == hint
}

test "a save with the most hints that can be counted still gets another" with test_tabs {
  tab = open_game_after([], hints: 1 << 56)
  tab.click("Hint")
  expect notice(tab).starts_with("Try laying the ")
  expect tab.stored(:local, "game") == json.encode(Save { hints: 1 << 56 })
}
