import json
import test_tabs { css, role, wait }
import ./helpers/games { advised_moves, careless_game, game_of, without_last_move }
import ./helpers/notation { written }
import ./helpers/playing {
  corner_of, finish, layout_of, make, notice, open_game_after, open_saved, play, point, tally,
  wait_for_summary,
}
import ./outcome { Outcome, cards_left, outcome }
import ./saves { Save }

with test_tabs

// A careless game of the first deal, up to where there's nothing more to score.
fn careless_ending(end: Outcome, needs_a_lay: Bool = false) -> Save {
  careless_game(
    Save {},
    it => outcome(it.game) == end
      and (not needs_a_lay or it.game.legal_moves().any(move => move != :draw)),
    steer: (game, move) => if cards_left(game) >= 6 { move } else { none },
  )
}

test "the eighth run opens the door, and the result adds up" {
  moves = advised_moves(1)
  game = game_of(Save { moves })
  looks = game.tableau.line.map(card => game.wetness[card])
  for_runs = 8 * 40 + 10 * looks.count(it => it == :dry) + 5 * looks.count(it => it == :damp)
  dry_tiles = 19 - moves.size / 3
  total = for_runs + 25 * dry_tiles

  tab = finish(Save { moves })
  expect notice(tab).ends_with("The door is open!") and tab.is_visible("You're out!")
  expect tab.texts(css(".receipt div")) == [
    "8 of 8 runs rescued {for_runs}",
    "{dry_tiles} tiles still dry {25 * dry_tiles}",
    "Score {total}",
  ]
  expect tab.has_text(role(:dialog), "It's your best score so far.")
  tab.click("Copy result")
  expect tab.copied() == "Patience on a Wet Floor, deal 1: 8 of 8 runs, {total} points."
  tab.click("New deal")
  expect tally(tab) == ["0", "0 of 8", "0", "{total}"] and not tab.is_visible(role(:dialog))
}

test "a game with hints sets no best score" {
  tab = finish(Save { moves: advised_moves(1), hints: 2 })
  expect tab.has_text(role(:dialog), "You took 2 hints") and tally(tab)[3] == "0"
  tab.click("Copy result")
  expect tab.copied()
    == "Patience on a Wet Floor, deal 1: 8 of 8 runs, {tally(tab)[0]} points, 2 hints."
}

test "a lower score leaves the best alone, and isn't called the best" {
  moves = advised_moves(1)
  tab = open_game_after(moves[..moves.size - 1])
  tab.store(:local, "best", "5000")
  play(tab, moves[moves.size - 1..])
  wait(2s)
  expect tab.is_visible("You're out!") and not tab.has_text(role(:dialog), "your best score")
  expect tally(tab)[3] == "5000" and tab.stored(:local, "best") == "5000"
}

test "the player is told that they're stuck after the last legal move, and can try again" {
  save = careless_ending(:stuck)
  tab = finish(save)
  expect tab.is_visible("Stuck")
    and notice(tab).ends_with("You're stuck, with no move or draw left.")
  expect tab.is_visible("There's no move left to make, and no card that you can draw.")
  expect tally(tab)[2] == "{game_of(save).wetness.count(it => it == :pulp)}"
  tab.click("Close")
  tab.click("Hint")
  expect notice(tab) == "There's no move left to suggest."
  tab.reload()
  wait_for_summary()
  expect notice(tab) == "Here's the game as you left it. You're stuck, with no move or draw left."
  tab.click("Try again")
  expect notice(tab).starts_with("Build runs of six") and not tab.is_visible(role(:dialog))
}

test "a player who's short of cards isn't called stuck, and may play on" {
  save = careless_ending(:playing)
  tab = finish(save)
  expect tab.is_visible("Out of cards") and not notice(tab).contains("stuck")
  tab.click("Close")
  game = game_of(save)
  next = game.legal_moves()[0]
  make(tab, game, next)
  expect tab.stored(:local, "game") == json.encode(Save { moves: save.moves + [next] })
}

test "a closed summary stays closed, until the game ends in another way" {
  moves = written("9s>A4 Qh>A3 8c>A1 5h>E1 Ks>B4 Qh>B1 Js>B3 Qs>E2 Ks>B2 4s>A3 4s>E2 8s>A3 3c>C3")
    + written("5d>D2 Qh>D3 5s>A1 4c>D4 5h>B4 Qs>C4 Ah>E2 2d>E2 3h>E4 9h>E2 7d>A3 5h>C4 10c>B4")
    + written("3c>E3 7d>C3 4s>C4 4s>B4 10s>B4 5c>B3 5c>E4 Js>E4 10s>B3 Kd>B4 3h>E3 4h>B4 draw")
    + written("7d>A3 Ac>E3 5h>C3 8h>A4 7c>A4 draw 9d>B3 2c>B4 draw Qc>B4 9s>B3 Qc>A4 Jh>A4 9c>C3")
    + written("8s>C3 draw Qc>C3 6c>A4 draw")
  tab = finish(Save { kind: :house, moves })
  expect tab.is_visible("Out of cards")
  expect tab.is_visible("You can still move, but 5 cards won't make a run.")
  tab.click("Close")
  always(() => not tab.is_visible(role(:dialog)), () => wait(3s))
  play(tab, written("2s>A4"))
  wait_for_summary()
  expect tab.is_visible("Stuck")
  tab.click("Copy result")
  expect tab.copied() == "Patience on a Wet Floor, house 1: 0 of 3 doors opened, 140 points."
}

test "when another tab takes up a game that isn't stuck, this one stops saying so at once" {
  save = careless_ending(:stuck)
  tab = finish(save)
  expect tab.screen().contains("Stuck") and tab.screen().contains("stuck")
  tab.store(:local, "game", json.encode(without_last_move(save)))
  wait(100ms)
  always(() => not tab.screen().lower_ascii().contains("stuck"), () => wait(3s))
}

test "an Enter that was meant for a card doesn't deal the game away as its summary comes up" {
  save = careless_ending(:playing)
  tab = finish(save)
  tab.press("enter")
  expect tab.stored(:local, "game") == json.encode(save)
  expect tab.is_visible("Out of cards")
}

test "however a game ends, no key that plays it leaves the summary, but Tab reaches its buttons" {
  set_time_limit(120s)
  end = each(Outcome.escaped, Outcome.stuck, Outcome.playing)
  save = if end == :escaped { Save { moves: advised_moves(1) } } else { careless_ending(end) }
  tab = finish(save)
  for key in "space enter left right up down 1 2 3 4 d h enter space".words() {
    tab.press(key)
    expect tab.is_visible(role(:dialog, "Result"))
    expect tab.stored(:local, "game") == json.encode(save)
  }

  tab.press("tab")
  expect tab.is_focused("New deal")
}

test "a summary that comes up in the middle of a drag calls it off" {
  save = careless_ending(:playing, needs_a_lay: true)
  game = game_of(save)
  :lay(card, tile) = game.legal_moves().reversed()[0] else panic("There's only a draw.")
  tab = open_saved(without_last_move(save))
  play(tab, save.moves[save.moves.size - 1..])
  point(tab, corner_of(tab, game, card))
  tab.pointer_down()
  point(tab, layout_of(tab).tile(tile).center())
  expect notice(tab).starts_with("Holding")
  wait(2s)
  tab.pointer_up()
  expect tab.stored(:local, "game") == json.encode(save)
}

test "points from before the first hint stay in the best score, as the summary and the rules say" {
  moves = advised_moves(1)
  tab = open_game_after(moves[..23])
  play(tab, [moves[23]])
  expect tally(tab)[0] == "290"
  tab.store(:local, "game", json.encode(Save { moves: moves[..moves.size - 1], hints: 1 }))
  play(tab, moves[moves.size - 1..])
  wait_for_summary()
  expect tab.is_visible("You're out!") and tally(tab)[3] == "290"

  rule = "Points that you score after taking a hint don't count toward your best."
  expect tab.has_text(role(:dialog), rule)
  tab.click("Close")
  tab.click("How to play")
  expect tab.has_text(role(:dialog), rule)
}
