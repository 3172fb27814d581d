import json
import test_tabs { css, role, wait }
import ./helpers/games { advised_moves, careless_game, game_of, without_last_move }
import ./helpers/playing {
  corner_of, finish, layout_of, make, notice, open_game_after, open_saved, play, point, shows,
  tally, wait_for_summary,
}
import ./outcome { Outcome, cards_left, outcome }
import ./saves { Save }

with test_tabs

// A careless game of the first deal, up to where there's nothing more to score.
fn careless_ending(end: Outcome, needs_a_lay: Bool = false) -> Save {
  careless_game(
    Save {},
    it => outcome(it.game) == end
      and (not needs_a_lay or it.game.legal_moves().any(move => move != :draw)),
    steer: (game, move) => if cards_left(game) >= 6 { move } else { none },
  )
}

test "the eighth run opens the door, and the result adds up" {
  moves = advised_moves(1)
  game = game_of(Save { moves })
  looks = game.tableau.line.map(card => game.wetness[card])
  for_runs = 8 * 40 + 10 * looks.count(it => it == :dry) + 5 * looks.count(it => it == :damp)
  dry_tiles = 19 - moves.size / 3
  total = for_runs + 25 * dry_tiles

  tab = finish(Save { moves })
  expect notice(tab).ends_with("The door is open!") and tab.is_visible("You're out!")
  expect tab.texts(css(".receipt div")) == [
    "8 of 8 runs rescued {for_runs}",
    "{dry_tiles} tiles still dry {25 * dry_tiles}",
    "Score {total}",
  ]
  expect tab.has_text(role(:dialog), "It's your best score so far.")
  tab.click("Copy result")
  expect tab.copied() == "Patience on a Wet Floor, deal 1: 8 of 8 runs, {total} points."
  tab.click("New deal")
  expect tally(tab) == ["0", "0 of 8", "0", "{total}"] and not tab.is_visible(role(:dialog))
}

test "a game with hints sets no best score" {
  tab = finish(Save { moves: advised_moves(1), hints: 2 })
  expect tab.has_text(role(:dialog), "You took 2 hints") and tally(tab)[3] == "0"
  tab.click("Copy result")
  expect tab.copied()
    == "Patience on a Wet Floor, deal 1: 8 of 8 runs, {tally(tab)[0]} points, 2 hints."
}

test "a lower score leaves the best alone, and isn't called the best" {
  moves = advised_moves(1)
  tab = open_game_after(moves[..moves.size - 1])
  tab.store(:local, "best", "5000")
  play(tab, moves[moves.size - 1..])
  wait(2s)
  expect tab.is_visible("You're out!") and not tab.has_text(role(:dialog), "your best score")
  expect tally(tab)[3] == "5000" and tab.stored(:local, "best") == "5000"
}

test "the player is told that they're stuck after the last legal move, and can try again" {
  save = careless_ending(:stuck)
  tab = finish(save)
  expect tab.is_visible("Stuck")
    and notice(tab).ends_with("You're stuck, with no move or draw left.")
  expect tab.is_visible("There's no move left to make, and no card that you can draw.")
  expect tally(tab)[2] == "{game_of(save).wetness.count(it => it == :pulp)}"
  tab.click("Close")
  tab.click("Hint")
  expect notice(tab) == "There's no move left to suggest."
  tab.reload()
  wait_for_summary()
  expect notice(tab) == "Here's the game as you left it. You're stuck, with no move or draw left."
  tab.click("Try again")
  expect notice(tab).starts_with("Build runs of six") and not tab.is_visible(role(:dialog))
}

test "a player who's short of cards isn't called stuck, and may play on" {
  save = careless_ending(:playing)
  tab = finish(save)
  expect tab.is_visible("Out of cards") and not notice(tab).contains("stuck")
  tab.click("Close")
  game = game_of(save)
  next = game.legal_moves()[0]
  make(tab, game, next)
  expect tab.stored(:local, "game") == json.encode(Save { moves: save.moves + [next] })
}

test "when another tab takes up a game that isn't stuck, this one stops saying so at once" {
  save = careless_ending(:stuck)
  tab = finish(save)
  expect tab.screen().contains("Stuck") and tab.screen().contains("stuck")
  tab.store(:local, "game", json.encode(without_last_move(save)))
  wait(100ms)
  always(() => not tab.screen().lower_ascii().contains("stuck"), () => wait(3s))
}

test "an Enter that was meant for a card doesn't deal the game away as its summary comes up" {
  save = careless_ending(:playing)
  tab = finish(save)
  tab.press("enter")
  expect tab.stored(:local, "game") == json.encode(save)
  expect tab.is_visible("Out of cards")
}

test "however a game ends, no key that plays it leaves the summary, but Tab reaches its buttons" {
  set_time_limit(120s)
  end = each(Outcome.escaped, Outcome.stuck, Outcome.playing)
  save = if end == :escaped { Save { moves: advised_moves(1) } } else { careless_ending(end) }
  tab = finish(save)
  for key in "space enter left right up down 1 2 3 4 d h enter space".words() {
    tab.press(key)
    expect tab.is_visible(role(:dialog, "Result"))
    expect tab.stored(:local, "game") == json.encode(save)
  }

  tab.press("tab")
  expect tab.is_focused("New deal")
}

test "a summary that comes up in the middle of a drag calls it off" {
  save = careless_ending(:playing, needs_a_lay: true)
  game = game_of(save)
  :lay(card, tile) = game.legal_moves().reversed()[0] else panic("There's only a draw.")
  tab = open_saved(without_last_move(save))
  play(tab, save.moves[save.moves.size - 1..])
  point(tab, corner_of(tab, game, card))
  tab.pointer_down()
  point(tab, layout_of(tab).tile(tile).center())
  expect notice(tab).starts_with("Holding")
  wait(2s)
  tab.pointer_up()
  expect tab.stored(:local, "game") == json.encode(save)
}

test "points from before the first hint stay in the best score, as the summary and the rules say" {
  moves = advised_moves(1)
  tab = open_game_after(moves[..23])
  play(tab, [moves[23]])
  expect tally(tab)[0] == "290"
  tab.store(:local, "game", json.encode(Save { moves: moves[..moves.size - 1], hints: 1 }))
  play(tab, moves[moves.size - 1..])
  wait_for_summary()
  expect tab.is_visible("You're out!") and tally(tab)[3] == "290"

  rule = "Points that you score after taking a hint don't count toward your best."
  expect tab.has_text(role(:dialog), rule)
  tab.click("Close")
  tab.click("How to play")
  expect tab.has_text(role(:dialog), rule)
}

test "a lay that left the player stuck is taken back, with the summary open or closed" {
  set_time_limit(120s)
  save = careless_game(Save {}, it => outcome(it.game) == :stuck and it.obstacle() is none)
  tab = finish(save)
  expect tab.is_visible("Stuck")
  if each(true, false) {
    tab.press("z")
  } else {
    tab.click("Close")
    tab.click("Take back")
  }

  expect shows(tab, game_of(without_last_move(save))) and notice(tab).starts_with("Taken back.")
  always(() => not tab.screen().lower_ascii().contains("stuck"), () => wait(3s))
}

test "Z leaves an open door and its summary as they are" {
  moves = advised_moves(1)
  tab = finish(Save { moves })
  tab.press("z")
  expect notice(tab) == "A lay that rescued a run can't be taken back."
  expect tab.is_visible("You're out!") and tab.stored(:local, "game") == json.encode(Save { moves })
}
