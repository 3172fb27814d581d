import random
import test_tabs { wait }
import ./helpers/games { advised_from, first_cellar, game_of, go_on, read_back, through_cellar }
import ./helpers/notation { written }
import ./helpers/playing {
  click, deal_shown, drag, in_hand, make, middle, notice, open_game, open_game_after, open_saved,
  point, saved_in, shows, tally,
}
import ./playthrough { Playthrough }

with test_tabs

test "a game outlasts a reload, and can be started over" {
  tab = open_game()
  drag(tab, in_hand(tab, 3), middle(tab, "D3"))
  tab.reload()
  expect notice(tab) == "Here's the game as you left it. C1 floods in 2 moves."
  tab.click("New game")
  tab.click("This deal again")
  tab.reload()
  click(tab, in_hand(tab, 3))
  expect notice(tab) == "Holding the 7 of clubs."
}

test "a first visit opens the cellar of house 1" {
  tab = open_saved(none)
  expect shows(tab, Game.deal(1, kind: :house)) and tally(tab) == ["0", "0 of 3", "0", "0"]
  expect notice(tab).ends_with("Rescue three to open the door.")
  expect deal_shown(tab, 1, noun: "house")
}

test "a move in another tab shows here, and calls off a drag that it interrupts" {
  tab = open_game()
  point(tab, in_hand(tab, 0))
  tab.pointer_down()
  point(tab, middle(tab, "A3"))
  tab.store(:local, "game", json.encode(Save { moves: written("Js>A4") }))
  wait(100ms)
  tab.pointer_up()
  expect notice(tab) == "Here's the game as you left it. C1 floods in 2 moves."
}

test "a save that breaks the rules starts its deal over" {
  tab = open_game()
  tab.store(:local, "game", json.encode(Save { deal: 7, moves: [:draw] }))
  tab.reload()
  expect notice(tab).starts_with("Build runs of six") and deal_shown(tab, 7)
}

test "the game goes on when nothing can be saved" {
  tab = open_game()
  tab.set_storage_full(true)
  drag(tab, in_hand(tab, 0), middle(tab, "A3"))
  drag(tab, in_hand(tab, 0), middle(tab, "B3"))
  expect notice(tab) == "C1 floods in 1 move."
}

test "a save that's damaged gives house 1, and one that goes wrong partway its own deal" {
  // A4 is saved as tile 15, and there's no tile 20.
  off_the_floor = json.encode(Save { moves: written("Js>A4") }).replace("15", "20")
  (text, kind) = [
    (`{"deal":7,"moves":[{"lay":[`, Kind.house),
    (`{"deal":0,"moves":[],"hints":0}`, Kind.house),
    (`{"deal":7,"moves":[],"hints":0,"kind":"castle"}`, Kind.house),
    (off_the_floor, Kind.house),
    (json.encode(Save { moves: written("Js>A4 4s>D1 draw"), hints: 1 }), Kind.single),
  ][each(0..5)]
  tab = open_game()
  tab.store(:local, "game", text)
  tab.reload()
  expect shows(tab, Game.deal(1, kind: kind))
  drag(tab, in_hand(tab, 0), middle(tab, "B3"))
  expect tab.stored(:local, "game") == json.encode(Save { kind, moves: written("Js>B3") })
}

test "two tabs take turns at one game, and only its legal moves change it" {
  set_time_limit(120s)
  tabs = [open_game(), open_game()]
  var save = Save { deal: 99_999_999 }, game = Game.deal(99_999_999), rng = random.new(1)
  tabs[0].click("New game")
  tabs[0].type("Deal number", "99999999")
  tabs[0].click("Deal")
  var refusals = 0
  for turn in 0..30 {
    wait(200ms)
    expect tabs.all(tab => shows(tab, game))
    expect tabs[0].stored(:local, "game") == json.encode(save)

    tab = tabs[rng.below(2)]
    legal = rng.choice(game.legal_moves()) else break
    if turn % 10 == 9 { tab.reload() }

    // Every third try aims at any tile, and most of those are refused.
    move = if turn % 3 == 0 and legal is :lay(card, _) {
      Move.lay(card, rng.below(20))
    } else {
      legal
    }

    make(tab, game, move)
    game.play(move) catch _ {
      refusals += 1
      continue
    }

    save.moves.push(move)
  }

  expect refusals >= 3 and save.moves.size >= 20
}

test "a tab that slept through another's moves doesn't bring their pulp back" {
  later = Save { moves: written("Js>A4 Js>A3 Js>A4 Js>A3 draw") }
  tab = open_game()
  tab.store(:local, "game", json.encode(later), is_heard: false)
  drag(tab, in_hand(tab, 3), middle(tab, "D3"))
  expect tab.stored(:local, "game") == json.encode(later)
  expect tally(tab)[2] == "3" and notice(tab).starts_with("Here's the game as you left it.")
}

test "whatever a tab has missed, playing in it only ever adds to the saved game" {
  set_time_limit(120s)
  tab = open_game_after([])
  var rng = random.new(each(1, 2)), moves_added = 0
  for _ in 0..16 {
    seen = game_of(saved_in(tab))

    // Another tab acts at the same moment, on two turns in three.
    var newest = saved_in(tab)
    match rng.below(3) {
      0 => newest.moves.push(rng.choice(seen.legal_moves()) else break)
      1 => newest.hints += 2
      else => {}
    }

    tab.store(:local, "game", json.encode(newest), is_heard: false)
    match rng.below(4) {
      0 => tab.press("h")
      1 => tab.press("d")
      else => make(tab, seen, rng.choice(seen.legal_moves()) else break)
    }

    save = saved_in(tab)
    expect save.hints >= newest.hints and save.moves.size >= newest.moves.size
    expect save.moves[..newest.moves.size] == newest.moves
    moves_added += save.moves.size - newest.moves.size
  }

  expect moves_added > 0
}

test "a tab that's shown again takes up the moves that it missed" {
  tab = open_game()
  tab.hide()
  tab.store(:local, "game", json.encode(Save { moves: written("Js>A4") }), is_heard: false)
  tab.show()
  expect notice(tab) == "Here's the game as you left it. C1 floods in 2 moves."
}

test "moves that couldn't be saved aren't given up for the older save" {
  tab = open_game_after(written("Js>A4"))
  tab.set_storage_full(true)
  drag(tab, in_hand(tab, 0), middle(tab, "A3"))
  tab.hide()
  tab.show()
  drag(tab, in_hand(tab, 0), middle(tab, "B3"))
  expect notice(tab).starts_with("C1 is under water.")
  tab.set_storage_full(false)
  tab.press("d")
  expect saved_in(tab).moves.size == 4
}

test "a house comes back from its save at every point, between rooms too" {
  var played = Playthrough(:house, 2)
  for room in 1..=3 {
    expect read_back(played.save) == played and not played.go_on()
    for move in advised_from(played.game) {
      played.play(move)
      expect read_back(played.save) == played
    }

    expect played.go_on() == (room < 3)
  }
}

test "a save that goes on through a shut door, or has a bad move in any room, starts over" {
  cellar = through_cellar()
  good = Save { kind: :house, earlier: [cellar], hints: 1 }
  expect read_back(good).game == go_on(first_cellar())
  for bad in [
    Save { ..good, earlier: [cellar[..15]] },
    Save { ..good, earlier: [cellar + [Move.draw]] },
    Save { ..good, earlier: [cellar, []] },
    Save { ..good, moves: [:draw] },
    Save { ..good, kind: :single },
  ] {
    expect read_back(bad) == Playthrough(bad.kind, 1)
  }
}

test "a save from before there were houses comes back as a single room" {
  tab = open_game()
  tab.store(:local, "game", `{"deal":1,"moves":` + json.encode(through_cellar()) + `,"hints":0}`)
  tab.store(:local, "best", "830")
  tab.reload()
  expect tally(tab) == ["205", "3 of 8", "1", "830"]
  expect not notice(tab).contains("The door is open")
}
