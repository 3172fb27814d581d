import random
import test_tabs { BrowserTab, wait }
import ./helpers/games { advised_from, at_door_of, first_cellar, game_of, go_on, through_cellar }
import ./helpers/notation { written }
import ./helpers/playing { click, drag, in_hand, make, middle, notice, open_game, open_game_after, open_saved, point, saved_in, shows, tally }
import ./playthrough { Playthrough }

with test_tabs

fn deal_shown(tab: BrowserTab, number: Int, noun: Str = "deal") -> Bool {
  tab.click("New game")
  is_shown = tab.is_visible("You're on {noun} {number}. Starting another leaves it behind.")
  tab.click("Cancel")
  is_shown
}

test "a game outlasts a reload, and can be started over" {
  tab = open_game()
  drag(tab, in_hand(tab, 3), middle(tab, "D3"))
  tab.reload()
  expect notice(tab) == "Here's the game as you left it. C1 floods in 2 moves."
  tab.click("New game")
  tab.click("This deal again")
  tab.reload()
  click(tab, in_hand(tab, 3))
  expect notice(tab) == "Holding the 7 of clubs."
}

test "a deal is picked by date or by number, and a bad number is refused" {
  tab = open_game()
  tab.click("New game")
  tab.click("Today's deal")
  expect deal_shown(tab, 20270301)
  tab.click("New game")
  for bad in ["0", "100000000", "wet"] {
    tab.type("Deal number", bad)
    expect tab.is_disabled("Deal")
  }

  tab.type("Deal number", "42")
  tab.click("Deal")
  expect deal_shown(tab, 42)
}

test "a first visit opens the cellar of house 1" {
  tab = open_saved(none)
  expect shows(tab, Game.deal(1, kind: :house)) and tally(tab) == ["0", "0 of 3", "0", "0"]
  expect notice(tab).ends_with("Rescue three to open the door.")
  expect deal_shown(tab, 1, noun: "house")
}

test "New game offers either kind, at random, for today or by number, each with its own best" {
  set_time_limit(120s)
  tab = open_game()
  tab.store(:local, "best", "830")
  tab.store(:local, "house_best", "2000")
  for (kind, label, best) in [(Kind.house, "House", "2000"), (Kind.single, "Single room", "830")] {
    tab.click("New game")
    tab.click(label)
    tab.click("Random {kind.noun}")
    expect saved_in(tab).kind == kind and saved_in(tab).deal != 1 and tally(tab)[3] == best
    tab.click("New game")
    tab.click("Today's {kind.noun}")
    expect saved_in(tab) == Save { kind, deal: 20270301 }
    tab.click("New game")
    tab.type("{kind.heading} number", "42")
    tab.click("Deal")
    expect shows(tab, Game.deal(42, kind: kind)) and deal_shown(tab, 42, noun: kind.noun)
  }
}

test "a move in another tab shows here, and calls off a drag that it interrupts" {
  tab = open_game()
  point(tab, in_hand(tab, 0))
  tab.pointer_down()
  point(tab, middle(tab, "A3"))
  tab.store(:local, "game", json.encode(Save { moves: written("Js>A4") }))
  wait(100ms)
  tab.pointer_up()
  expect notice(tab) == "Here's the game as you left it. C1 floods in 2 moves."
}

test "a save that breaks the rules starts its deal over" {
  tab = open_game()
  tab.store(:local, "game", json.encode(Save { deal: 7, moves: [:draw] }))
  tab.reload()
  expect notice(tab).starts_with("Build runs of six") and deal_shown(tab, 7)
}

test "the game goes on when nothing can be saved" {
  tab = open_game()
  tab.set_storage_full(true)
  drag(tab, in_hand(tab, 0), middle(tab, "A3"))
  drag(tab, in_hand(tab, 0), middle(tab, "B3"))
  expect notice(tab) == "C1 floods in 1 move."
}

test "a save that's damaged gives house 1, and one that goes wrong partway its own deal" {
  // A4 is saved as tile 15, and there's no tile 20.
  off_the_floor = json.encode(Save { moves: written("Js>A4") }).replace("15", "20")
  (text, kind) = [
    (`{"deal":7,"moves":[{"lay":[`, Kind.house),
    (`{"deal":0,"moves":[],"hints":0}`, Kind.house),
    (`{"deal":7,"moves":[],"hints":0,"kind":"castle"}`, Kind.house),
    (off_the_floor, Kind.house),
    (json.encode(Save { moves: written("Js>A4 4s>D1 draw"), hints: 1 }), Kind.single),
  ][each(0..5)]
  tab = open_game()
  tab.store(:local, "game", text)
  tab.reload()
  expect shows(tab, Game.deal(1, kind: kind))
  drag(tab, in_hand(tab, 0), middle(tab, "B3"))
  expect tab.stored(:local, "game") == json.encode(Save { kind, moves: written("Js>B3") })
}

test "two tabs take turns at one game, and only its legal moves change it" {
  set_time_limit(120s)
  tabs = [open_game(), open_game()]
  var save = Save { deal: 99_999_999 }, game = Game.deal(99_999_999), rng = random.new(1)
  tabs[0].click("New game")
  tabs[0].type("Deal number", "99999999")
  tabs[0].click("Deal")
  var refusals = 0
  for turn in 0..30 {
    wait(200ms)
    expect tabs.all(tab => shows(tab, game))
    expect tabs[0].stored(:local, "game") == json.encode(save)

    tab = tabs[rng.below(2)]
    legal = rng.choice(game.legal_moves()) else break
    if turn % 10 == 9 { tab.reload() }

    // Every third try aims at any tile, and most of those are refused.
    move = if turn % 3 == 0 and legal is :lay(card, _) {
      Move.lay(card, rng.below(20))
    } else {
      legal
    }

    make(tab, game, move)
    game.play(move) catch _ {
      refusals += 1
      continue
    }

    save.moves.push(move)
  }

  expect refusals >= 3 and save.moves.size >= 20
}

test "a tab that slept through another's moves doesn't bring their pulp back" {
  later = Save { moves: written("Js>A4 Js>A3 Js>A4 Js>A3 draw") }
  tab = open_game()
  tab.store(:local, "game", json.encode(later), is_heard: false)
  drag(tab, in_hand(tab, 3), middle(tab, "D3"))
  expect tab.stored(:local, "game") == json.encode(later)
  expect tally(tab)[2] == "3" and notice(tab).starts_with("Here's the game as you left it.")
}

test "whatever a tab has missed, playing in it only ever adds to the saved game" {
  set_time_limit(120s)
  tab = open_game_after([])
  var rng = random.new(each(1, 2)), moves_added = 0
  for _ in 0..16 {
    seen = game_of(saved_in(tab))

    // Another tab acts at the same moment, on two turns in three.
    var newest = saved_in(tab)
    match rng.below(3) {
      0 => newest.moves.push(rng.choice(seen.legal_moves()) else break)
      1 => newest.hints += 2
      else => {}
    }

    tab.store(:local, "game", json.encode(newest), is_heard: false)
    match rng.below(4) {
      0 => tab.press("h")
      1 => tab.press("d")
      else => make(tab, seen, rng.choice(seen.legal_moves()) else break)
    }

    save = saved_in(tab)
    expect save.hints >= newest.hints and save.moves.size >= newest.moves.size
    expect save.moves[..newest.moves.size] == newest.moves
    moves_added += save.moves.size - newest.moves.size
  }

  expect moves_added > 0
}

test "a tab that's shown again takes up the moves that it missed" {
  tab = open_game()
  tab.hide()
  tab.store(:local, "game", json.encode(Save { moves: written("Js>A4") }), is_heard: false)
  tab.show()
  expect notice(tab) == "Here's the game as you left it. C1 floods in 2 moves."
}

test "moves that couldn't be saved aren't given up for the older save" {
  tab = open_game_after(written("Js>A4"))
  tab.set_storage_full(true)
  drag(tab, in_hand(tab, 0), middle(tab, "A3"))
  tab.hide()
  tab.show()
  drag(tab, in_hand(tab, 0), middle(tab, "B3"))
  expect notice(tab).starts_with("C1 is under water.")
  tab.set_storage_full(false)
  tab.press("d")
  expect saved_in(tab).moves.size == 4
}

fn read_back(save: Save) -> Playthrough {
  Playthrough.of(json.try_decode<Save>(json.encode(save)) else panic("It can't be read."))
}

test "a house comes back from its save at every point, between rooms too" {
  var played = Playthrough(:house, 2)
  for room in 1..=3 {
    expect read_back(played.save) == played and not played.go_on()
    for move in advised_from(played.game) {
      played.play(move)
      expect read_back(played.save) == played
    }

    expect played.go_on() == (room < 3)
  }
}

test "a save that goes on through a shut door, or has a bad move in any room, starts over" {
  cellar = through_cellar()
  good = Save { kind: :house, earlier: [cellar], hints: 1 }
  expect read_back(good).game == go_on(first_cellar())
  for bad in [
    Save { ..good, earlier: [cellar[..15]] },
    Save { ..good, earlier: [cellar + [Move.draw]] },
    Save { ..good, earlier: [cellar, []] },
    Save { ..good, moves: [:draw] },
    Save { ..good, kind: :single },
  ] {
    expect read_back(bad) == Playthrough(bad.kind, 1)
  }
}

test "a save from before there were houses comes back as a single room" {
  tab = open_game()
  tab.store(:local, "game", `{"deal":1,"moves":` + json.encode(through_cellar()) + `,"hints":0}`)
  tab.store(:local, "best", "830")
  tab.reload()
  expect tally(tab) == ["205", "3 of 8", "1", "830"]
  expect not notice(tab).contains("The door is open")
}

fn house_after(moves: Str) -> Playthrough {
  var played = Playthrough(:house, 1)
  for move in written(moves) { played.play(move) }
  played
}

test "one lay is taken back, and no other until another is made, even after a hint or a reload" {
  var played = house_after("8s>A1 7c>D3")
  played.take_back()
  expect played.game == house_after("8s>A1").game and played.save.move_count() == 1
  played.count_hint()
  expect played.play(written("7c>A1")[0]) fails _
  expect read_back(played.save) == played
  expect played.take_back() fails :taken_back
  played.play(written("4s>E3")[0])
  played.take_back()
  expect played.game == house_after("8s>A1").game and played.save.hints == 1
}

test "each move that can't be taken back has its own reason" {
  expect house_after("").obstacle() == :no_move
  expect house_after("8s>A1 draw").obstacle() == :drew
  var played = Playthrough.of(at_door_of(:cellar))
  expect played.obstacle() == :rescued
  expect played.go_on() and played.obstacle() == :went_on
}

test "a lay stands if a card went damp, soaked or to pulp, however far away it was laid" {
  for moves in ["", "Js>A4", "Js>A4 Js>A3"] {
    var played = house_after("Js>A3 Js>A4 Js>A3 {moves}")
    before = copy played
    expect played.take_back() fails :wetted
    expect played == before
  }
}

test "a lay that only flooded a bare tile is taken back, and the water leaves that tile" {
  var played = house_after("3d>A4 8s>A1 7c>D3")
  expect played.game.floor.puddle == [3, 2]
  played.take_back()
  expect played.game == house_after("3d>A4 8s>A1").game and played.game.floor.puddle == [3]
}

test "a save from before there was Take back can have its last lay taken back" {
  moves = json.encode(written("8s>A1"))
  text = `{"deal":1,"moves":` + moves + `,"hints":2,"kind":"house","earlier":[]}`
  var played = Playthrough.of(json.try_decode<Save>(text) else panic("It can't be read."))
  played.take_back()
  expect played.game == Game.deal(1, kind: :house) and played.save.hints == 2
}
