import random
import test_tabs { BrowserTab, wait }
import ./narration { describe }
import ./playing {
  click, drag, in_hand, make, middle, notice, open_game, open_game_after, point, tally,
}
import ./spots { all_spots }

with test_tabs

fn deal_shown(tab: BrowserTab, number: Int) -> Bool {
  tab.click("New game")
  is_shown = tab.is_visible("You're on deal {number}. Starting another leaves it behind.")
  tab.click("Cancel")
  is_shown
}

test "a game outlasts a reload, and can be started over" {
  tab = open_game()
  drag(tab, in_hand(tab, 3), middle(tab, "D3"))
  tab.reload()
  expect notice(tab) == "Here's the game as you left it. C1 floods in 2 moves."
  tab.click("New game")
  tab.click("This deal again")
  tab.reload()
  click(tab, in_hand(tab, 3))
  expect notice(tab) == "Holding the 7 of clubs."
}

test "a deal is picked by date or by number, and a bad number is refused" {
  tab = open_game()
  tab.click("New game")
  tab.click("Today's deal")
  expect deal_shown(tab, 20270301)
  tab.click("New game")
  for bad in ["0", "100000000", "wet"] {
    tab.type("Deal number", bad)
    expect tab.is_disabled("Deal")
  }

  tab.type("Deal number", "42")
  tab.click("Deal")
  expect deal_shown(tab, 42)
}

test "a move in another tab shows here, and calls off a drag that it interrupts" {
  tab = open_game()
  point(tab, in_hand(tab, 0))
  tab.pointer_down()
  point(tab, middle(tab, "A3"))
  tab.store(:local, "game", json.encode(Save { moves: [:lay(10, 15)] }))
  wait(100ms)
  tab.pointer_up()
  expect notice(tab) == "Here's the game as you left it. C1 floods in 2 moves."
}

test "a save that breaks the rules starts its deal over" {
  tab = open_game()
  tab.store(:local, "game", json.encode(Save { deal: 7, moves: [:draw] }))
  tab.reload()
  expect notice(tab).starts_with("Build runs of six") and deal_shown(tab, 7)
}

test "the game goes on when nothing can be saved" {
  tab = open_game()
  tab.set_storage_full(true)
  drag(tab, in_hand(tab, 0), middle(tab, "A3"))
  drag(tab, in_hand(tab, 0), middle(tab, "B3"))
  expect notice(tab) == "C1 floods in 1 move."
}

// Whether every pile, the hand, the deck and the tally are this game's.
fn shows(tab: BrowserTab, game: Game) -> Bool {
  figures = ["{score(game)}", "{game.runs_rescued()} of 8", "{game.cards_lost()}"]
  screen = tab.screen()
  tally(tab)[..3] == figures and all_spots.all(spot => screen.contains(describe(game, spot)))
}

test "a save that's damaged, or goes wrong partway, gives a fresh deal that can be played" {
  text = each(
    `{"deal":7,"moves":[{"lay":[`,
    `{"deal":0,"moves":[],"hints":0}`,
    json.encode(Save { moves: [:lay(10, 15)] }).replace("15", "20"),
    json.encode(Save { moves: [:lay(10, 15), :lay(3, 3), :draw], hints: 1 }),
  )
  tab = open_game()
  tab.store(:local, "game", text)
  tab.reload()
  expect shows(tab, Game.deal(1))
  drag(tab, in_hand(tab, 0), middle(tab, "B3"))
  expect tab.stored(:local, "game") == json.encode(Save { moves: [:lay(10, 11)] })
}

test "two tabs take turns at one game, and only its legal moves change it" {
  set_time_limit(120s)
  tabs = [open_game(), open_game()]
  var save = Save { deal: 99_999_999 }, game = Game.deal(99_999_999), rng = random.new(1)
  tabs[0].click("New game")
  tabs[0].type("Deal number", "99999999")
  tabs[0].click("Deal")
  var refusals = 0
  for turn in 0..30 {
    wait(200ms)
    expect tabs.all(tab => shows(tab, game))
    expect tabs[0].stored(:local, "game") == json.encode(save)

    tab = tabs[rng.below(2)]
    legal = rng.choice(game.legal_moves()) else break
    if turn % 10 == 9 { tab.reload() }

    // Every third try aims at any tile, and most of those are refused.
    move = if turn % 3 == 0 and legal is :lay(card, _) {
      Move.lay(card, rng.below(20))
    } else {
      legal
    }

    make(tab, game, move)
    game.play(move) catch _ {
      refusals += 1
      continue
    }

    save.moves.push(move)
  }

  expect refusals >= 3 and save.moves.size >= 20
}

test "a tab that slept through another's moves doesn't bring their pulp back" {
  later = Save { moves: [:lay(10, 15), :lay(10, 10), :lay(10, 15), :lay(10, 10), :draw] }
  tab = open_game()
  tab.store(:local, "game", json.encode(later), is_heard: false)
  drag(tab, in_hand(tab, 3), middle(tab, "D3"))
  expect tab.stored(:local, "game") == json.encode(later)
  expect tally(tab)[2] == "3" and notice(tab).starts_with("Here's the game as you left it.")
}

fn saved_in(tab: BrowserTab) -> Save {
  json.try_decode<Save>(tab.stored(:local, "game") else "") else panic("There's no save.")
}

test "whatever a tab has missed, playing in it only ever adds to the saved game" {
  set_time_limit(120s)
  tab = open_game_after([])
  var rng = random.new(each(1, 2)), moves_added = 0
  for _ in 0..16 {
    seen = saved_in(tab).replay() else panic("The save breaks the rules.")

    // Another tab acts at the same moment, on two turns in three.
    var newest = saved_in(tab)
    match rng.below(3) {
      0 => newest.moves.push(rng.choice(seen.legal_moves()) else break)
      1 => newest.hints += 2
      else => {}
    }

    tab.store(:local, "game", json.encode(newest), is_heard: false)
    match rng.below(4) {
      0 => tab.press("h")
      1 => tab.press("d")
      else => make(tab, seen, rng.choice(seen.legal_moves()) else break)
    }

    save = saved_in(tab)
    expect save.hints >= newest.hints and save.moves.size >= newest.moves.size
    expect save.moves[..newest.moves.size] == newest.moves
    moves_added += save.moves.size - newest.moves.size
  }

  expect moves_added > 0
}

test "a tab that's shown again takes up the moves that it missed" {
  tab = open_game()
  tab.hide()
  tab.store(:local, "game", json.encode(Save { moves: [:lay(10, 15)] }), is_heard: false)
  tab.show()
  expect notice(tab) == "Here's the game as you left it. C1 floods in 2 moves."
}

test "moves that couldn't be saved aren't given up for the older save" {
  tab = open_game_after([:lay(10, 15)])
  tab.set_storage_full(true)
  drag(tab, in_hand(tab, 0), middle(tab, "A3"))
  tab.hide()
  tab.show()
  drag(tab, in_hand(tab, 0), middle(tab, "B3"))
  expect notice(tab).starts_with("C1 is under water.")
  tab.set_storage_full(false)
  tab.press("d")
  expect saved_in(tab).moves.size == 4
}
