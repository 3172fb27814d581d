import test_tabs { BrowserTab, wait }
import ./playing { click, drag, in_hand, middle, notice, open_game, point }

with test_tabs

fn deal_shown(tab: BrowserTab, number: Int) -> Bool {
  tab.click("New game")
  is_shown = tab.is_visible("You're on deal {number}. Starting another leaves it behind.")
  tab.click("Cancel")
  is_shown
}

test "a game outlasts a reload, and can be started over" {
  tab = open_game()
  drag(tab, in_hand(tab, 3), middle(tab, "D3"))
  tab.reload()
  expect notice(tab) == "Here's the game as you left it. C1 floods in 2 moves."
  tab.click("New game")
  tab.click("This deal again")
  tab.reload()
  click(tab, in_hand(tab, 3))
  expect notice(tab) == "Holding the 7 of clubs."
}

test "a deal is picked by date or by number, and a bad number is refused" {
  tab = open_game()
  tab.click("New game")
  tab.click("Today's deal")
  expect deal_shown(tab, 20270301)
  tab.click("New game")
  for bad in ["0", "100000000", "wet"] {
    tab.type("Deal number", bad)
    expect tab.is_disabled("Deal")
  }

  tab.type("Deal number", "42")
  tab.click("Deal")
  expect deal_shown(tab, 42)
}

test "a move in another tab shows here, and calls off a drag that it interrupts" {
  tab = open_game()
  point(tab, in_hand(tab, 0))
  tab.pointer_down()
  point(tab, middle(tab, "A3"))
  tab.store(:local, "game", json.encode(Save { moves: [:lay(10, 15)] }))
  wait(100ms)
  tab.pointer_up()
  expect notice(tab) == "Here's the game as you left it. C1 floods in 2 moves."
}

test "a save that breaks the rules starts its deal over" {
  tab = open_game()
  tab.store(:local, "game", json.encode(Save { deal: 7, moves: [:draw] }))
  tab.reload()
  expect notice(tab).starts_with("Build runs of six") and deal_shown(tab, 7)
}

test "the game goes on when nothing can be saved" {
  tab = open_game()
  tab.set_storage_full(true)
  drag(tab, in_hand(tab, 0), middle(tab, "A3"))
  drag(tab, in_hand(tab, 0), middle(tab, "B3"))
  expect notice(tab) == "C1 floods in 1 move."
}
