import test_tabs { BrowserTab, css }
import ./helpers/playing { click, in_hand, middle, notice, open_game, open_saved, point }

with test_tabs

fn focused(tab: BrowserTab) -> Text { tab.name_of(css(".spot:focus")) }

fn press_all(tab: BrowserTab, keys: Str) {
  for key in keys.words() { tab.press(key) }
}

test "a card is laid and another drawn with the keys alone" {
  tab = open_game()
  press_all(tab, "4 right right right down down")
  expect focused(tab) == "D3, height 5: 8 of diamonds, on 10 of hearts, on king of spades"
  tab.press("enter")
  expect focused(tab).starts_with("D3, height 5: 7 of clubs, on 8 of diamonds")
  expect tab.is_visible("Hand 4: empty") and tab.is_visible("Deck: 12 cards")
  tab.press("d")
  expect tab.is_visible("Deck: 11 cards")
  press_all(tab, "up up")
  expect focused(tab) == "D1, under water: bare"
  tab.press("left")
  expect focused(tab).starts_with("C1, height 2, floods in 1 move: 6 of hearts")
}

test "each Enter on a pile lifts one more card, and then puts them back" {
  tab = open_game()
  press_all(tab, "left enter")
  expect notice(tab) == "Holding the 9 of hearts."
  press_all(tab, "enter enter")
  expect notice(tab) == "Holding the 3 of clubs and 2 more."
  tab.press("enter")
  expect notice(tab) == "Put back. That wasn't a move."
}

test "a draw that's refused puts back the card that was held" {
  tab = open_saved(none)
  tab.press("4")
  expect notice(tab) == "Holding the 7 of clubs."
  tab.press("d")
  expect notice(tab) == "Your hand is full. Lay a card before you draw."
  click(tab, middle(tab, "D3"))
  expect notice(tab) == "Holding the 8 of diamonds." and tab.stored(:local, "game") is none
}

test "Escape calls off a drag" {
  tab = open_game()
  point(tab, in_hand(tab, 3))
  tab.pointer_down()
  point(tab, middle(tab, "D3"))
  tab.press("escape")
  tab.pointer_up()
  expect tab.is_visible("Hand 4: 7 of clubs")
}

test "a key that's pressed in the middle of a drag doesn't swap the card that's dropped" {
  tab = open_game()
  point(tab, in_hand(tab, 3))
  tab.pointer_down()
  point(tab, middle(tab, "A4"))
  tab.press("1")
  tab.pointer_up()
  expect tab.is_visible("A4, height 9: bare") and notice(tab) == "Holding the jack of spades."
}

test "typing a deal's number doesn't lift a card" {
  tab = open_game()
  tab.press("n")
  tab.type("Deal number", "12")
  tab.press("escape")
  expect notice(tab).starts_with("Build runs of six")
}
