import json
import test_tabs { BrowserTab, role }
import ./game { Move }
import ./geometry { Point }
import ./helpers/notation { written }
import ./helpers/playing {
  click, corner, drag, in_hand, layout_of, middle, notice, open_game, open_game_after, open_saved,
  point, scene, tally,
}
import ./saves { Save }

with test_tabs

// On a first visit, this is the example in README.md.
test "a run is built by clicks and drags, and rescued at its sixth card" {
  is_first_visit = each(false, true)
  (tab, door) = if is_first_visit { (open_saved(none), 3) } else { (open_game(), 8) }
  click(tab, in_hand(tab, 3))
  expect notice(tab) == "Holding the 7 of clubs."
  click(tab, middle(tab, "D3"))
  expect notice(tab) == "C1 floods in 2 moves."
  drag(tab, middle(tab, "C1"), middle(tab, "D3"))
  expect notice(tab) == "C1 floods in 1 move."
  drag(tab, middle(tab, "C3"), middle(tab, "D3"))
  expect notice(tab) == "C1 is under water. 2 cards went damp. C2 floods in 3 moves."
  drag(tab, corner(tab, "A1", 2, 3), middle(tab, "E2"))
  expect notice(tab) == "Last chance for 2 soaked cards!"
  expect tally(tab) == ["0", "0 of {door}", "0", "0"]

  // The two soaked cards finish 8d 7c 6h 5c.
  drag(tab, corner(tab, "C1", 0, 2), middle(tab, "D3"))
  expect notice(tab) == "Run rescued, for 80 points. C2 floods in 1 move."
  expect tally(tab) == ["80", "1 of {door}", "0", "80"]
}

test "a buried card is lifted with those on it, and a second click puts them back" {
  tab = open_game()
  click(tab, corner(tab, "B1", 1, 3))
  expect notice(tab) == "Holding the 2 of diamonds and 1 more."
  click(tab, corner(tab, "B1", 0, 3))
  expect notice(tab) == "Holding the 9 of spades and 2 more."
  click(tab, corner(tab, "B1", 0, 3))
  expect notice(tab) == "Put back. That wasn't a move."
}

test "mistakes are explained, and let no water in" {
  tab = open_game()
  drag(tab, in_hand(tab, 3), middle(tab, "C2"))
  expect notice(tab) == "That doesn't fit. Go down by one, in the other color."
  drag(tab, in_hand(tab, 3), middle(tab, "D1"))
  expect notice(tab) == "Cards can't be laid on open water."
  drag(tab, corner(tab, "A1", 1, 3), middle(tab, "C3"))
  expect notice(tab) == "Only a run can go on another pile. A mixed pile needs a bare tile."
  click(tab, layout_of(tab).deck().center())
  expect notice(tab) == "Your hand is full. Lay a card before you draw."
  drag(tab, in_hand(tab, 3), layout_of(tab).wall.center())
  expect notice(tab) == "Put back. That wasn't a move."
  drag(tab, in_hand(tab, 3), middle(tab, "D3"))
  expect notice(tab) == "C1 floods in 2 moves."
}

test "sliding off the deck calls off the draw, and a double click draws once" {
  tab = open_game()
  deck = layout_of(tab).deck().center()
  drag(tab, in_hand(tab, 3), middle(tab, "D3"))
  drag(tab, deck, middle(tab, "A4"))
  expect notice(tab) == "C1 floods in 2 moves."
  click(tab, deck)
  expect notice(tab) == "C1 floods in 1 move."
  click(tab, deck)
  expect notice(tab) == "Your hand is full. Lay a card before you draw."
}

test "a drag that's interrupted makes no move" {
  tab = open_game()
  (from, to) = (in_hand(tab, 3), middle(tab, "D3"))
  tab.finger_down(scene, from.x, from.y)
  tab.finger_move(scene, to.x, to.y)
  expect notice(tab) == "Holding the 7 of clubs."
  tab.cancel_touch()
  expect notice(tab) == "Put back. That wasn't a move."
}

test "a second finger doesn't take over a drag" {
  tab = open_game()
  (from, to, stray) = (in_hand(tab, 3), middle(tab, "D3"), middle(tab, "A4"))
  tab.finger_down(scene, from.x, from.y)
  tab.finger_move(scene, to.x, to.y)
  tab.finger_down(scene, stray.x, stray.y, finger: 2)
  tab.finger_up(finger: 2)
  expect notice(tab) == "Holding the 7 of clubs."
  tab.finger_up()
  click(tab, corner(tab, "D3", 3, 4))
  expect notice(tab) == "Holding the 7 of clubs."
}

test "the right button lifts nothing" {
  tab = open_game()
  point(tab, in_hand(tab, 3))
  tab.right_click(scene)
  expect notice(tab).starts_with("Build runs of six")
}

test "letting go of a card to read the rules doesn't lay it behind them" {
  tab = open_game()
  point(tab, in_hand(tab, 3))
  tab.pointer_down()
  point(tab, middle(tab, "D3"))
  tab.press("?")
  tab.pointer_up()
  tab.click("Back to the cards")
  expect notice(tab) == "Put back. That wasn't a move." and tab.is_visible("Hand 4: 7 of clubs")
}

// After these, the next move pulps the pile on C1.
const until_soaked: List<Move> = written("Js>A4 Js>A3 Js>A4 Js>A3")

test "a card that's pulped while it's pressed isn't lifted" {
  tab = open_game_after(until_soaked)
  point(tab, middle(tab, "C1"))
  tab.pointer_down()
  tab.press("d")
  tab.pointer_up()
  expect notice(tab) == "3 cards turned to pulp. C2 floods in 1 move."
}

// A test can't aim at the canvas behind a dialog, so this measures the same point from the dialog.
fn point_past_any_dialog(tab: BrowserTab, at: Point) {
  if not tab.is_visible(role(:dialog)) { return point(tab, at) }
  (canvas, dialog) = (tab.bounding_box(scene), tab.bounding_box(role(:dialog)))
  tab.point_at(role(:dialog), canvas.x + at.x - dialog.x, canvas.y + at.y - dialog.y)
}

test "once a move or a dialog has come between, finishing a press does nothing" {
  set_time_limit(120s)
  keys = each("d", "1 down down down enter", "n", "?")
  tab = open_game()
  deck = layout_of(tab).deck().center()
  (soaked, bare) = (middle(tab, "C1"), middle(tab, "B4"))

  // Where it goes down, where it is at the keys, and where it comes up.
  (start, halfway, end) = [
    (soaked, soaked, soaked),
    (soaked, soaked, bare),
    (soaked, bare, bare),
    (deck, deck, deck),
  ][each(0..4)]

  tab.store(:local, "game", json.encode(Save { moves: until_soaked }))
  point(tab, start)
  tab.pointer_down()
  point(tab, halfway)
  for key in keys.words() { tab.press(key) }

  before = (tab.stored(:local, "game"), notice(tab))
  point_past_any_dialog(tab, end)
  tab.pointer_up()
  expect (tab.stored(:local, "game"), notice(tab)) == before
}
