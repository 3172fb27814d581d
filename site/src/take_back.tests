// Takes lays back, first by the rule alone and then on the page.
import json
import test_tabs { BrowserTab, css, role, wait }
import ./helpers/games {
  advised_moves, at_door_of, careless_game, game_of, house_with, read_back, through_cellar,
  without_last_move,
}
import ./helpers/notation { written }
import ./helpers/playing {
  click, finish, in_hand, middle, notice, open_saved, play, point, saved_in, shows, tally,
  wait_for_summary,
}
import ./outcome { outcome }
import ./rooms { Kind }
import ./saves { Save }

with test_tabs

fn house_after(moves: Str) -> Playthrough {
  var played = Playthrough(:house, 1)
  for move in written(moves) { played.play(move) }
  played
}

test "one lay is taken back, and no other until another is made, even after a hint or a reload" {
  var played = house_after("8s>A1 7c>D3")
  played.take_back()
  expect played.game == house_after("8s>A1").game and played.save.move_count() == 1
  played.count_hint()
  expect played.play(written("7c>A1")[0]) fails _
  expect read_back(played.save) == played
  expect played.take_back() fails :taken_back
  played.play(written("4s>E3")[0])
  played.take_back()
  expect played.game == house_after("8s>A1").game and played.save.hints == 1
}

test "each move that can't be taken back has its own reason" {
  expect house_after("").obstacle() == :no_move
  expect house_after("8s>A1 draw").obstacle() == :drew
  var played = Playthrough.of(at_door_of(:cellar))
  expect played.obstacle() == :rescued
  expect played.go_on() and played.obstacle() == :went_on
}

test "a lay stands if a card went damp, soaked or to pulp, however far away it was laid" {
  for moves in ["", "Js>A4", "Js>A4 Js>A3"] {
    var played = house_after("Js>A3 Js>A4 Js>A3 {moves}")
    before = copy played
    expect played.take_back() fails :wetted
    expect played == before
  }
}

test "a lay that only flooded a bare tile is taken back, and the water leaves that tile" {
  var played = house_after("3d>A4 8s>A1 7c>D3")
  expect played.game.floor.puddle == [3, 2]
  played.take_back()
  expect played.game == house_after("3d>A4 8s>A1").game and played.game.floor.puddle == [3]
}

test "a save from before there was Take back can have its last lay taken back" {
  moves = json.encode(written("8s>A1"))
  text = `{"deal":1,"moves":` + moves + `,"hints":2,"kind":"house","earlier":[]}`
  var played = Playthrough.of(json.try_decode<Save>(text) else panic("It can't be read."))
  played.take_back()
  expect played.game == Game.deal(1, kind: :house) and played.save.hints == 2
}

fn is_dimmed(tab: BrowserTab) -> Bool { tab.is_disabled("Take back") }

fn label(tab: BrowserTab, spot: Str) -> Text { tab.name_of(css(".spot[aria-label^='{spot}']")) }

fn hand(tab: BrowserTab) -> List<Text> {
  List.filled_by(4, i => label(tab, "Hand {i + 1}").replace("Hand {i + 1}: ", ""))
}

test "at first there's nothing to take back" {
  tab = open_saved(none)
  expect is_dimmed(tab)
  tab.press("z")
  expect notice(tab) == "There's nothing to take back."
  expect label(tab, "C1").contains("floods in 3 moves") and tab.stored(:local, "game") is none
}

test "a card goes back to its place in the hand, and the countdown goes back up, in either kind" {
  tab = open_saved(Save { kind: each(Kind.house, Kind.single) })
  play(tab, written("8s>A1"))
  expect notice(tab) == "C1 floods in 2 moves." and not is_dimmed(tab)
  tab.click("Take back")
  expect hand(tab) == ["jack of spades", "4 of spades", "8 of spades", "7 of clubs"]
  expect label(tab, "A1") == "A1, height 5: 9 of hearts, on 4 of hearts, on 3 of clubs"
  expect notice(tab) == "Taken back. C1 floods in 3 moves." and is_dimmed(tab)

  // The keys still work, though the button that has the focus is dimmed.
  tab.press("3")
  expect notice(tab) == "Holding the 8 of spades."
}

test "only one lay goes back, even after a reload, until another is made" {
  tab = open_saved(house_with(""))
  play(tab, written("8s>A1 7c>D3"))
  tab.press("z")
  tab.press("z")
  expect notice(tab) == "You can only take back one lay. Make another first."
  expect hand(tab) == ["jack of spades", "4 of spades", "7 of clubs", "empty"]
  expect label(tab, "A1").starts_with("A1, height 5: 8 of spades")
  expect label(tab, "C1").contains("floods in 2 moves")
  tab.reload()
  expect is_dimmed(tab)
  play(tab, written("4s>E3"))
  tab.click("Take back")
  expect shows(tab, game_of(house_with("8s>A1")))
}

test "a whole pile goes back in order after a reload, and a second tab agrees" {
  tabs = [open_saved(house_with("")), open_saved(none)]
  play(tabs[0], written("3d>E1"))
  tabs[0].reload()
  expect tabs.all(tab => not is_dimmed(tab))
  tabs[0].click("Take back")
  wait(200ms)
  for tab in tabs {
    expect label(tab, "E1").ends_with(": bare") and is_dimmed(tab)
    expect label(tab, "C1").ends_with(": 6 of hearts, on 2 of hearts, on 3 of diamonds")
  }
}

test "a draw can't be taken back" {
  tab = open_saved(house_with(""))
  play(tab, written("8s>A1 draw"))
  expect is_dimmed(tab)
  tab.press("z")
  expect notice(tab) == "A draw can't be taken back."
  expect hand(tab)[3] == "8 of hearts" and tab.is_visible("Deck: 11 cards")
}

test "a draw that pulped cards is refused as a draw, and not for the wetting" {
  tab = open_saved(none)
  play(tab, written("8s>A1 7c>D3 Js>A4 4s>E3 draw"))
  expect notice(tab) == "3 cards turned to pulp. C2 floods in 1 move."
  expect tab.is_visible("7 cards to spare")
  tab.press("z")
  expect notice(tab) == "A draw can't be taken back."
}

test "a hint stays counted" {
  tab = open_saved(none)
  tab.click("Hint")
  tab.press("escape")
  play(tab, written("8s>A1"))
  tab.click("Take back")
  expect saved_in(tab) == Save { kind: :house, hints: 1, has_taken_back: true }
}

test "a game with a lay taken back counts toward the best, and a rescue and Go on stand" {
  set_time_limit(120s)
  tab = open_saved(house_with(""))
  play(tab, written("Js>E1"))
  tab.click("Take back")
  play(tab, through_cellar())
  tab.press("z")
  expect notice(tab) == "A lay that rescued a run can't be taken back."
  expect tally(tab) == ["555", "3 of 3", "1", "555"] and tab.stored(:local, "house_best") == "555"
  wait_for_summary()
  tab.click("Go on")
  expect is_dimmed(tab)
  tab.press("z")
  expect notice(tab) == "“Go on” can't be taken back."
}

test "a lay that left cards damp stands, and a tap on the dimmed button only says why" {
  save = house_with("8s>A1 7c>D3 4s>E3")
  tab = open_saved(save)
  tab.press("1")
  expect is_dimmed(tab)
  tab.point_at(css("nav button[aria-disabled=true]"), 10.0, 10.0)
  tab.pointer_down()
  tab.pointer_up()
  expect notice(tab) == "That lay can't be taken back. A card got wetter, and cards never dry."
  expect saved_in(tab) == save and shows(tab, game_of(save))

  // The jack is still held.
  click(tab, middle(tab, "A4"))
  expect label(tab, "A4").ends_with(": jack of spades")
}

test "taking back puts back a card that's held or dragged" {
  is_dragged = each(false, true)
  tab = open_saved(house_with("8s>A1"))
  point(tab, in_hand(tab, 0))
  tab.pointer_down()
  if not is_dragged { tab.pointer_up() }
  point(tab, middle(tab, "A4"))
  expect notice(tab) == "Holding the jack of spades."
  tab.press("z")
  if not is_dragged { tab.pointer_down() }
  tab.pointer_up()
  expect shows(tab, game_of(house_with(""))) and notice(tab).starts_with("Taken back.")
}

test "a tab that slept through another's lay, or its taking back, takes nothing back" {
  later =
    [house_with("8s>A1 7c>D3"), Save { ..house_with("8s>A1"), has_taken_back: true }][each(0..2)]
  tab = open_saved(house_with("8s>A1"))
  tab.store(:local, "game", json.encode(later), is_heard: false)
  tab.press("z")
  expect saved_in(tab) == later and shows(tab, game_of(later))
  expect is_dimmed(tab) == later.has_taken_back
}

test "a lay that left the player stuck is taken back, with the summary open or closed" {
  set_time_limit(120s)
  save = careless_game(Save {}, it => outcome(it.game) == :stuck and it.obstacle() is none)
  tab = finish(save)
  expect tab.is_visible("Stuck")
  if each(true, false) {
    tab.press("z")
  } else {
    tab.click("Close")
    tab.click("Take back")
  }

  expect shows(tab, game_of(without_last_move(save))) and notice(tab).starts_with("Taken back.")
  always(() => not tab.screen().lower_ascii().contains("stuck"), () => wait(3s))
}

test "Z leaves an open door and its summary as they are" {
  moves = advised_moves(1)
  tab = finish(Save { moves })
  tab.press("z")
  expect notice(tab) == "A lay that rescued a run can't be taken back."
  expect tab.is_visible("You're out!") and tab.stored(:local, "game") == json.encode(Save { moves })
}

test "How to play says when a lay can be taken back" {
  tab = open_saved(none)
  tab.click("How to play")
  expect tab.has_text(
    role(:dialog),
    "It can't take back a draw, “Go on”, a lay that rescued a run, or a lay on which any card got wetter",
  )
}
