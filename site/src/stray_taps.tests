// Taps and clicks as the summary opens.
import json
import test_tabs { BoundingBox, BrowserTab, css, role, wait }
import ./geometry { Point }
import ./helpers/games { at_door_of, near_the_door }
import ./helpers/notation { written }
import ./helpers/playing { open_saved, play, saved_in, tally }
import ./saves { Save }

with test_tabs

const until_the_summary = 1800ms

fn stuck() -> Save {
  Save { deal: 1665, moves: near_the_door() + written("9d>E4") }
}

// It returns as the last lay is made.
fn get_stuck() -> BrowserTab {
  tab = open_saved(Save { deal: 1665, moves: near_the_door() }, is_phone: true)
  tab.resize(390, 660)
  play(tab, written("9d>E4"))
  tab
}

type Device = finger | mouse

// Presses whatever is at a point of the window.
fn press(tab: BrowserTab, device: Device, at: Point) {
  target = if tab.is_visible(role(:dialog)) { role(:dialog) } else { css("main") }
  box = tab.bounding_box(target)
  match device {
    :finger => tab.finger_down(target, at.x - box.x, at.y - box.y)
    :mouse => {
      tab.point_at(target, at.x - box.x, at.y - box.y)
      tab.pointer_down()
    }
  }
}

fn release(tab: BrowserTab, device: Device) {
  if device == :finger { tab.finger_up() } else { tab.pointer_up() }
}

fn middle(box: BoundingBox) -> Point {
  Point { x: box.x + box.width / 2.0, y: box.y + box.height / 2.0 }
}

fn middle_of(tab: BrowserTab, target: Str) -> Point { middle(tab.bounding_box(target)) }

test "a tap on the floor just before the summary opens keeps the game, which can still be won" {
  tab = get_stuck()
  wait(1700ms)
  press(tab, :finger, Point { x: each(117.0, 280.0), y: 450.0 })
  wait(150ms)
  release(tab, :finger)
  expect saved_in(tab) == stuck() and tab.is_visible("Stuck")
  tab.press("z")
  play(tab, written("Kc>E4 Qh>E4"))
  expect tally(tab)[..2] == ["640", "8 of 8"]
}

test "New deal ignores a tap or a click after a tenth of a second, and takes one after a second" {
  device = each(Device.finger, Device.mouse)
  tab = get_stuck()
  wait(until_the_summary + 100ms)
  new_deal = middle_of(tab, "New deal")
  press(tab, device, new_deal)
  release(tab, device)
  expect saved_in(tab) == stuck() and tab.is_visible("Stuck")
  wait(900ms)
  press(tab, device, new_deal)
  release(tab, device)
  expect saved_in(tab).deal != 1665 and saved_in(tab).moves.is_empty()
}

// It returns as the summary opens.
fn open_summary(save: Save) -> BrowserTab {
  tab = open_saved(none, is_phone: true)
  tab.resize(390, 660)
  tab.set_frame_rate(1)
  tab.store(:local, "game", json.encode(save))
  wait(until_the_summary + 10ms)
  tab
}

const summary: Text = role(:dialog, "Result")

test "no early press does anything, wherever it is and however long it's held" {
  set_time_limit(240s)
  device = each(Device.finger, Device.mouse)
  var save = Save { ..[stuck(), at_door_of(:cellar)][each(0..2)], hints: 2 }
  tab = open_summary(save)

  // "Hint" is behind the summary's backdrop.
  places = tab.bounding_boxes(css("dialog button")).map(middle)
    + [middle_of(tab, css("nav button", text: "Hint"))]
  for at in places {
    for (begins, lasts) in [(-50ms, 100ms), (-50ms, 1s), (10ms, 10ms), (490ms, 1s)] {
      // Another tab's save closes the summary, which then opens again.
      save.hints = 5 - save.hints
      tab.store(:local, "game", json.encode(save))
      wait(until_the_summary + begins)
      expect tab.is_visible(summary) == (begins > 0ms)
      press(tab, device, at)
      wait(lasts)
      release(tab, device)
      expect saved_in(tab) == save and tab.is_visible(summary) and tab.copied() is none
      expect tab.is_focused(css("dialog h2"))
    }
  }
}

test "after half a second, a press on Close or outside the summary closes it" {
  device = each(Device.finger, Device.mouse)
  tab = open_summary(stuck())
  at = middle_of(tab, each("Close", css("h1")))
  wait(500ms)
  press(tab, device, at)
  release(tab, device)
  expect not tab.is_visible(summary) and saved_in(tab) == stuck()
}

test "the keys work at once, even after a stray tap" {
  (keys, moves_left) =
    [("z", 55), ("escape", 56), ("tab tab enter", 0), ("tab tab space", 0)][each(0..4)]
  tab = open_summary(stuck())
  press(tab, :finger, middle_of(tab, "New deal"))
  release(tab, :finger)
  for key in keys.words() { tab.press(key) }
  expect not tab.is_visible(summary)
  expect saved_in(tab).deal == 1665 and saved_in(tab).moves.size == moves_left
}

test "an early press stays stray though a key closes the summary, but the next one counts" {
  tab = open_summary(stuck())
  take_back = middle_of(tab, css("nav button", text: "Take back"))
  press(tab, :finger, take_back)
  tab.press("escape")
  release(tab, :finger)
  expect saved_in(tab) == stuck()
  tab.tap("Take back")
  expect saved_in(tab).moves == near_the_door()
}

test "an early click stays stray though a finger touches the summary in good time" {
  tab = open_summary(stuck())
  press(tab, :mouse, middle_of(tab, "New deal"))
  wait(1s)
  press(tab, :finger, middle_of(tab, css("dialog h2")))
  release(tab, :mouse)
  expect saved_in(tab) == stuck() and tab.is_visible(summary)
}

test "a summary that has waited behind another dialog gets its half second when that closes" {
  tab = get_stuck()
  tab.tap("How to play")
  wait(3s)
  tab.tap("Back to the cards")
  wait(100ms)
  tab.tap("New deal")
  expect saved_in(tab) == stuck() and tab.is_visible(summary)
}

test "a finger that's down as a key opens New game presses nothing in it" {
  tab = open_saved(Save { deal: 1665, moves: near_the_door() }, is_phone: true)
  tab.tap("New game")
  random_deal = middle_of(tab, "Random deal")
  tab.tap("Cancel")
  press(tab, :finger, random_deal)
  tab.press("n")
  release(tab, :finger)
  expect saved_in(tab).moves == near_the_door() and tab.is_visible(role(:dialog, "New game"))
}
