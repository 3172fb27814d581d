// Taps and clicks as the summary opens.
import test_tabs { BrowserTab, css, role, wait }
import ./game { Game }
import ./geometry { Point }
import ./playing { make, open_saved, scene, tally }
import ./saves { Save, saved_in }
import ./staging { near_the_door, written }

with test_tabs

const until_the_summary = 1800ms

fn stuck() -> Save {
  Save { deal: 1665, moves: near_the_door() + written("9d>E4") }
}

fn play(tab: BrowserTab, moves: Str) {
  for move in written(moves) {
    make(tab, saved_in(tab).replay() else panic("The save breaks the rules."), move)
  }
}

// It returns as the last lay is made.
fn get_stuck() -> BrowserTab {
  tab = open_saved(Save { deal: 1665, moves: near_the_door() }, is_phone: true)
  tab.resize(390, 660)
  play(tab, "9d>E4")
  tab
}

type Device = finger | mouse

// Presses whatever is at a point of the window.
fn press(tab: BrowserTab, device: Device, at: Point) {
  target = if tab.is_visible(role(:dialog)) { role(:dialog) } else { css("main") }
  box = tab.bounding_box(target)
  match device {
    :finger => tab.finger_down(target, at.x - box.x, at.y - box.y)
    :mouse => {
      tab.point_at(target, at.x - box.x, at.y - box.y)
      tab.pointer_down()
    }
  }
}

fn release(tab: BrowserTab, device: Device) {
  if device == :finger { tab.finger_up() } else { tab.pointer_up() }
}

fn middle_of(tab: BrowserTab, target: Str) -> Point {
  box = tab.bounding_box(target)
  Point { x: box.x + box.width / 2.0, y: box.y + box.height / 2.0 }
}

test "a tap on the floor just before the summary opens keeps the game, which can still be won" {
  tab = get_stuck()
  wait(1700ms)
  press(tab, :finger, Point { x: each(117.0, 280.0), y: 450.0 })
  wait(150ms)
  release(tab, :finger)
  expect saved_in(tab) == stuck() and tab.is_visible("Stuck")
  tab.press("z")
  play(tab, "Kc>E4 Qh>E4")
  expect tally(tab)[..2] == ["640", "8 of 8"]
}

test "New deal ignores a tap or a click after a tenth of a second, and takes one after a second" {
  device = each(Device.finger, Device.mouse)
  tab = get_stuck()
  wait(until_the_summary + 100ms)
  new_deal = middle_of(tab, "New deal")
  press(tab, device, new_deal)
  release(tab, device)
  expect saved_in(tab) == stuck() and tab.is_visible("Stuck")
  wait(900ms)
  press(tab, device, new_deal)
  release(tab, device)
  expect saved_in(tab).deal != 1665 and saved_in(tab).moves.is_empty()
}
