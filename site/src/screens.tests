// What fits on which screen.
import test_tabs { BrowserTab, css, open_blank_tab, role, wait }
import ./helpers/games { advised_moves, at_door_of }
import ./helpers/playing { finish, open_game_after, open_saved, saved_in }
import ./rooms { Kind }
import ./saves { Save }

with test_tabs

// Whether every match is inside the open dialog and on the screen, each one whole.
fn shows_whole(tab: BrowserTab, target: Str, width: Int, height: Int) -> Bool {
  frame = tab.bounding_box(role(:dialog))
  tab.bounding_boxes(target).all(box => {
    max(frame.x, 0.0) <= box.x
      and box.x + box.width <= min(frame.x + frame.width, F64(width))
      and max(frame.y, 0.0) <= box.y
      and box.y + box.height <= min(frame.y + frame.height, F64(height))
  })
}

test "the page fits screens of all sizes, with large numbers in its tally" {
  tab = open_game_after(advised_moves(1)[..40])
  tab.store(:local, "best", "1000")
  for (width, height) in [
    (320, 568), (568, 320), (667, 360), (740, 360), (768, 1024), (930, 700), (1160, 700),
  ] {
    tab.resize(width, height)
    expect not tab.overflows_horizontally(css("main > header"))
    expect not tab.overflows_horizontally(css(".tally"))
    footer = tab.bounding_box(css("main > footer"))
    expect not tab.overflows_horizontally(css("html")) and footer.y + footer.height <= F64(height)
  }
}

test "the room's name, the toolbar and Go on fit screens of all sizes" {
  set_time_limit(120s)
  tab = finish(at_door_of(:kitchen))
  tab.store(:local, "house_best", "2000")
  tab.click("Close")
  for (width, height) in [
    (320, 568), (390, 800), (528, 320), (568, 320), (740, 360), (930, 700), (1201, 700),
    (1280, 800),
  ] {
    tab.resize(width, height)
    expect not tab.overflows_horizontally(css("main > header"))
    for box in tab.bounding_boxes(css(".whereabouts span, .tally div, nav button, .go-on")) {
      expect box.x + box.width <= F64(width) and box.y + box.height <= F64(height)
    }
  }
}

test "the toolbar's five buttons fit beside the whole title, with a mouse or a touch screen" {
  tab = open_blank_tab()
  if each(false, true) { tab.add_touch_screen() }
  tab.visit("/")
  for (width, height) in [(320, 568), (360, 640), (390, 844), (667, 375), (844, 390), (1280, 800)] {
    tab.resize(width, height)
    (title, buttons) = (tab.bounding_box(css("h1")), tab.bounding_boxes(css("nav button")))
    expect buttons.size == 5 and not tab.overflows_horizontally(css("h1"))
    for box in buttons {
      expect box.x >= title.x + title.width and box.x + box.width <= F64(width)
      expect box.y < title.y + title.height
    }
  }
}

test "the toolbar is on the screen at every width, whether that's low or tall" {
  set_time_limit(120s)
  height = each(320, 700)
  tab = open_game_after(advised_moves(1)[..40])
  tab.store(:local, "best", "1000")
  for width in 320..1281 by 32 {
    tab.resize(width, height)
    expect tab.bounding_boxes(css("nav button")).all(box => box.x + box.width <= F64(width))
    expect not tab.overflows_horizontally(css("html"))
  }
}

test "every dialog's way out is in view without scrolling, on a screen of any shape" {
  set_time_limit(120s)
  won: Save? = at_door_of(:hall)
  first_visit: Save? = none
  (save, is_phone, tool, way_out) = [
    (won, true, "", "Close"),
    (won, true, "New game", "Cancel"),
    (won, true, "How to play", "Back to the cards"),
    (first_visit, false, "How to play", "Back to the cards"),
  ][each(0..4)]
  tab = open_saved(save, is_phone: is_phone)
  if tool.is_empty() { wait(2s) } else if is_phone { tab.tap(tool) } else { tab.click(tool) }

  var sizes: List<(Int, Int)> = [(1280, 800), (667, 375)]
  for width in [320, 480, 568, 844] {
    for height in [260, 320, 390, 481, 568] { sizes.push((width, height)) }
  }

  for (width, height) in sizes {
    tab.resize(width, height)
    expect shows_whole(tab, way_out, width, height)
    expect not tab.overflows_horizontally(role(:dialog))
  }
}

test "a summary's buttons are in view without scrolling, on a phone held either way" {
  set_time_limit(120s)
  is_won = each(false, true)
  tab = finish(at_door_of(if is_won { :hall } else { :cellar }))
  expect tab.texts(css("dialog button")).join(", ")
    == if is_won { "New house, Try again, Copy result, Close" } else { "Go on, Copy result, Close" }
  for (width, height) in [(667, 375), (844, 390), (568, 320), (480, 320), (320, 568)] {
    tab.resize(width, height)
    expect shows_whole(tab, css("dialog button"), width, height)
      and not tab.overflows_horizontally(role(:dialog))
  }
}

const choices: Text = css("dialog button, dialog input")

test "all of New game's choices show whole on a phone held either way, and none covers another" {
  set_time_limit(120s)

  // The longest number gives the dialog its longest words.
  tab = open_saved(Save { kind: each(Kind.house, Kind.single), deal: 99_999_999 }, is_phone: true)
  for (width, height) in [(667, 375), (844, 390), (320, 568)] {
    tab.resize(width, height)
    tab.tap("New game")
    boxes = tab.bounding_boxes(choices)
    expect boxes.size == 8 and shows_whole(tab, choices, width, height)
    for i, box in boxes { expect boxes[..i].all(other => not box.overlaps(other)) }
    expect not tab.bounding_box(css("dialog form")).overlaps(tab.bounding_box(css(".choices")))
    tab.tap("Cancel")
  }
}

test "on a shorter screen, Cancel stays in view and keeps the game" {
  tab = open_saved(Save { deal: 7 }, is_phone: true)
  tab.resize(667, 300)
  tab.tap("New game")
  expect shows_whole(tab, "Cancel", 667, 300)
  tab.tap("Cancel")
  expect not tab.is_visible(role(:dialog)) and saved_in(tab) == Save { deal: 7 }
}
