import json
import test_tabs { css, open_blank_tab, role, wait }
import ./floor { tiles }
import ./helpers/games { advised_moves, at_door_of, at_start_of, game_of }
import ./helpers/playing { layout_of, open_game, open_game_after, open_saved, shows_whole }
import ./layout { Layout }
import ./saves { Save }

// A single room, and then the three rooms of a house as each is entered.
fn each_room() -> List<Save> {
  [Save {}, at_start_of(:cellar), at_start_of(:kitchen), at_start_of(:hall)]
}

test "a higher tile is painted paler, in every room" with test_tabs {
  save = each_room()[each(0..4)]
  tab = open_saved(save)
  stage = tab.bounding_box(css("#room"))
  layout = Layout(stage.width, stage.height)
  heights = game_of(save).floor.heights
  reds = tiles.map(tile => {
    center = layout.tile(tile).center()
    tab.color_at(css("#room"), center.x, center.y).r
  })

  for a in tiles {
    for b in tiles { expect heights[a] < heights[b] + 2 or reds[a] > reds[b] }
  }
}

test "each room is painted in its own way, even if its floor has the last one's heights"
    with test_tabs {
  tab = open_game()
  var looks = List<List<Int>>()
  for save in each_room() {
    tab.store(:local, "game", json.encode(save))
    wait(400ms)
    leak = game_of(save).floor.leak()
    layout = layout_of(tab)
    looks.push([layout.wall.at(0.03, 0.4), layout.tile(leak).center()].map(at => {
      color = tab.color_at(css("#room"), at.x, at.y)
      Int(color.r) - color.g
    }))
  }

  for later in 1..4 {
    for earlier in 0..later {
      expect [0, 1].any(i => (looks[later][i] - looks[earlier][i]).abs() >= 10)
    }
  }
}

test "the rules open from the toolbar, explain the house, and give the real scoring"
    with test_tabs {
  tab = open_game()
  tab.click("How to play")
  expect tab.has_text(
    role(:dialog),
    "A run scores 40, plus 10 for each dry card and 5 for each damp one",
  )
  expect tab.has_text(role(:dialog), "Their doors need 3, 5 and 7 runs")
  tab.click("Back to the cards")
  expect not tab.is_visible(role(:dialog))
}

test "the page fits screens of all sizes, with large numbers in its tally" with test_tabs {
  tab = open_game_after(advised_moves(1)[..40])
  tab.store(:local, "best", "1000")
  for (width, height) in [
    (320, 568), (568, 320), (667, 360), (740, 360), (768, 1024), (930, 700), (1160, 700),
  ] {
    tab.resize(width, height)
    expect not tab.overflows_horizontally(css("main > header"))
    expect not tab.overflows_horizontally(css(".tally"))
    footer = tab.bounding_box(css("main > footer"))
    expect not tab.overflows_horizontally(css("html")) and footer.y + footer.height <= F64(height)
  }
}

test "the toolbar's five buttons fit beside the whole title, with a mouse or a touch screen"
    with test_tabs {
  tab = open_blank_tab()
  if each(false, true) { tab.add_touch_screen() }
  tab.visit("/")
  for (width, height) in [(320, 568), (360, 640), (390, 844), (667, 375), (844, 390), (1280, 800)] {
    tab.resize(width, height)
    (title, buttons) = (tab.bounding_box(css("h1")), tab.bounding_boxes(css("nav button")))
    expect buttons.size == 5 and not tab.overflows_horizontally(css("h1"))
    for box in buttons {
      expect box.x >= title.x + title.width and box.x + box.width <= F64(width)
      expect box.y < title.y + title.height
    }
  }
}

test "random clicks and keys never break the page" with test_tabs {
  set_time_limit(120s)
  tab = open_saved([Save {}, at_door_of(:cellar)][each(0..2)])
  tab.run_random_steps(40)
  expect tab.count(css("#scene")) == 1
}

test "the toolbar is on the screen at every width, whether that's low or tall" with test_tabs {
  set_time_limit(120s)
  height = each(320, 700)
  tab = open_game_after(advised_moves(1)[..40])
  tab.store(:local, "best", "1000")
  for width in 320..1281 by 32 {
    tab.resize(width, height)
    expect tab.bounding_boxes(css("nav button")).all(box => box.x + box.width <= F64(width))
    expect not tab.overflows_horizontally(css("html"))
  }
}

test "every dialog's way out is in view without scrolling, on a screen of any shape"
    with test_tabs {
  set_time_limit(120s)
  (tool, way_out) =
    [("", "Close"), ("How to play", "Back to the cards"), ("New game", "Cancel")][each(0..3)]
  tab = open_saved(at_door_of(:hall), is_phone: true)
  if tool.is_empty() { wait(2s) } else { tab.tap(tool) }
  for width in [320, 480, 568, 844] {
    for height in [260, 320, 390, 481, 568] {
      tab.resize(width, height)
      expect shows_whole(tab, way_out, width, height)
      expect not tab.overflows_horizontally(role(:dialog))
    }
  }
}
