import json
import test_tabs { css, role, wait }
import ./floor { tiles }
import ./helpers/games { at_door_of, at_start_of, game_of }
import ./helpers/playing { layout_of, open_game, open_saved }
import ./layout { Layout }
import ./saves { Save }

// A single room, and then the three rooms of a house as each is entered.
fn each_room() -> List<Save> {
  [Save {}, at_start_of(:cellar), at_start_of(:kitchen), at_start_of(:hall)]
}

test "a higher tile is painted paler, in every room" with test_tabs {
  save = each_room()[each(0..4)]
  tab = open_saved(save)
  stage = tab.bounding_box(css("#room"))
  layout = Layout(stage.width, stage.height)
  heights = game_of(save).floor.heights
  reds = tiles.map(tile => {
    center = layout.tile(tile).center()
    tab.color_at(css("#room"), center.x, center.y).r
  })

  for a in tiles {
    for b in tiles { expect heights[a] < heights[b] + 2 or reds[a] > reds[b] }
  }
}

test "each room is painted in its own way, even if its floor has the last one's heights"
    with test_tabs {
  tab = open_game()
  var looks = List<List<Int>>()
  for save in each_room() {
    tab.store(:local, "game", json.encode(save))
    wait(400ms)
    leak = game_of(save).floor.leak()
    layout = layout_of(tab)
    looks.push([layout.wall.at(0.03, 0.4), layout.tile(leak).center()].map(at => {
      color = tab.color_at(css("#room"), at.x, at.y)
      Int(color.r) - color.g
    }))
  }

  for later in 1..4 {
    for earlier in 0..later {
      expect [0, 1].any(i => (looks[later][i] - looks[earlier][i]).abs() >= 10)
    }
  }
}

test "the rules open from the toolbar, explain the house, and give the real scoring"
    with test_tabs {
  tab = open_game()
  tab.click("How to play")
  expect tab.has_text(
    role(:dialog),
    "A run scores 40, plus 10 for each dry card and 5 for each damp one",
  )
  expect tab.has_text(role(:dialog), "Their doors need 3, 5 and 7 runs")
  expect tab.texts(css("dialog button")) == ["Back to the cards"]
  tab.click("Back to the cards")
  expect not tab.is_visible(role(:dialog))
}

test "random clicks and keys never break the page" with test_tabs {
  set_time_limit(120s)
  tab = open_saved([Save {}, at_door_of(:cellar)][each(0..2)])
  tab.run_random_steps(40)
  expect tab.count(css("#scene")) == 1
}
