import test_tabs { css, role }
import ./advisor { advised_moves }
import ./floor { tiles }
import ./game { Game }
import ./layout { Layout }
import ./playing { open_game, open_game_after }

test "a higher tile is painted paler" with test_tabs {
  tab = open_game()
  stage = tab.bounding_box(css("#room"))
  layout = Layout(stage.width, stage.height)
  heights = Game.deal(1).floor.heights
  reds = tiles.map(tile => {
    center = layout.tile(tile).center()
    tab.color_at(css("#room"), center.x, center.y).r
  })

  for a in tiles {
    for b in tiles { expect heights[a] < heights[b] + 2 or reds[a] > reds[b] }
  }
}

test "the rules open from the toolbar, explain the house, and give the real scoring"
    with test_tabs {
  tab = open_game()
  tab.click("How to play")
  expect tab.has_text(
    role(:dialog),
    "A run scores 40, plus 10 for each dry card and 5 for each damp one",
  )
  expect tab.has_text(role(:dialog), "Their doors need 3, 5 and 7 runs")
  tab.click("Back to the cards")
  expect not tab.is_visible(role(:dialog))
}

test "the page fits screens of all sizes, with large numbers in its tally" with test_tabs {
  tab = open_game_after(advised_moves(1)[..40])
  tab.store(:local, "best", "1000")
  for (width, height) in [
    (320, 568), (568, 320), (667, 360), (740, 360), (768, 1024), (930, 700), (1160, 700),
  ] {
    tab.resize(width, height)
    expect not tab.overflows_horizontally(css("main > header"))
    expect not tab.overflows_horizontally(css(".tally"))
    footer = tab.bounding_box(css("main > footer"))
    expect not tab.overflows_horizontally(css("html")) and footer.y + footer.height <= F64(height)
  }
}

test "random clicks and keys never break the page" with test_tabs {
  set_time_limit(120s)
  tab = open_game()
  tab.run_random_steps(40)
  expect tab.count(css("#scene")) == 1
}

test "the toolbar is on the screen at every width, whether that's low or tall" with test_tabs {
  set_time_limit(120s)
  height = each(320, 700)
  tab = open_game_after(advised_moves(1)[..40])
  tab.store(:local, "best", "1000")
  for width in 320..1281 by 32 {
    tab.resize(width, height)
    expect tab.bounding_boxes(css("nav button")).all(box => box.x + box.width <= F64(width))
    expect not tab.overflows_horizontally(css("html"))
  }
}
