import test_tabs { css, open_tab, wait }
import ./floor { tiles }
import ./game { Game }
import ./layout { Layout }

test "a higher tile is painted paler" with test_tabs {
  tab = open_tab("/")
  wait(100ms)
  stage = tab.bounding_box(css("#room"))
  layout = Layout(stage.width, stage.height)
  heights = Game.deal(1).floor.heights
  reds = tiles.map(tile => {
    center = layout.tile(tile).center()
    tab.color_at(css("#room"), center.x, center.y).r
  })

  for a in tiles {
    for b in tiles { expect heights[a] < heights[b] + 2 or reds[a] > reds[b] }
  }
}
