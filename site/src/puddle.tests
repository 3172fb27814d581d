import random
import test_tabs { BrowserTab, wait }
import ./floor { tile_name, tiles }
import ./helpers/playing { drag, in_hand, layout_of, middle, open_game, scene }

test "the pools cover the flooded tiles, and touch no dry one but the next" (seed: u16, moves: u8) {
  var rng = random.new(seed)
  var floor = Floor.uneven(edit rng)
  for _ in 0..moves % 60 { floor.spread() }

  layout = Layout(1000.0, 600.0)
  all = pools(floor, F64(floor.water()), layout)
  for tile in tiles {
    probes = [(0.05, 0.5), (0.95, 0.5), (0.5, 0.05), (0.5, 0.95)]
    wet = probes.count(((x, y)) => all.any(pool => pool.contains(layout.tile(tile).at(x, y))))
    if floor.is_flooded(tile) {
      expect wet == 4
    } else if floor.next_tile() == tile and floor.creep > 0 {
      expect 1 <= wet <= 3
    } else {
      expect wet == 0
    }
  }
}

// Looks beside each pile, where only water is ever painted.
fn tiles_painted_wet(tab: BrowserTab) -> List<Text> {
  wait(2s)
  layout = layout_of(tab)
  wet = tiles.filter(tile => {
    probe = layout.tile(tile).at(0.08, 0.5)
    color = tab.color_at(scene, probe.x, probe.y)
    color.a > 150 and color.b > color.r
  })

  wet.map(tile => tile_name(tile))
}

test "the canvas shows water on just the tiles that are flooded" with test_tabs {
  tab = open_game()
  expect tiles_painted_wet(tab) == ["D1"]
  for name in ["A3", "B3"] { drag(tab, in_hand(tab, 0), middle(tab, name)) }
  expect tiles_painted_wet(tab) == ["D1"]
  drag(tab, in_hand(tab, 0), middle(tab, "A4"))
  expect tiles_painted_wet(tab) == ["C1", "D1"]
}
