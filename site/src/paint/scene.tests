// Reads the picture back from the canvas.
import test_tabs { BrowserTab, TestColor, wait }
import ../floor { tile_name, tiles }
import ../helpers/games { advised_moves, at_start_of }
import ../helpers/notation { tile_named }
import ../helpers/playing {
  drag, in_hand, layout_of, middle, open_game, open_game_after, open_saved, scene, tally,
}
import ../rooms { Room }
import ./room { labels }

with test_tabs

fn color(tab: BrowserTab, at: Point) -> TestColor { tab.color_at(scene, at.x, at.y) }

// What the large emblem on top of a pile of three looks like, beside its middle.
fn look_of(tab: BrowserTab, name: Str) -> Str {
  TestColor { r, g, b, .. } =
    color(tab, layout_of(tab).pile_slot(tile_named(name), 2, 3).at(0.66, 0.7))
  if r > 150 and g < 80 { return "red" }
  if max(r, max(g, b)) < 60 { return "black" }
  if (g - b).abs() < 18 and g > r { "gray" } else { "blue" }
}

fn tiles_with_an_alarm(tab: BrowserTab) -> List<Text> {
  layout = layout_of(tab)
  alarmed = tiles.filter(tile => {
    badge = color(tab, layout.tile(tile).at(1.0, 1.0) - Point { x: 9.0, y: 56.5 } * layout.unit())
    badge.a == 255 and badge.r > 200 and badge.g < 80
  })

  alarmed.map(tile => tile_name(tile))
}

// Moves a card to and fro on the high ground.
fn let_water_in(tab: BrowserTab, from: Point, to: Str) {
  drag(tab, from, middle(tab, to))
  wait(1400ms)
}

test "a card shows its suit's color until it's damp, and turns blue when it's soaked" {
  tab = open_game()
  expect [look_of(tab, "C1"), look_of(tab, "B1")] == ["red", "black"]
  let_water_in(tab, in_hand(tab, 0), "A4")
  let_water_in(tab, middle(tab, "A4"), "A3")
  expect look_of(tab, "C1") == "red"
  let_water_in(tab, middle(tab, "A3"), "A4")
  expect [look_of(tab, "C1"), look_of(tab, "B1")] == ["gray", "black"]
  let_water_in(tab, middle(tab, "A4"), "A3")
  expect look_of(tab, "C1") == "blue"
  expect tiles_with_an_alarm(tab) == ["C1"]
}

test "the next three tiles to flood have a drop, and the very next has the bright one" {
  tab = open_game()
  layout = layout_of(tab)
  drops = tiles.filter_map(tile => {
    tip = color(tab, layout.tile(tile).at(1.0, 1.0) - Point { x: 16.5, y: 32.0 } * layout.unit())
    if tip.a == 255 and tip.b > tip.r { (tile_name(tile), tip.b > 200) } else { none }
  })

  expect drops == [("C1", true), ("B2", false), ("C2", false)]
}

test "with reduced motion, the cards are in place at once" {
  tab = open_game()
  tab.set_reduced_motion(true)
  tab.click("New game")
  tab.click("This deal again")
  wait(600ms)
  expect look_of(tab, "E4") == "black"
}

test "each rescued run fills a peg and draws a bolt" {
  tab = open_game_after(advised_moves(1)[..24])
  layout = layout_of(tab)
  runs = tally(tab)[1][..1].to_int() else panic("The tally has no number of runs.")
  expect 0 < runs < 8
  for i in 0..8 {
    under_peg = color(tab, layout.peg(i) + Point { y: layout.wall.height * 0.3 })
    expect (under_peg.a == 255) == (i < runs)
    mid_door = color(tab, layout.door().at(0.4, 0.046 + 0.954 * F64(i + 1) / 9.0))
    expect (mid_door.r > 180) == (i < runs)
  }
}

// Counts the bolts that stick out past the door's edge.
fn shut_bolts(tab: BrowserTab) -> Int {
  door = layout_of(tab).door()
  is_steel = List.filled_by(40, i => color(tab, door.at(0.97, F64(i) / 40.0)).b > 80)
  List.filled_by(39, i => is_steel[i + 1] and not is_steel[i]).count(it => it)
}

test "the doors of a house have three, five and seven bolts" {
  set_time_limit(120s)
  (room, bolts) = [(Room.cellar, 3), (Room.kitchen, 5), (Room.hall, 7)][each(0..3)]
  expect shut_bolts(open_saved(at_start_of(room))) == bolts
}

test "a flooded tile's label is written over the water, in white with a dark edge" {
  set_time_limit(120s)
  tab = open_game()
  (_, center) = labels(layout_of(tab), Game.deal(1).floor, tile_named("D1"))[0]
  across = List.filled_by(36, i => color(tab, center + Point { x: F64(i) - 18.0 }))
  expect across.any(it => it.a == 255 and it.r > 220)
  expect across.any(it => it.a == 255 and it.b < 70)
}
