import random
import ./card { pack_size }

type Width = Int where 320 <= it <= 2600
type Height = Int where 240 <= it <= 1400

test "every card is drawn once, and stays on its own tile and on the canvas" (
  number: u16,
  moves: u8,
  width: Width,
  height: Height,
) {
  expect_cards_in_bounds(number, moves, width, height)
}

test "the first rescued run doesn't hang off the side of a canvas that's nearly square" {
  expect_cards_in_bounds(0, 224, 320, 259)
}

fn expect_cards_in_bounds(number: u16, moves: u8, width: Width, height: Height) {
  var game = Game.deal(number), rng = random.new(number)
  for _ in 0..moves % 50 { game.play(rng.choice(game.legal_moves()) else break) }

  layout = Layout(F64(width), F64(height))
  all = poses(game, layout)
  expect all.size == pack_size and Set.of(all.map(pose => pose.card)).size == pack_size
  for pose in all {
    bounds = match game.tableau.place_of(pose.card) {
      some(:pile(tile, _)) => layout.tile(tile)
      some(:hand(_)) => layout.bench
      none => Area { x: 0.0, y: 0.0, width: layout.width, height: layout.height }
    }

    expect bounds.contains(pose.area.at(0.0, 0.0)) and bounds.contains(pose.area.at(1.0, 1.0))
  }
}

// How near the first rescued run comes to the canvas's left edge, with its cards' tilt.
fn gap_at_left(width: Int, height: Int) -> F64 {
  var gap = F64(width)
  for index in 0..run_length {
    Pose { area, angle, .. } = hanging(0, index, Layout(F64(width), F64(height)))
    reach = (area.width * angle.cos() + area.height * angle.sin().abs()) / 2.0
    gap = min(gap, area.center().x - reach)
  }

  gap
}

test "the first rescued run is clear of a phone's left edge, upright or sideways" {
  for (width, height) in [(320, 430), (360, 600), (390, 660), (430, 800), (568, 250), (844, 320)] {
    expect gap_at_left(width, height) >= 8.0
  }
}

test "it's clear of the edge on a canvas of any size" (width: Width, height: Height) {
  expect gap_at_left(width, height) >= 8.0
}
