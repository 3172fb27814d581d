import ./floor { share_a_side }
import ./poses { poses }

const screens = [
  (1280.0, 700.0), (390.0, 640.0), (320.0, 440.0), (840.0, 280.0), (820.0, 1050.0), (700.0, 690.0),
]

test "the arrow keys reach every spot" {
  size = each(0..6)
  layout = Layout(screens[size].0, screens[size].1)
  var reached: List<Spot> = [:tile(0)]
  for at in 0..all_spots.size {
    for (x, y) in [(1.0, 0.0), (-1.0, 0.0), (0.0, 1.0), (0.0, -1.0)] {
      next = spot_toward(reached[at], Point { x, y }, layout)
      if not reached.has(next) { reached.push(next) }
    }
  }

  expect reached.size == 25
}

test "pointing at a card's corner finds that card" {
  size = each(0..6)
  layout = Layout(screens[size].0, screens[size].1)
  game = Game.deal(size)
  for pose in poses(game, layout).filter(pose => pose.is_face_up) {
    expect target_under(pose.area.at(0.2, 0.15), game, layout)?.card == pose.card
  }
}

test "two tiles are drawn side by side just when the water can pass between them" {
  size = each(0..6)
  layout = Layout(screens[size].0, screens[size].1)
  for a in tiles {
    for b in tiles {
      (here, there) = (layout.tile(a), layout.tile(b))
      offset = there.center() - here.center()
      steps = offset.x.abs() / here.width + offset.y.abs() / here.height
      expect share_a_side(a, b) == (0.5 < steps < 1.5)
    }
  }
}

test "on a small phone, the bottom edge of A4 isn't the deck" {
  layout = Layout(320.0, 452.0)
  edge = layout.tile(15).at(0.5, 1.0) - Point { y: 1.0 }
  expect target_under(edge, Game.deal(1), layout)?.spot == Spot.tile(15)
}
