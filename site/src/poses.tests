import random
import ./card { pack_size }

type Width = Int where 320 <= it <= 2600
type Height = Int where 240 <= it <= 1400

test "every card is drawn once, and stays on its own tile and on the canvas" (
  number: u16,
  moves: u8,
  width: Width,
  height: Height,
) {
  expect_cards_in_bounds(number, moves, width, height)
}

test "the first rescued run doesn't hang off the side of a canvas that's nearly square" {
  expect_cards_in_bounds(0, 224, 320, 259)
}

fn expect_cards_in_bounds(number: u16, moves: u8, width: Width, height: Height) {
  var game = Game.deal(number), rng = random.new(number)
  for _ in 0..moves % 50 { game.play(rng.choice(game.legal_moves()) else break) }

  layout = Layout(F64(width), F64(height))
  all = poses(game, layout)
  expect all.size == pack_size and Set.of(all.map(pose => pose.card)).size == pack_size
  for pose in all {
    bounds = match game.tableau.place_of(pose.card) {
      some(:pile(tile, _)) => layout.tile(tile)
      some(:hand(_)) => layout.bench
      none => Area { x: 0.0, y: 0.0, width: layout.width, height: layout.height }
    }

    expect bounds.contains(pose.area.at(0.0, 0.0)) and bounds.contains(pose.area.at(1.0, 1.0))
  }
}
