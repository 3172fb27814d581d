import random

// The leak is at A1. C1 is a hollow behind a ridge, and B2 touches the leak only by a corner.
fn ridged() -> Floor {
  Floor([0, 5, 1, 9, 9, 6, 2, 9, 9, 9, 9, 9, 9, 9, 9, 9, 9, 9, 9, 1], 0)
}

test "a tile goes under on the third move" {
  var floor = ridged()
  floor.spread()
  floor.spread()
  expect floor.puddle == [0]
  floor.spread()
  expect floor.puddle == [0, 1]
}

test "the water has to cross a ridge before it can fill the hollows behind it" {
  expect ridged().forecast(4).map(it => tile_name(it.tile)) == ["B1", "C1", "B2", "A2"]
}

test "of two tiles that are equally low, the first in reading order goes first" {
  expect Floor([3; tile_count], 2).forecast(3).map(it => tile_name(it.tile)) == ["B1", "A1", "D1"]
}

test "the water doesn't wrap round from one side of the room to the other" {
  expect not share_a_side(4, 5) and not share_a_side(0, 6)
  expect share_a_side(4, 9) and share_a_side(4, 3)
}

test "the forecast comes true, to the move" (seed: u16, head_start: u8) {
  var rng = random.new(seed)
  var floor = Floor.uneven(edit rng)
  for _ in 0..head_start % 60 { floor.spread() }

  warnings = floor.forecast(tile_count)
  expect warnings.size == floor.dry_count()
  for moves in 1..=57 {
    floor.spread()
    for it in warnings { expect floor.is_flooded(it.tile) == (moves >= it.moves) }
  }

  expect floor.dry_count() == 0
}
