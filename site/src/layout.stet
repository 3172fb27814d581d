// Where everything goes on a canvas of any size. The wall is along the top, and the bench with the
// deck and the hand is beside the floor on a wide canvas, or below it on a tall one.
import ./floor { Tile, column_of, columns, row_of, rows }
import ./geometry { Area, Point, mix }

// A card's height over its width.
pub const card_shape = 1.4

// How much of a covered card shows, as a share of its width.
const fan_gap = 0.38

// The line has room for every run that a pack can make, however few the door needs.
const most_runs = 8

pub type Layout {
  pub readonly width: F64,
  pub readonly height: F64,
  pub readonly wall: Area,
  pub readonly floor: Area,
  pub readonly bench: Area,
}

pub fn Layout.new(width: F64, height: F64) -> Layout {
  is_wide = width > height
  wall = Area { x: 0.0, y: 0.0, width, height: height * if is_wide { 0.17 } else { 0.125 } }
  room = Area { x: 0.0, y: wall.height, width, height: height - wall.height }
  floor = if is_wide {
    Area { ..room, width: width - min(width * 0.19, room.height * 0.42) }
  } else {
    Area { ..room, height: room.height - min(height * 0.15, width * 0.25) }
  }

  bench = if is_wide {
    Area { ..room, x: floor.width, width: width - floor.width }
  } else {
    Area { ..room, y: floor.bottom(), height: height - floor.bottom() }
  }

  Layout { width, height, wall, floor, bench }
}

pub fn Layout.is_wide(self) -> Bool { @width > @height }

pub fn Layout.tile(self, tile: Tile) -> Area {
  (width, height) = (@floor.width / F64(columns), @floor.height / F64(rows))
  Area { x: width * F64(column_of(tile)), y: @floor.y + height * F64(row_of(tile)), width, height }
}

// The size of small things, such as grout and lettering. It's 1 on a laptop.
pub fn Layout.unit(self) -> F64 { (@floor.width * @floor.height).sqrt() / 780.0 }

pub fn Layout.door(self) -> Area {
  height = @wall.height * 0.92
  width = height * 0.66
  middle = if @is_wide() { @bench.center().x } else { @width - width * 0.7 }
  Area { x: middle - width / 2.0, y: @wall.height - height, width, height }
}

// The crack in the pipe, above the tile that it drips on.
pub fn Layout.crack(self, leak: Tile) -> Point {
  Point { x: @tile(leak).center().x, y: @wall.height * 0.89 }
}

// A point on the washing line, which sags between its two ends.
pub fn Layout.along_line(self, share: F64) -> Point {
  length = min(@floor.width, @door().x - 6.0)
  Point { x: length * share, y: @wall.height * (0.08 + 0.4 * share * (1.0 - share)) }
}

// The pegs start a little way in, since a run fans out to both sides of its own.
pub fn Layout.peg(self, run: Int) -> Point {
  start = 0.01 + 10.0 / @along_line(1.0).x
  @along_line(mix(start, 1.0, (F64(run) + 0.5) / F64(most_runs)))
}

// Piles fan out along whichever way a tile has more room.
pub fn Layout.fans_across(self) -> Bool { @tile(0).width > @tile(0).height * 0.85 }

pub fn Layout.card_width(self) -> F64 {
  tile = @tile(0)
  if @fans_across() {
    min(tile.width * 0.44, tile.height * 0.53)
  } else {
    min(tile.width * 0.6, tile.height * 0.38)
  }
}

// The direction in which a pile fans out.
pub fn Layout.fan_direction(self) -> Point {
  if @fans_across() { Point { x: 1.0 } } else { Point { y: 1.0 } }
}

// A tall pile's cards shrink to fit their tile, so that every corner can still be read.
pub fn Layout.pile_slot(self, tile: Tile, index: Int, count: Int) -> Area {
  area = @tile(tile)
  spread = fan_gap * F64(count - 1)
  widest = if @fans_across() {
    area.width / (1.0 + spread)
  } else {
    area.height / (card_shape + spread)
  }

  width = min(@card_width(), widest * 0.96)
  center = area.at(0.5, if @fans_across() { 0.44 } else { 0.5 })
  card_area(center + @fan_direction() * ((fan_gap * F64(index) - spread / 2.0) * width), width)
}

fn Layout.bench_card_width(self) -> F64 {
  if @is_wide() { @bench.width * 0.37 } else { min(@bench.width * 0.15, @bench.height * 0.58) }
}

pub fn Layout.deck(self) -> Area {
  center = if @is_wide() { @bench.at(0.5, 0.19) } else { @bench.at(0.125, 0.5) }
  card_area(center, @bench_card_width())
}

// The deck slants up and to the left from its bottom card, which has index 0.
pub fn Layout.center_in_deck(self, index: Int) -> Point {
  @deck().center() - Point { x: 0.3, y: 0.5 } * F64(index)
}

pub fn Layout.hand_slot(self, index: Int) -> Area {
  width = @bench_card_width()
  center = if @is_wide() {
    @bench.at(0.5, 0.53)
      + Point { x: F64(index % 2) - 0.5, y: F64(index / 2) * 1.34 } * (width * 1.16)
  } else {
    @bench.at(0.37 + 0.172 * F64(index), 0.5)
  }

  card_area(center, width)
}

pub fn card_area(center: Point, width: F64) -> Area {
  Area.around(center, width, width * card_shape)
}
