// The uneven floor, and the puddle that spreads over it.
import random

pub const columns = 5
pub const rows = 4
pub const tile_count = 20
pub const highest = 9

// The water takes this many moves to creep across a tile.
pub const moves_per_tile = 3

// Tiles are numbered in reading order, starting at the wall.
pub type Tile = Int where 0 <= it < tile_count
pub type Height = Int where 0 <= it <= highest

pub const tiles: List<Tile> = List.filled_by(tile_count, tile => tile)

pub fn column_of(tile: Tile) -> Int { tile % columns }
pub fn row_of(tile: Tile) -> Int { tile / columns }

pub fn tile_at(column: Int, row: Int) -> Tile? {
  if 0 <= column < columns and 0 <= row < rows { row * columns + column } else { none }
}

// A tile's name is a letter for its column and a number for its row, as in "B3".
pub fn tile_name(tile: Tile) -> Text { "{Char(u8('A' + column_of(tile)))}{row_of(tile) + 1}" }

fn distance(a: Tile, b: Tile) -> Int {
  (column_of(a) - column_of(b)).abs() + (row_of(a) - row_of(b)).abs()
}

pub fn share_a_side(a: Tile, b: Tile) -> Bool {
  // In rows of five, the later tile is below the earlier, or next to it unless it starts a row.
  spec earlier = min(a, b)
  spec later = max(a, b)
  claim result == (later == earlier + 5 or (later == earlier + 1 and later % 5 != 0))

  distance(a, b) == 1
}

pub type Floor {
  pub readonly heights: [Height; tile_count],
  // The tiles that are under water, in the order that it covered them.
  pub readonly puddle: List<Tile>,
  // How many moves the water has spent on the tile that it'll cover next.
  pub readonly creep: Int where 0 <= it < moves_per_tile = 0,
}
  // The puddle is in one piece, since each tile but the leak's touches one that was wet before it.
  claim @puddle.size >= 1
  claim every later in 1..@puddle.size {
    any earlier in 0..later { share_a_side(@puddle[earlier], @puddle[later]) }
  }
  // No tile is flooded twice.
  claim @puddle.size == tiles.count(tile => @puddle.has(tile))

pub fn Floor.new(heights: [Height; tile_count], leak: Tile) -> Floor {
  Floor { heights, puddle: [leak] }
}

// The leak is by the wall. The floor tends to rise away from it, but has ridges and hollows.
pub fn Floor.uneven(edit rng: random.Rng) -> Floor {
  leak = rng.below(columns)
  var heights: [Height; tile_count] = [0; tile_count]
  for tile in 0..tile_count {
    if tile != leak {
      heights[tile] = 1 + distance(tile, leak) * 2 / 3 + rng.below(5)
    }
  }

  Floor(heights, leak)
}

pub fn Floor.leak(self) -> Tile { @puddle[0] }

pub fn Floor.is_flooded(self, tile: Tile) -> Bool {
  claim result == any wet in @puddle { wet == tile }

  @puddle.has(tile)
}

pub fn Floor.dry_count(self) -> Int {
  claim result == 20 - @puddle.size

  tiles.count(tile => not @is_flooded(tile))
}

// How much water has come in. A tile holds `moves_per_tile` of it.
pub fn Floor.water(self) -> Int { @puddle.size * moves_per_tile + @creep }

pub fn Floor.is_shore(self, tile: Tile) -> Bool {
  claim result
    == (not @is_flooded(tile) and any wet: Tile { @is_flooded(wet) and share_a_side(wet, tile) })

  not @is_flooded(tile) and @puddle.any(wet => share_a_side(wet, tile))
}

// The tile that the water is creeping over. Of equally low ones, it's the first in reading order.
pub fn Floor.next_tile(self) -> Tile? {
  claim if result is some(next) {
    @is_shore(next) and every tile: Tile { not @is_shore(tile) or @heights[next] <= @heights[tile] }
  }

  claim if result is some(next) {
    every tile: Tile {
      if @is_shore(tile) and @heights[tile] == @heights[next] { next <= tile }
    }
  }

  claim (result is none) == every tile: Tile { @is_flooded(tile) }

  shore = tiles.filter(tile => @is_shore(tile))

  // The shore is in reading order, and min_by takes the first of the lowest.
  prove every later in 0..shore.size {
    every earlier in 0..later { shore[earlier] < shore[later] }
  }

  shore.min_by(tile => @heights[tile])
}

// Whether this is the floor one move after `before`. The water takes three moves to cover a tile.
pub spec fn Floor.is_one_move_after(self, before: Floor) -> Bool {
  @heights == before.heights and match before.next_tile() {
    some(next) if before.creep == 2 => @puddle == before.puddle + [next] and @creep == 0
    some(_) => @puddle == before.puddle and @creep == before.creep + 1
    none => @puddle == before.puddle and @creep == before.creep
  }
}

// Lets in one move's worth of water.
pub fn Floor.spread(edit self) {
  claim @heights == old @heights
  claim @is_one_move_after(old self)

  // The water always gains, until there's no floor left for it.
  claim @water() == old @water() + 1 or every tile: Tile { (old self).is_flooded(tile) }

  // It never draws back, and it only ever takes the lowest tile that it touches.
  claim every tile: Tile {
    if (old self).is_flooded(tile) { @is_flooded(tile) }
  }

  claim every tile: Tile {
    if @is_flooded(tile) and not (old self).is_flooded(tile) {
      (old self).is_shore(tile) and every other: Tile {
        not (old self).is_shore(other) or @heights[tile] <= @heights[other]
      }
    }
  }

  next = @next_tile() else return
  if @creep + 1 < moves_per_tile {
    @creep += 1
  } else {
    spec before = @puddle
    @puddle.push(next)
    proof count_differs_at(tiles, next, tile => before.has(tile), tile => @puddle.has(tile))
    @creep = 0
  }
}

// The player is warned of this many tiles.
pub const tiles_forecast = 3

// A tile goes under at the end of this many more moves.
pub data Warning { tile: Tile, moves: Int }

// The next `count` tiles to go under, or all the dry ones if there are fewer.
pub fn Floor.forecast(self, count: Int) -> List<Warning> {
  var future = copy self, warnings = List<Warning>(), moves = 0
  while warnings.size < count {
    tile = future.next_tile() else break
    future.spread()
    moves += 1
    if future.is_flooded(tile) { warnings.push(Warning { tile, moves }) }
  }

  warnings
}
