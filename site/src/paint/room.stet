// The parts of the picture that stay still: the wall, the pipe, the tiles and the bench.
import browser
import ../floor { Floor, Tile, column_of, highest, row_of, tile_at, tile_name, tiles }
import ../geometry { Area, Point, mix }
import ../layout { Layout }
import ../rooms { Room }
import ./decor { Flooring }
import ./shapes {
  Pen, draw_line, fill_box, fill_disc, glow, outline_box, scatter, shade_box, write,
}

pub fn paint(pen: Pen, layout: Layout, room: Room, floor: Floor) {
  fill_box(pen, layout.floor, "#1b1512")
  for tile in tiles { paint_tile(pen, layout, room, floor, tile) }
  glow(pen, layout.floor.center(), layout.floor.width * 0.6, "255 214 150", 0.1)
  paint_bench(pen, layout)
  decor.paint_wall(pen, layout, room)
  paint_pipe(pen, layout, floor.leak())
  paint_line(pen, layout)
}

// A higher tile is paler and thicker, and shades the lower ones beside it.
fn paint_tile(pen: Pen, layout: Layout, room: Room, floor: Floor, tile: Tile) {
  unit = layout.unit()
  height = floor.heights[tile]
  share = F64(height) / F64(highest)
  Flooring { low_hue, high_hue, saturation } = decor.flooring(room)
  hue = mix(low_hue, high_hue, share)
  lightness = mix(17.0, 54.0, share)
  slab = layout.tile(tile).inset(1.5 * unit)
  top = top_of(layout, floor, tile)

  fill_box(pen, slab, "hsl({hue} {saturation - 2.0}% {lightness * 0.52}%)", radius: 7.0 * unit)
  shades = [
    "hsl({hue} {saturation}% {lightness + 2.0}%)",
    "hsl({hue} {saturation + 2.0}% {lightness - 2.0}%)",
  ]
  shade_box(pen, top, [shades[0], shades[1]], radius: 7.0 * unit)
  outline_box(pen, top.inset(unit), "rgb(255 230 190 / 0.1)", unit, radius: 6.0 * unit)
  decor.paint_pattern(pen, room, top, tile % 2 == 0, unit)
  paint_wear(pen, top, tile, unit)
  paint_shadows(pen, top, floor, tile, unit)
  ink = if height > 6 { "#33200f" } else { "#f0dcc0" }
  for (text, center) in labels(layout, floor, tile) {
    write(pen, text, center, label_size(layout), ink)
  }
}

// A tile's upper face. A higher tile is thicker, so more of its edge shows below that.
fn top_of(layout: Layout, floor: Floor, tile: Tile) -> Area {
  slab = layout.tile(tile).inset(1.5 * layout.unit())
  thickness = mix(1.0, 12.0, F64(floor.heights[tile]) / F64(highest)) * layout.unit()
  Area { ..slab, height: slab.height - thickness }
}

pub fn label_size(layout: Layout) -> F64 { max(12.0 * layout.unit(), 8.5) }

// A tile's name and height, and their centers. They go in whichever margin the cards leave free.
pub fn labels(layout: Layout, floor: Floor, tile: Tile) -> List<(Text, Point)> {
  (top, size, height) = (top_of(layout, floor, tile), label_size(layout), floor.heights[tile])
  corner = Point { x: top.x + size, y: top.bottom() - size * 0.75 }
  if layout.fans_across() {
    [("{tile_name(tile)} ▴{height}", corner + Point { x: size * 1.3 })]
  } else {
    [(tile_name(tile), Point { ..corner, y: top.y + size }), ("▴{height}", corner)]
  }
}

fn paint_wear(pen: Pen, top: Area, tile: Tile, unit: F64) {
  for speck in 0..60 {
    center = top.inset(4.0 * unit).at(scatter(tile, speck), scatter(tile + 20, speck))
    color = if speck % 2 == 0 { "rgb(0 0 0 / 0.08)" } else { "rgb(255 235 200 / 0.06)" }
    fill_disc(pen, center, mix(0.5, 2.2, scatter(tile + 40, speck)) * unit, color)
  }

  if scatter(tile, 99) < 0.3 {
    start = mix(0.1, 0.7, scatter(tile, 98))
    crack = List.filled_by(5, i => top.at(start + scatter(tile, i) * 0.05 * F64(i), 0.09 * F64(i)))
    draw_line(pen, crack, "rgb(20 10 5 / 0.35)", unit)
  }
}

fn paint_shadows(pen: Pen, top: Area, floor: Floor, tile: Tile, unit: F64) {
  (column, row) = (column_of(tile), row_of(tile))
  from_behind = step_up(floor, tile, tile_at(column, row - 1)) * 5.0 * unit
  shade_box(pen, Area { ..top, height: from_behind }, ["rgb(10 5 0 / 0.45)", "rgb(10 5 0 / 0)"])
  from_left = step_up(floor, tile, tile_at(column - 1, row)) * 3.0 * unit
  for layer in 1..=4 {
    fill_box(pen, Area { ..top, width: from_left * F64(layer) / 4.0 }, "rgb(10 5 0 / 0.08)")
  }
}

// How much higher a neighbor is. Where there's none, it's the wall.
fn step_up(floor: Floor, tile: Tile, neighbor: Tile?) -> F64 {
  other = neighbor else return 5.0
  F64(max(floor.heights[other] - floor.heights[tile], 0))
}

fn paint_bench(pen: Pen, layout: Layout) {
  bench = layout.bench
  fill_box(pen, bench, "#17100b")
  for i in 0..3 {
    share = F64(i) / 3.0
    plank = if layout.is_wide() {
      Area { ..bench, x: bench.at(share, 0.0).x, width: bench.width / 3.0 }
    } else {
      Area { ..bench, y: bench.at(0.0, share).y, height: bench.height / 3.0 }
    }

    fill_box(pen, plank.inset(0.7), "hsl(26 30% {mix(16.0, 20.0, scatter(i, 5))}%)", radius: 2.0)
    for grain in 0..9 {
      (side, start) = (scatter(i, grain), scatter(grain, i) * 0.6)
      ends = if layout.is_wide() {
        [plank.at(side, start), plank.at(side, start + 0.4)]
      } else {
        [plank.at(start, side), plank.at(start + 0.4, side)]
      }

      draw_line(pen, ends, "rgb(0 0 0 / 0.13)", 1.0)
    }
  }
}

fn paint_pipe(pen: Pen, layout: Layout, leak: Tile) {
  crack = layout.crack(leak)
  bore = layout.wall.height * 0.1
  copper: [Str; 4] = ["#7a4526", "#e0a06a", "#a05f34", "#47260f"]
  length = layout.along_line(1.0).x
  shade_box(pen, Area { x: 0.0, y: crack.y - bore / 2.0, width: length, height: bore }, copper)
  for x in [bore, crack.x - bore, crack.x + bore, length] {
    shade_box(
      pen,
      Area.around(Point { x, y: crack.y }, bore * 0.8, bore * 1.5),
      copper,
      radius: 2.0,
    )
  }

  glow(pen, crack, bore * 1.6, "80 200 180", 0.65)
  split = Area.around(crack, bore * 0.5, bore)
  zigzag = [split.at(0.6, 0.1), split.at(0.1, 0.4), split.at(0.9, 0.6), split.at(0.4, 1.0)]
  draw_line(pen, zigzag, "#0c1a1c", bore * 0.16)
}

fn paint_line(pen: Pen, layout: Layout) {
  draw_line(pen, List.filled_by(33, i => layout.along_line(F64(i) / 32.0)), "#c9b791", 1.5)
  fill_disc(pen, layout.along_line(1.0), 3.0, "#8b8f8c")
}
