// The puddle, and the drip that feeds it.
import browser
import math { tau }
import ../floor { Floor }
import ../geometry { Area, Point, mix }
import ../layout { Layout }
import ../puddle { pools }
import ./room { label_size, labels }
import ./shapes { Pen, drop_shape, fill_shape, scatter, set_font, stroke }

const seconds_between_drips = 1.7

// The pools overlap, so they're painted solid and then made translucent all at once. That needs a
// canvas with nothing else on it yet.
pub fn paint(pen: Pen, layout: Layout, floor: Floor, water: F64, time: F64) {
  unit = layout.unit()
  pen.save()
  pen.begin_path()
  pen.rect(layout.floor.x, layout.floor.y, layout.floor.width, layout.floor.height)
  pen.clip()

  pen.begin_path()
  for pool in pools(floor, water, layout) { trace_pool(pen, pool.inset(-unit), unit, time) }
  stroke(pen, "#c9f4fb", 4.0 * unit)
  depths = pen.create_linear_gradient(0, layout.floor.y, 0, layout.floor.bottom())
  depths.add_color_stop(0, "#1287b8")
  depths.add_color_stop(1, "#1aaecb")
  pen.fill_style = depths
  pen.fill()

  pen.global_composite_operation = :source_atop
  paint_glints(pen, layout, time)
  paint_rings(pen, landing(layout, floor), unit, time)

  pen.global_composite_operation = :destination_in
  pen.fill_style = "rgb(0 0 0 / 0.66)"
  pen.fill_rect(layout.floor.x, layout.floor.y, layout.floor.width, layout.floor.height)
  pen.restore()
}

// The water dims the labels beneath it, so those of the tiles that it has reached go on top too.
pub fn paint_labels(pen: Pen, layout: Layout, floor: Floor) {
  size = label_size(layout)
  set_font(pen, size)
  pen.line_width = size * 0.3
  pen.line_join = :round
  pen.stroke_style = "#06222c"
  pen.fill_style = "#f2fbff"
  var reached = floor.puddle
  if floor.creep > 0 and floor.next_tile() is some(next) { reached.push(next) }
  for tile in reached {
    for (text, center) in labels(layout, floor, tile) {
      pen.stroke_text(text, center.x, center.y)
      pen.fill_text(text, center.x, center.y)
    }
  }
}

// Goes clockwise round a rounded box, in short steps that `lap` can push about.
fn trace_pool(pen: Pen, pool: Area, unit: F64, time: F64) {
  radius = min(42.0 * unit, min(pool.width, pool.height) / 2.0)
  core = pool.inset(radius)
  corners = [core.at(1.0, 1.0), core.at(0.0, 1.0), core.at(0.0, 0.0), core.at(1.0, 0.0)]
  var edge = List<Point>()
  for quarter, corner in corners {
    for i in 0..=6 {
      edge.push(corner + heading((F64(quarter) + F64(i) / 6.0) / 4.0) * radius)
    }

    start = corner + heading(F64(quarter + 1) / 4.0) * radius
    side = corners[(quarter + 1) % 4] - corner
    steps = (side.length() / (14.0 * unit)).to_int_clamped(1, 60)
    for i in 1..steps { edge.push(start + side * (F64(i) / F64(steps))) }
  }

  for i, point in edge {
    moved = lap(point, unit, time)
    if i == 0 { pen.move_to(moved.x, moved.y) } else { pen.line_to(moved.x, moved.y) }
  }

  pen.close_path()
}

fn heading(turns: F64) -> Point { Point { x: (turns * tau).cos(), y: (turns * tau).sin() } }

// How far the shore is pushed depends only on where it is, so pools agree wherever they meet.
fn lap(point: Point, unit: F64, time: F64) -> Point {
  (x, y) = (point.x / unit, point.y / unit)
  point
    + Point {
      x: (y * 0.045 + time * 0.8).sin() * 3.0 + (y * 0.021 + x * 0.013 - time * 0.5).sin() * 3.0,
      y: (x * 0.04 - time * 0.7).sin() * 3.0 + (x * 0.017 + y * 0.02 + time * 0.4).sin() * 3.0,
    } * unit
}

fn paint_glints(pen: Pen, layout: Layout, time: F64) {
  unit = layout.unit()
  for glint in 0..90 {
    phase = time * mix(0.5, 1.0, scatter(glint, 1)) + F64(glint)
    start = layout.floor.at(scatter(glint, 2), scatter(glint, 3))
      + Point { x: phase.cos() * 12.0 * unit }
    length = mix(16.0, 46.0, scatter(glint, 4)) * unit
    pen.begin_path()
    pen.move_to(start.x, start.y)
    pen.bezier_curve_to(
      start.x + length * 0.4,
      start.y - 6.0 * unit,
      start.x + length * 0.6,
      start.y + 6.0 * unit,
      start.x + length,
      start.y,
    )
    stroke(pen, "rgb(200 245 255 / {(0.22 + 0.22 * phase.sin()).to_fixed(2)})", 2.0 * unit)
  }
}

fn landing(layout: Layout, floor: Floor) -> Point { layout.tile(floor.leak()).at(0.5, 0.45) }

fn paint_rings(pen: Pen, center: Point, unit: F64, time: F64) {
  cycle = time / seconds_between_drips
  for ring in 0..6 {
    age = (cycle - cycle.floor() + F64(ring / 2) - F64(ring % 2) * 0.2) / 3.0
    if age <= 0.0 { continue }
    radius = age * 240.0 * unit
    pen.begin_path()
    pen.ellipse(center.x, center.y, radius, radius * 0.7, 0, 0, tau)
    stroke(pen, "rgb(220 250 255 / {(0.8 * (1.0 - age) * (1.0 - age)).to_fixed(2)})", 2.0 * unit)
  }
}

// A drop swells under the crack, and lands just as a new ring starts.
pub fn paint_drip(pen: Pen, layout: Layout, floor: Floor, time: F64) {
  cycle = time / seconds_between_drips
  age = cycle - cycle.floor()
  fall = max(age - 0.8, 0.0) / 0.2
  size = min(age / 0.8, 1.0) * 15.0 * layout.unit()
  start = layout.crack(floor.leak()) + Point { y: layout.wall.height * 0.05 + size * 0.4 }
  fill_shape(
    pen,
    drop_shape,
    start + (landing(layout, floor) - start) * (fall * fall),
    size,
    "#b5ecf8",
  )
}
