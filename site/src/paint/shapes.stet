// Shorthand for the shapes that the other painters use most.
import browser
import math { tau }
import ../geometry { Area, Point }

pub type Pen = CanvasRenderingContext2D

pub const serif = `Cambria, "Times New Roman", "Liberation Serif", serif`
pub const sans = `system-ui, "Liberation Sans", sans-serif`

// The color of whatever calls for the player's eye, which is --lamp in style.css.
pub const lamplight = "#ffd27a"

pub fn trace_box(pen: Pen, area: Area, radius: F64) {
  pen.begin_path()
  pen.round_rect(area.x, area.y, area.width, area.height, max(radius, 0.0))
}

pub fn fill_box(pen: Pen, area: Area, color: Str, radius: F64 = 0.0) {
  trace_box(pen, area, radius)
  pen.fill_style = color
  pen.fill()
}

pub fn outline_box(pen: Pen, area: Area, color: Str, width: F64, radius: F64 = 0.0) {
  trace_box(pen, area, radius)
  stroke(pen, color, width)
}

// Fills a box with colors that blend from its top to its bottom.
pub fn shade_box(pen: Pen, area: Area, colors: [Str], radius: F64 = 0.0) {
  shades = pen.create_linear_gradient(0, area.y, 0, area.bottom())
  for i, color in colors { shades.add_color_stop(F64(i) / F64(colors.size - 1), color) }
  trace_box(pen, area, radius)
  pen.fill_style = shades
  pen.fill()
}

pub fn fill_disc(pen: Pen, center: Point, radius: F64, color: Str) {
  pen.begin_path()
  pen.arc(center.x, center.y, max(radius, 0.0), 0, tau)
  pen.fill_style = color
  pen.fill()
}

pub const drop_shape = "M0-11C3-6 8-2 8 3A8 8 0 0 1-8 3C-8-2-3-6 0-11Z"

// A shape is an SVG path, about 20 across.
pub fn fill_shape(pen: Pen, shape: Str, center: Point, size: F64, color: Str) {
  pen.save()
  pen.translate(center.x, center.y)
  pen.scale(size / 20.0, size / 20.0)
  pen.fill_style = color
  pen.fill(Path2D(shape), :nonzero)
  pen.restore()
}

// A soft patch of light or stain. `rgb` is its color's three numbers.
pub fn glow(pen: Pen, center: Point, radius: F64, rgb: Str, opacity: F64) {
  shades = pen.create_radial_gradient(center.x, center.y, 0, center.x, center.y, radius)
  shades.add_color_stop(0, "rgb({rgb} / {opacity.to_fixed(3)})")
  shades.add_color_stop(1, "rgb({rgb} / 0)")
  pen.fill_style = shades
  pen.fill_rect(center.x - radius, center.y - radius, radius * 2.0, radius * 2.0)
}

pub fn draw_line(pen: Pen, points: [Point], color: Str, width: F64) {
  pen.begin_path()
  for point in points { pen.line_to(point.x, point.y) }
  stroke(pen, color, width)
}

pub fn stroke(pen: Pen, color: Str, width: F64) {
  pen.stroke_style = color
  pen.line_width = width
  pen.line_cap = :round
  pen.line_join = :round
  pen.stroke()
}

pub fn set_font(pen: Pen, size: F64, family: Str = sans) {
  pen.font = "bold {size.to_fixed(1)}px {family}"
  pen.text_align = :center
  pen.text_baseline = :middle
}

pub fn write(pen: Pen, text: Str, center: Point, size: F64, color: Str) {
  set_font(pen, size)
  pen.fill_style = color
  pen.fill_text(text, center.x, center.y)
}

// A number from 0 to 1 that looks random, but is the same in every frame.
pub fn scatter(thing: Int, part: Int) -> F64 {
  noise = (F64(thing) * 12.9898 + F64(part) * 78.233 + 1.0).sin() * 43758.5453
  noise - noise.floor()
}
