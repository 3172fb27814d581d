// How a card looks at each stage. A card is painted 100 wide and 140 high, about the origin.
import browser
import math { tau }
import ../card { Card, Face, Suit, Wetness }
import ../geometry { Area, Point, mix }
import ./shapes {
  Pen, draw_line, drop_shape, fill_box, fill_shape, glow, lamplight, outline_box, scatter, serif,
  set_font, shade_box, stroke,
}

const sheet = Area { x: -50.0, y: -70.0, width: 100.0, height: 140.0 }
const corner_radius = 8.0
const washed_ink = "#3f6672"

// These shapes are SVG paths, about 20 across.
table pip_shape(suit: Suit) -> Str {
  :spades   => "M0-10C3-5 9.5-2 9.5 3C9.5 7.5 3.5 8.5 1 4.5Q1.5 8.5 4 10H-4Q-1.5 8.5-1 4.5C-3.5 8.5-9.5 7.5-9.5 3C-9.5-2-3-5 0-10Z"
  :hearts   => "M0 10C-3 5-10 1-10-4.5C-10-10.5-2-11.5 0-5C2-11.5 10-10.5 10-4.5C10 1 3 5 0 10Z"
  :clubs    => "M-2.8-1.6A4.7 4.7 0 1 1 2.8-1.6A4.7 4.7 0 1 1 1 4Q1.5 8.5 4 10H-4Q-1.5 8.5-1 4A4.7 4.7 0 1 1-2.8-1.6Z"
  :diamonds => "M0-10.5Q3.5-4.5 8.5 0Q3.5 4.5 0 10.5Q-3.5 4.5-8.5 0Q-3.5-4.5 0-10.5Z"
}

const waves_shape = "M-9-6Q-4.5-11 0-6T9-6M-9 1Q-4.5-4 0 1T9 1M-9 8Q-4.5 3 0 8T9 8"
const king_shape = "M-10 5L-12-6L-5-1L0-9L5-1L12-6L10 5ZM-10 6.5H10V9H-10Z"

const queen_shape =
  "M-9 5L-12-4L-6 0L-5-7L-2-1L0-9L2-1L5-7L6 0L12-4L9 5Q0 2-9 5ZM-9 6.5Q0 3.5 9 6.5V9Q0 6-9 9Z"

const jack_shape = "M-8 5Q-8-3-14-1Q-10-10-3-1Q-3-7 1-11Q2-5 3-1Q10-10 14-1Q8-3 8 5ZM-9 6.5H9V9H-9Z"

// `lift` is 0 for a card that's lying down, and 1 for one that's held.
pub fn paint_shadow(pen: Pen, lift: F64) {
  for layer in 1..=3 {
    spread = F64(layer) * mix(1.0, 2.2, lift)
    shadow = Area { ..sheet, y: sheet.y + mix(2.0, 11.0, lift) }.inset(-spread)
    fill_box(pen, shadow, "rgb(8 4 0 / 0.13)", radius: corner_radius + spread)
  }
}

pub fn paint_halo(pen: Pen, lift: F64) {
  fill_box(pen, sheet.inset(-4.5 * lift), lamplight, radius: corner_radius + 4.0)
}

pub fn paint_back(pen: Pen) {
  fill_box(pen, sheet, "#eadfc6", radius: corner_radius)
  fill_box(pen, sheet.inset(6.0), "#1d4f5e", radius: 4.0)
  pen.begin_path()
  for row in 0..10 {
    for column in 0..4 - row % 2 {
      x = F64(column * 20 + row % 2 * 10 - 30)
      y = F64(row * 12 - 58)
      pen.move_to(x + 9.0, y)
      pen.arc(x, y, 9, 0, tau / 2.0)
    }
  }

  stroke(pen, "#5aa7b8", 1.6)
}

pub fn paint_face(pen: Pen, card: Card, wetness: Wetness) {
  face = Face.of(card, wetness)
  match wetness {
    :dry => paint_dry(pen, face)
    :damp => paint_damp(pen, card, face)
    :soaked => paint_soaked(pen, card)
    :pulp => paint_pulp(pen, card)
  }
}

// The marks are along both the left edge and the top, since a pile may fan out either way.
const index_spot = Point { x: -31.0, y: -50.0 }
const mark_spots: [Point; 2] = [Point { x: -32.0, y: -17.0 }, Point { x: 31.0, y: -52.0 }]
const emblem_spot = Point { x: 16.0, y: 32.0 }

fn paint_dry(pen: Pen, face: Face) {
  ink = if face.suit.is_red { "#c4232c" } else { "#1b1a20" }
  paint_paper(pen, "#fffaf0", "#f3e8cf")
  paint_index(pen, face, ink)
  for spot in mark_spots { fill_shape(pen, pip_shape(face.suit), spot, 22.0, ink) }
  fill_shape(pen, pip_shape(face.suit), emblem_spot, 46.0, ink)
  if headwear(face) is some(hat) {
    fill_shape(pen, hat, emblem_spot - Point { y: 42.0 }, 34.0, "#c6952f")
  }
}

fn headwear(face: Face) -> Str? {
  match face.rank {
    11 => jack_shape
    12 => queen_shape
    13 => king_shape
    else => none
  }
}

// The suit has run, and left the same stain whichever it was.
fn paint_damp(pen: Pen, card: Card, face: Face) {
  paint_paper(pen, "#dfe9e2", "#b4d0cf")
  glow(pen, emblem_spot, 33.0, "63 102 114", 0.6)
  for drip in 0..4 {
    start = emblem_spot + Point { x: F64(drip) * 10.0 - 15.0 }
    end = start + Point { y: mix(18.0, 34.0, scatter(card, drip)) }
    draw_line(pen, [start, end], "rgb(63 102 114 / 0.2)", 5.0)
  }

  tide = List.filled_by(9, i => Point { x: F64(i) * 12.0 - 48.0, y: -6.0 + 9.0 * scatter(card, i) })
  draw_line(pen, tide, "rgb(63 102 114 / 0.16)", 3.0)
  paint_index(pen, face, washed_ink)
  for spot in mark_spots { fill_shape(pen, drop_shape, spot, 19.0, "#3d9ab5") }
}

fn paint_soaked(pen: Pen, card: Card) {
  paint_paper(pen, "#6db7d6", "#3f86b5")
  for stain in 0..4 {
    center = sheet.inset(26.0).at(scatter(card, stain), scatter(stain, card))
    glow(pen, center, 25.0, if stain % 2 == 0 { "20 60 110" } else { "225 245 255" }, 0.3)
  }

  paint_waves(pen, index_spot, 22.0)
  paint_waves(pen, emblem_spot, 42.0)
}

fn paint_waves(pen: Pen, center: Point, size: F64) {
  pen.save()
  pen.translate(center.x, center.y)
  pen.scale(size / 20.0, size / 20.0)
  pen.stroke_style = "#f2fbff"
  pen.line_width = 2.8
  pen.stroke(Path2D(waves_shape))
  pen.restore()
}

// Pulp is a raft of ragged scraps.
fn paint_pulp(pen: Pen, card: Card) {
  for scrap in 0..12 {
    center = sheet.inset(22.0).at(scatter(card, scrap), scatter(scrap, card + 60) * 0.7 + 0.15)
    size = mix(20.0, 4.0, F64(scrap) / 12.0)
    pen.begin_path()
    for corner in 0..9 {
      angle = F64(corner) / 9.0 * tau
      reach = size * mix(0.45, 1.1, scatter(card + corner, scrap))
      pen.line_to(center.x + angle.cos() * reach, center.y + angle.sin() * reach)
    }

    pen.fill_style = if scrap % 3 == 0 {
      "rgb(205 220 212 / 0.55)"
    } else {
      "rgb(140 180 186 / 0.5)"
    }

    pen.fill()
  }
}

fn paint_paper(pen: Pen, top: Str, bottom: Str) {
  shade_box(pen, sheet, [top, bottom], radius: corner_radius)
  outline_box(pen, sheet, "rgb(30 20 10 / 0.45)", 1.2, radius: corner_radius)
}

fn paint_index(pen: Pen, face: Face, ink: Str) {
  set_font(pen, 37.0, family: serif)
  pen.fill_style = ink
  pen.fill_text(face.index(), index_spot.x, index_spot.y, 30.0)
}
