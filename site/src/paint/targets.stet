// Lights up the tiles that will take the cards that the player holds.
import browser
import ../floor { Tile }
import ../geometry { Area, Point }
import ../layout { Layout }
import ../prospects { Prospect }
import ./shapes { Pen, fill_box, fill_shape, lamplight, outline_box, write }

// How a tile is marked. One with nothing to tell is either a pile that the cards fit on, or bare.
table Mark | rgb: Str      | fill_opacity: F64 | line_opacity: F64 | is_dashed: Bool {
  warning  | "255 130 100" | 0.18              | 1.0               | false
  rescue   | "255 210 90"  | 0.18              | 1.0               | false
  fit      | "150 240 140" | 0.18              | 1.0               | false
  bare     | "255 244 214" | 0.05              | 0.55              | true
}

// A loss outranks a rescue, since it's the one to be warned of.
fn mark_for(prospect: Prospect) -> Mark {
  if prospect.consequence.pulped > 0 or prospect.consequence.is_dead_end { return :warning }
  if prospect.consequence.points > 0 { return :rescue }
  if prospect.is_bare { :bare } else { :fit }
}

// `aimed` is the tile that the pointer is over.
pub fn paint(pen: Pen, layout: Layout, prospects: [Prospect], aimed: Tile?) {
  unit = layout.unit()
  for prospect in prospects {
    area = layout.tile(prospect.tile).inset(4.0 * unit)
    mark = mark_for(prospect)
    opacity = mark.fill_opacity + if aimed == prospect.tile { 0.2 } else { 0.0 }
    fill_box(pen, area, "rgb({mark.rgb} / {opacity})", radius: 8.0 * unit)
    pen.save()
    if mark.is_dashed { pen.set_line_dash([7.0 * unit, 8.0 * unit]) }
    outline_box(pen, area, "rgb({mark.rgb} / {mark.line_opacity})", 3.0 * unit, radius: 8.0 * unit)
    pen.restore()
  }
}

pub fn paint_captions(pen: Pen, layout: Layout, prospects: [Prospect]) {
  size = max(15.0 * layout.unit(), 11.0)
  for prospect in prospects {
    caption = prospect.consequence.caption() else continue
    tile = layout.tile(prospect.tile)
    for row, line in caption.lines().reversed() {
      center = tile.at(0.5, 1.0) - Point { y: size * (0.9 + 1.7 * F64(row)) }
      label = Area.around(center, size * 6.2, size * 1.6)
      fill_box(pen, label, "rgb({mark_for(prospect).rgb})", radius: size)
      write(pen, line, center, size, "#2a1606")
    }
  }
}

const arrow_shape = "M-10-4V4H0V9L10 0L0-9V-4Z"

// Points at the tile that a hint suggests, from low down so that it hides no card's corner.
pub fn paint_arrow(pen: Pen, layout: Layout, tile: Tile, time: F64) {
  size = layout.card_width() * 0.6
  center = layout.tile(tile).at(0.0, 0.62) + Point { x: size * (0.45 + (time * 5.0).sin() * 0.12) }
  fill_shape(pen, arrow_shape, center, size * 1.2, "#2a1606")
  fill_shape(pen, arrow_shape, center, size, lamplight)
}
