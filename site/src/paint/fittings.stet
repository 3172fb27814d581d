// The door, the pegs and the marks on the bench, which show how the game is going.
import browser
import ../game { Game }
import ../geometry { Area, Point, mix }
import ../layout { Layout }
import ../tableau { hand_size }
import ./shapes { Pen, draw_line, fill_box, glow, lamplight, outline_box, shade_box, write }

// The door has a bolt for each run that it needs, and `swing` goes from 0 to 1 as it opens.
pub fn paint_door(pen: Pen, layout: Layout, game: Game, swing: F64) {
  frame = layout.door()
  edge = frame.width * 0.07
  doorway = Area {
    x: frame.x + edge,
    y: frame.y + edge,
    width: frame.width - edge * 2.0,
    height: frame.height - edge,
  }

  fill_box(pen, frame, "#0a1011", radius: edge)
  if swing > 0.0 {
    shade_box(pen, doorway, ["#fffbe6", lamplight])
    glow(pen, doorway.center(), layout.width * 0.4, "255 220 140", 0.5 * swing)
  }

  leaf = Area { ..doorway, width: doorway.width * mix(1.0, 0.16, swing) }
  shade_box(pen, leaf, ["#6b4a2c", "#48301b"])
  for seam in [0.33, 0.67] {
    draw_line(pen, [leaf.at(seam, 0.0), leaf.at(seam, 1.0)], "#33200f", 1.0)
  }

  if swing > 0.5 { return }

  for bolt in 0..game.room.runs {
    is_drawn = bolt < game.runs_rescued()
    center = leaf.at(if is_drawn { 0.5 } else { 0.88 }, (F64(bolt) + 1.0) / F64(game.room.runs + 1))
    bar = Area.around(center, leaf.width * 0.46, leaf.height * 0.065)
    shade_box(
      pen,
      bar,
      if is_drawn { ["#ffe6a8", "#d19a2e"] } else { ["#c3ccd0", "#59666b"] },
      radius: edge * 0.4,
    )
  }
}

// A run beyond the door's need gets a peg too.
pub fn paint_pegs(pen: Pen, layout: Layout, game: Game) {
  length = layout.wall.height * 0.17
  for run in 0..max(game.room.runs, game.runs_rescued()) {
    peg = Area.around(layout.peg(run) + Point { y: length * 0.1 }, length * 0.32, length)
    shade_box(pen, peg, ["#e8c58c", "#b98b4e"], radius: length * 0.1)
    draw_line(pen, [peg.at(0.0, 0.42), peg.at(1.0, 0.42)], "#59666b", length * 0.09)
  }
}

// The places for the deck and the hand, and their labels.
pub fn paint_bench_marks(pen: Pen, layout: Layout, game: Game) {
  deck = layout.deck()
  for slot in List.filled_by(hand_size, index => layout.hand_slot(index)) + [deck] {
    fill_box(pen, slot.inset(1.0), "rgb(0 0 0 / 0.22)", radius: slot.width * 0.08)
    outline_box(pen, slot.inset(1.0), "rgb(255 230 190 / 0.14)", 1.5, radius: slot.width * 0.08)
  }

  size = max(deck.width * 0.155, 10.0)
  left = game.tableau.deck.size
  ink = "#d9c3a0"
  if layout.is_wide() {
    write(pen, "{left} left", deck.at(0.5, 1.0) + Point { y: size * 1.4 }, size, ink)
    under_hand = Point { x: deck.center().x, y: layout.hand_slot(hand_size - 1).bottom() }
    write(pen, "Your hand", under_hand + Point { y: size * 1.3 }, size, ink)
  } else {
    beside = deck.at(1.0, 0.5) + Point { x: size * 1.6 }
    write(pen, "{left}", beside - Point { y: size * 0.6 }, size * 1.2, ink)
    write(pen, "left", beside + Point { y: size * 0.6 }, size, ink)
  }
}

// The deck says how many cards a draw would bring, whenever one is allowed.
pub fn paint_draw_label(pen: Pen, layout: Layout, game: Game) {
  if not game.allows(:draw) { return }
  size = max(layout.deck().width * 0.18, 11.0)
  center = layout.center_in_deck(game.tableau.deck.size - 1)
  fill_box(pen, Area.around(center, size * 4.8, size * 1.8), lamplight, radius: size)
  write(
    pen,
    "Draw {min(hand_size - game.tableau.hand.size, game.tableau.deck.size)}",
    center,
    size,
    "#2a1606",
  )
}
