// Where each card of a game comes to rest on the canvas.
import ./card { Card }
import ./floor { tiles }
import ./game { Game }
import ./geometry { Area, Point }
import ./layout { Layout, card_area, card_shape }
import ./tableau { run_length }

// `angle` is in radians, clockwise.
pub data Pose {
  card: Card,
  area: Area,
  angle: F64 = 0.0,
  is_face_up: Bool = true,
  is_lifted: Bool = false,
}

// Every card's pose, from the back of the picture to the front.
pub fn poses(game: Game, layout: Layout) -> List<Pose> {
  var all = List<Pose>()
  for tile in tiles {
    for card in game.tableau.pulp[tile] {
      spot = layout.tile(tile).at(0.5 + wobble(card) * 0.15, 0.5 + wobble(card * 7) * 0.1)
      all.push(Pose { card, area: card_area(spot, layout.card_width()), angle: wobble(card * 3) })
    }
  }

  for index, card in game.tableau.deck {
    center = layout.center_in_deck(index)
    all.push(Pose { card, area: card_area(center, layout.deck().width), is_face_up: false })
  }

  for tile, pile in game.tableau.piles {
    for index, card in pile {
      all.push(Pose {
        card,
        area: layout.pile_slot(tile, index, pile.size),
        angle: wobble(card) * 0.022,
      })
    }
  }

  for index, card in game.tableau.hand { all.push(Pose { card, area: layout.hand_slot(index) }) }
  for index, card in game.tableau.line { all.push(hanging(card, index, layout)) }
  all
}

// Raises the cards that the player holds above the rest, and moves them as far as they're dragged.
pub fn with_lifted(resting: [Pose], lifted: [Card], carried_by: Point) -> List<Pose> {
  raised = resting.filter(pose => lifted.has(pose.card)).map(pose => {
    center = pose.area.center() + carried_by - Point { y: pose.area.width * 0.12 }
    Pose { ..pose, area: card_area(center, pose.area.width * 1.06), is_lifted: true }
  })

  resting.filter(pose => not lifted.has(pose.card)) + raised
}

// A rescued run hangs from its peg like a fan.
fn hanging(card: Card, index: Int, layout: Layout) -> Pose {
  room = (layout.peg(1).x - layout.peg(0).x) * if layout.is_wide() { 0.44 } else { 0.56 }
  width = min(layout.wall.height * 0.34, room)
  from_middle = F64(index % run_length) - F64(run_length - 1) / 2.0
  angle = from_middle * if layout.is_wide() { -0.13 } else { -0.06 }
  down = Point { x: -angle.sin(), y: angle.cos() } * (width * card_shape * 0.52)
  aside = Point { x: from_middle * width * if layout.is_wide() { 0.14 } else { 0.05 } }
  Pose { card, area: card_area(layout.peg(index / run_length) + down + aside, width), angle }
}

// From -1 to 1. Cards that are laid by hand never lie quite straight.
fn wobble(seed: Int) -> F64 { (F64(seed) * 2.4).sin() }
