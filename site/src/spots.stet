// The things that a player can point at.
import ./card { Card }
import ./floor { Tile, tiles }
import ./game { Game }
import ./geometry { Area, Point }
import ./layout { Layout }
import ./tableau { hand_size }

pub type Spot = deck | hand(index: Size) | tile(Tile)

pub const all_spots: List<Spot> = tiles.map(tile => Spot.tile(tile))
  + [Spot.deck]
  + List.filled_by(hand_size, index => Spot.hand(index))

pub fn area_of(spot: Spot, layout: Layout) -> Area {
  match spot {
    :deck => layout.deck()
    :hand(index) => layout.hand_slot(index)
    :tile(tile) => layout.tile(tile)
  }
}

// The nearest spot in a direction, favoring those that are in line. At an edge, it's `from`.
pub fn spot_toward(from: Spot, direction: Point, layout: Layout) -> Spot {
  start = area_of(from, layout).center()
  var nearest = from, least = F64.max_value()
  for spot in all_spots {
    offset = area_of(spot, layout).center() - start
    ahead = offset.dot(direction)
    cost = ahead + (offset - direction * ahead).length() * 3.0
    if ahead > layout.deck().width * 0.7 and cost < least { (nearest, least) = (spot, cost) }
  }

  nearest
}

// A spot, and the card there if it has any.
pub data Target { spot: Spot, card: Card? = none }

pub fn tile_under(point: Point, layout: Layout) -> Tile? {
  tiles.first_where(tile => layout.tile(tile).contains(point))
}

pub fn target_under(point: Point, game: Game, layout: Layout) -> Target? {
  // Every point of a tile is that tile, on a screen of any size, and no other point is.
  claim every tile: Tile {
    (result?.spot == Spot.tile(tile)) == (tile_under(point, layout) == tile)
  }

  if tile_under(point, layout) is some(tile) {
    return Target { spot: :tile(tile), card: card_under(point, game.pile(tile), tile, layout) }
  }

  if layout.deck().inset(-8.0).contains(point) { return Target { spot: :deck } }
  for index, card in game.tableau.hand {
    if layout.hand_slot(index).inset(-3.0).contains(point) {
      return Target { spot: :hand(index), card }
    }
  }

  none
}

// Each card owns a strip right across its tile, so that a finger needn't land on the card itself.
fn card_under(point: Point, pile: [Card], tile: Tile, layout: Layout) -> Card? {
  for index in reverse 1..pile.size {
    offset = point - layout.pile_slot(tile, index, pile.size).at(0.0, 0.0)
    if offset.dot(layout.fan_direction()) >= 0.0 { return pile[index] }
  }

  pile.first()
}
