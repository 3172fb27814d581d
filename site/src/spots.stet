// The things that a player can point at.
import ./card { Card }
import ./floor { Tile, tiles }
import ./game { Game }
import ./geometry { Area, Point }
import ./layout { Layout }

pub type Spot = deck | hand(index: Size) | tile(Tile)

pub fn area_of(spot: Spot, layout: Layout) -> Area {
  match spot {
    :deck => layout.deck()
    :hand(index) => layout.hand_slot(index)
    :tile(tile) => layout.tile(tile)
  }
}

// A spot, and the card there if it has any.
pub data Target { spot: Spot, card: Card? = none }

pub fn tile_under(point: Point, layout: Layout) -> Tile? {
  tiles.first_where(tile => layout.tile(tile).contains(point))
}

pub fn target_under(point: Point, game: Game, layout: Layout) -> Target? {
  if layout.deck().inset(-8.0).contains(point) { return Target { spot: :deck } }
  for index, card in game.tableau.hand {
    if layout.hand_slot(index).inset(-3.0).contains(point) {
      return Target { spot: :hand(index), card }
    }
  }

  tile = try tile_under(point, layout)
  Target { spot: :tile(tile), card: card_under(point, game.pile(tile), tile, layout) }
}

// Each card owns a strip right across its tile, so that a finger needn't land on the card itself.
fn card_under(point: Point, pile: [Card], tile: Tile, layout: Layout) -> Card? {
  along = layout.fan_direction()
  for index in reverse 1..pile.size {
    offset = point - layout.pile_slot(tile, index, pile.size).at(0.0, 0.0)
    if offset.x * along.x + offset.y * along.y >= 0.0 { return pile[index] }
  }

  pile.first()
}
