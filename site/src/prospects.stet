// What would come of laying a card on each tile. There's no undo, so the player sees this first.
import ./card { Card }
import ./floor { Tile, tile_count }
import ./game { Game }
import ./outcome { run_scores }
import ./rulebook { is_legal }
import ./tableau { run_length }

pub type Consequence = rests | fits | rescues(points: Int) | pulps(cards: Int)
pub data Prospect { tile: Tile, consequence: Consequence }

// There's one for each tile that will take the card.
pub fn prospects(game: Game, card: Card) -> List<Prospect> {
  claim every tile: Tile {
    result.any(it => it.tile == tile) == is_legal(game, :lay(card, tile))
  }

  var all = List<Prospect>()
  for tile in 0..tile_count {
    invariant every other: Tile {
      all.any(it => it.tile == other) == (other < tile and is_legal(game, :lay(card, other)))
    }

    after = game.after(:lay(card, tile)) else continue
    all.push(Prospect { tile, consequence: consequence(game, after, card, tile) })
  }

  all
}

fn consequence(before: Game, after: Game, card: Card, tile: Tile) -> Consequence {
  top = before.tableau.lifted_with(card).last() else card
  if after.tableau.line.find(top) is some(index) {
    return :rescues(run_scores(after)[index / run_length])
  }

  lost = after.tableau.pulp[tile].size - before.tableau.pulp[tile].size
  if lost > 0 { return :pulps(lost) }
  if before.pile(tile).is_empty() { :rests } else { :fits }
}

pub fn Consequence.caption(self) -> Text? {
  match self {
    :rescues(points) => "Run +{points}"
    :pulps(cards) => "Pulps {cards}"
    else => none
  }
}
