// What would come of laying a card on each tile. There's no undo, so the player sees this first.
import ./card { Card }
import ./floor { Tile, tiles }
import ./game { Game }
import ./outcome { run_scores }
import ./tableau { run_length }

pub type Consequence = rests | fits | rescues(points: Int) | pulps(cards: Int)
pub data Prospect { tile: Tile, consequence: Consequence }

// There's one for each tile that will take the card.
pub fn prospects(game: Game, card: Card) -> List<Prospect> {
  tiles.filter_map(tile => {
    var after = copy game
    after.play(:lay(card, tile)) catch _ { return none }
    Prospect { tile, consequence: consequence(game, after, card, tile) }
  })
}

fn consequence(before: Game, after: Game, card: Card, tile: Tile) -> Consequence {
  top = before.tableau.lifted_with(card).last() else card
  if after.tableau.line.find(top) is some(index) {
    return :rescues(run_scores(after)[index / run_length])
  }

  lost = after.tableau.pulp[tile].size - before.tableau.pulp[tile].size
  if lost > 0 { return :pulps(lost) }
  if before.pile(tile).is_empty() { :rests } else { :fits }
}

pub fn Consequence.caption(self) -> Text? {
  match self {
    :rescues(points) => "Run +{points}"
    :pulps(cards) => "Pulps {cards}"
    else => none
  }
}
