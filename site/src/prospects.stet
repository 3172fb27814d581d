// What would come of laying a card on each tile. Some lays are final, so the player sees this
// first.
import ./card { Card }
import ./floor { Tile, tile_count }
import ./game { Game }
import ./outcome { outcome, run_scores }
import ./rulebook { is_legal, is_stuck, points_for_runs }
import ./tableau { run_length }

// What becomes of the tile's pile. One move can rescue its top and pulp the rest. A dead end is a
// lay that leaves the player stuck.
pub data Consequence {
  points: Int = 0,
  pulped: Int = 0,
  was_bare: Bool = false,
  is_dead_end: Bool = false,
}

pub data Prospect { tile: Tile, consequence: Consequence }

// There's one for each tile that will take the card.
pub fn prospects(game: Game, card: Card) -> List<Prospect> {
  claim every tile: Tile {
    result.any(it => it.tile == tile) == is_legal(game, :lay(card, tile))
  }

  claim every it in result {
    game.after(:lay(card, it.tile)) is some(after) and it.consequence.is_dead_end == is_stuck(after)
  }

  // The points and the pulp are just what laying there brings, over the whole floor.
  claim every it in result {
    game.after(:lay(card, it.tile)) is some(after)
      and it.consequence.points
        == points_for_runs(after.wetness, after.tableau.line[game.tableau.line.size..])
      and it.consequence.pulped
        == after.wetness.count(wetness => wetness == :pulp)
          - game.wetness.count(wetness => wetness == :pulp)
  }

  var all = List<Prospect>()
  for tile in 0..tile_count {
    invariant every other: Tile {
      all.any(it => it.tile == other) == (other < tile and is_legal(game, :lay(card, other)))
    }

    after = game.after(:lay(card, tile)) else continue
    all.push(Prospect { tile, consequence: consequence(game, after, card, tile) })
  }

  all
}

fn consequence(before: Game, after: Game, card: Card, tile: Tile) -> Consequence {
  pile = before.pile(tile) + before.tableau.lifted_with(card)
  var points = 0
  for run, score in run_scores(after) {
    if pile.has(after.tableau.line[run * run_length]) { points += score }
  }

  Consequence {
    points,
    pulped: after.tableau.pulp[tile].size - before.tableau.pulp[tile].size,
    was_bare: before.pile(tile).is_empty(),
    is_dead_end: outcome(after) == :stuck,
  }
}

// It has a line for the rescue, a line for the pulp, and a line for a dead end.
pub fn Consequence.caption(self) -> Text? {
  claim (result is some(text) and text.contains("Dead end")) == @is_dead_end

  var lines = List<Text>()
  if @points > 0 { lines.push("Run +{@points}") }
  if @pulped > 0 { lines.push("Pulps {@pulped}") }
  if @is_dead_end { lines.push("Dead end") }
  if lines.is_empty() { none } else { lines.join("\n") }
}
