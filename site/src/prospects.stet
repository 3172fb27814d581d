// What would come of laying a card on each tile. Some lays are final, so the player sees this
// first.
import ./card { Card }
import ./floor { Tile, tile_count }
import ./game { Game }
import ./outcome { outcome, run_scores }
import ./rulebook { is_legal, is_stuck, points_for_runs }

// What comes of the whole move, anywhere on the floor. `points` is for its runs, without the door's
// bonus. A dead end is a lay that leaves the player stuck.
pub data Consequence { points: Int = 0, pulped: Int = 0, is_dead_end: Bool = false }

// `is_bare` says whether the tile has no cards on it now.
pub data Prospect { tile: Tile, is_bare: Bool, consequence: Consequence }

// There's one for each tile that will take the card.
pub fn prospects(game: Game, card: Card) -> List<Prospect> {
  claim every tile: Tile {
    result.any(it => it.tile == tile) == is_legal(game, :lay(card, tile))
  }

  claim every it in result {
    game.after(:lay(card, it.tile)) is some(after) and it.consequence.is_dead_end == is_stuck(after)
  }

  // The points and the pulp are just what laying there brings, over the whole floor.
  claim every it in result {
    game.after(:lay(card, it.tile)) is some(after)
      and it.consequence.points
        == points_for_runs(after.wetness, after.tableau.line[game.tableau.line.size..])
      and it.consequence.pulped
        == after.wetness.count(wetness => wetness == :pulp)
          - game.wetness.count(wetness => wetness == :pulp)
  }

  var all = List<Prospect>()
  for tile in 0..tile_count {
    invariant every other: Tile {
      all.any(it => it.tile == other) == (other < tile and is_legal(game, :lay(card, other)))
    }

    after = game.after(:lay(card, tile)) else continue
    is_bare = game.pile(tile).is_empty()
    all.push(Prospect { tile, is_bare, consequence: consequence(game, after) })
  }

  all
}

fn consequence(before: Game, after: Game) -> Consequence {
  spec earlier = before.tableau.line
  spec later = after.tableau.line

  proved require earlier.size <= later.size and later[..earlier.size] == earlier
  proved require every card in earlier { after.wetness[card] == before.wetness[card] }

  claim result.points == points_for_runs(after.wetness, later[earlier.size..])
  claim result.pulped
    == after.wetness.count(it => it == :pulp) - before.wetness.count(it => it == :pulp)
  claim result.is_dead_end == is_stuck(after)

  // The runs that were on the line keep their points, so the rise is the new runs'.
  prove later == earlier + later[earlier.size..]
  Consequence {
    points: run_scores(after).sum() - run_scores(before).sum(),
    pulped: after.cards_lost() - before.cards_lost(),
    is_dead_end: outcome(after) == :stuck,
  }
}

// It has a line for the rescue, a line for the pulp, and a line for a dead end.
pub fn Consequence.caption(self) -> Text? {
  claim (result is some(text) and text.contains("Dead end")) == @is_dead_end

  var lines = List<Text>()
  if @points > 0 { lines.push("Run +{@points}") }
  if @pulped > 0 { lines.push("Pulps {@pulped}") }
  if @is_dead_end { lines.push("Dead end") }
  if lines.is_empty() { none } else { lines.join("\n") }
}
