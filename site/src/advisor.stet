// Suggests a move, by trying the most promising few for a short way ahead.
import ./card { Card }
import ./floor { Tile, tiles }
import ./game { Game, Move }
import ./outcome { outcome, score }
import ./rulebook { is_legal, is_stuck }

const moves_ahead = 3
const lines_followed = 5
const cost_of_a_lost_card = 160

data Line { first: Move, game: Game, worth: Int }

// A draw is never a dead end, since nobody can see what it will bring.
spec fn is_dead_end(game: Game, move: Move) -> Bool {
  move != :draw and game.after(move) is some(after) and is_stuck(after)
}

// It's none only if there's no legal move.
pub fn advice(game: Game) -> Move? {
  claim match result {
    some(move) => is_legal(game, move)
    none => every move: Move { not is_legal(game, move) }
  }

  // A hint is a dead end only when every move is.
  claim if result is some(hint) and is_dead_end(game, hint) {
    every move: Move { not is_legal(game, move) or is_dead_end(game, move) }
  }

  moves = candidates(game)
  var lines = best(moves.map(move => line_after(game, move, move)))
  for _ in 1..moves_ahead {
    invariant lines.is_empty() == moves.is_empty()
    invariant every line in lines { moves.has(line.first) }

    lines = best(lines.flat_map(line => continuations(line, game.tableau.deck)))
  }

  lines.first()?.first
}

// The legal moves, without the dead ends unless there's nothing else.
fn candidates(game: Game) -> List<Move> {
  moves = game.legal_moves()
  safe = moves.filter(move => move == :draw or outcome(played(game, move)) != :stuck)
  if safe.is_empty() { moves } else { safe }
}

// The advisor doesn't peek, so it makes no plans for a card that was `hidden` when it was asked.
fn continuations(line: Line, hidden: [Card]) -> List<Line> {
  claim not result.is_empty() and every next in result { next.first == line.first }

  moves = line.game.legal_moves().filter(move => not (move is :lay(card, _) and hidden.has(card)))
  if moves.is_empty() { [line] } else { moves.map(move => line_after(line.game, move, line.first)) }
}

fn line_after(game: Game, move: Move, first: Move) -> Line {
  claim result.first == first

  after = played(game, move)
  Line { first, worth: worth(after), game: after }
}

fn played(game: Game, move: Move) -> Game {
  game.after(move) else panic("A legal move was refused.")
}

// Lines of equal worth tend to be one idea tried on different tiles, so only the first is kept.
fn best(take lines: List<Line>) -> List<Line> {
  claim result.is_empty() == lines.is_empty()
  claim every kept in result {
    any line in lines { line.first == kept.first }
  }

  lines.sort_by(line => -line.worth)
  var kept = List<Line>()
  for line in take lines {
    if kept.size < lines_followed and kept.last()?.worth != line.worth { kept.push(line) }
  }

  kept
}

// A rough measure of a position. The weights were found by trial.
fn worth(game: Game) -> Int {
  is_at_a_house_door = game.room != :single and game.is_door_open()
  so_far = score(game) - game.cards_lost() * cost_of_a_lost_card
  so_far + if is_at_a_house_door { house_door_worth(game) } else { progress_worth(game) }
}

// A house's door opens with many piles left. If those counted, it would pay to put it off for one
// more tidy move. So it outranks any position, and a move costs a little less than a lost card.
fn house_door_worth(game: Game) -> Int { 100_000 - game.floor.water() * 120 }

fn progress_worth(game: Game) -> Int {
  game.runs_rescued() * 840
    - game.tableau.deck.size * 25
    - game.tableau.hand.size * 10
    + tiles.sum(tile => pile_worth(game, tile))
}

fn pile_worth(game: Game, tile: Tile) -> Int {
  pile = game.pile(tile)
  if pile.is_empty() { return 0 }

  var run = 1, total = 0
  for i in 1..pile.size {
    if game.is_run(pile[i - 1..=i]) {
      run += 1
      total += 40
    } else {
      run = 1
    }
  }

  // A run counts double if it's on top, where it can be built on or moved.
  total += (run - 1) * 40 + run * run * 5
  total + pile.sum(card => {
    wetness = Int(game.wetness[card])
    wetness * 7 - if game.floor.is_flooded(tile) { 10 + wetness * wetness * 15 } else { 0 }
  })
}
