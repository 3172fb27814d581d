// What the status line says, and what a screen reader calls each spot.
import ./card { Card, Wetness }
import ./floor { Tile, tile_name, tiles_forecast }
import ./game { Game, Move, runs_to_escape }
import ./outcome { cards_lost, outcome, run_scores, runs_possible }
import ./spots { Spot }
import ./tableau { new_pack }

pub const opening =
  "Build runs of six, going down in alternating colors. Rescue eight to open the door."

pub fn holding(game: Game, card: Card) -> Text { "Holding {handful(game, card)}." }

fn handful(game: Game, card: Card) -> Text {
  others = game.tableau.lifted_with(card).size - 1
  name = game.face(card).name()
  if others == 0 { "the {name}" } else { "the {name} and {others} more" }
}

pub fn hint(game: Game, move: Move) -> Text {
  match move {
    :draw => "Try drawing from the deck."
    :lay(card, tile) => "Try laying {handful(game, card)} on {tile_name(tile)}."
  }
}

// What a move has brought about, with the most pressing news last.
pub fn news(before: Game, after: Game) -> Text {
  var sentences = List<Text>()
  for points in run_scores(after)[before.runs_rescued()..] {
    sentences.push("Run rescued, for {points} points.")
  }

  for tile in after.floor.puddle[before.floor.puddle.size..] {
    sentences.push("{tile_name(tile)} is under water.")
  }

  dampened = newly(:damp, before, after)
  if dampened > 0 {
    sentences.push("{dampened.with_noun("card", "cards")} went damp.")
  }

  pulped = cards_lost(after) - cards_lost(before)
  if pulped > 0 {
    sentences.push("{pulped.with_noun("card", "cards")} turned to pulp.")
  }

  if runs_possible(after) < runs_to_escape and runs_possible(before) >= runs_to_escape {
    sentences.push("Too few are left to open the door.")
  }

  if outlook(after) is some(sentence) { sentences.push(sentence) }
  sentences.join(" ")
}

pub fn welcome_back(game: Game) -> Text {
  "Here's the game as you left it. {outlook(game) else ""}".trim()
}

fn outlook(game: Game) -> Text? {
  match outcome(game) {
    :escaped => return "The door is open!"
    :stuck => return "You're stuck, with no move or draw left."
    :playing => {}
  }

  doomed = new_pack.count(card => game.is_doomed(card))
  if doomed > 0 {
    return "Last chance for {doomed.with_noun("soaked card", "soaked cards")}!"
  }

  next = try game.floor.forecast(1).first()
  "{tile_name(next.tile)} floods in {next.moves.with_noun("move", "moves")}."
}

fn newly(wetness: Wetness, before: Game, after: Game) -> Int {
  new_pack.count(card => after.wetness[card] == wetness and before.wetness[card] != wetness)
}

pub fn describe(game: Game, spot: Spot) -> Text {
  match spot {
    :deck => "Deck: {game.tableau.deck.size.with_noun("card", "cards")}"
    :hand(index) => "Hand {index + 1}: {game.tableau.hand.get(index).map(card => game.face(card).name()) else "empty"}"
    :tile(tile) => {
      cards = game.pile(tile).reversed().map(card => game.face(card).name()).join(", on ")
      "{tile_name(tile)}, {footing(game, tile)}: {if cards.is_empty() { "bare" } else { cards }}"
    }
  }
}

fn footing(game: Game, tile: Tile) -> Text {
  if game.floor.is_flooded(tile) { return "under water" }
  height = "height {game.floor.heights[tile]}"
  warning =
    game.floor.forecast(tiles_forecast).first_where(it => it.tile == tile) else return height
  "{height}, floods in {warning.moves.with_noun("move", "moves")}"
}
