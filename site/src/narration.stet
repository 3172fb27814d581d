// What the status line and the summary say, and what a screen reader calls each spot.
import ./card { Card, Wetness, pack_size }
import ./floor { Tile, tile_name, tiles_forecast }
import ./game { Game, Move, Refusal }
import ./outcome {
  cards_left, cards_to_spare, doors_opened, score, outcome, run_scores, runs_possible,
}
import ./playthrough { Obstacle }
import ./rooms { Room, room_after, rooms_in_a_house }
import ./rulebook { is_won, leads_on, cards_in_play, is_stuck, has_runs_for_door }
import ./spots { Spot }
import ./tableau { new_pack, run_length }

// What the status line is about. Its words are worked out from the game, so they can't go stale.
pub type Topic =
  | opening
  | welcome_back
  | news(before: Game)
  | refusal(Refusal)
  | holding(Card)
  | put_back
  | taken_back
  | obstacle(Obstacle)
  | hint(Move)
  | no_hint

pub fn status(game: Game, topic: Topic) -> Text {
  // It says "stuck" only when the game is, and then always says so after a move or a reload.
  claim if result.contains("stuck") { is_stuck(game) }
  claim if is_stuck(game) and topic is :news(_) | :welcome_back { result.contains("stuck") }

  match topic {
    :opening => opening(game.room)
    :welcome_back => welcome_back(game)
    :news(before) => news(before, game)
    :refusal(refusal) => refusal.reason
    :holding(card) => "Holding {handful(game, card)}."
    :put_back => "Put back. That wasn't a move."
    :taken_back => "Taken back. {outlook(game) else ""}".trim()
    :obstacle(obstacle) => obstacle.reason
    :hint(:draw) => "Try drawing from the deck."
    :hint(:lay(card, tile)) => "Try laying {handful(game, card)} on {tile_name(tile)}."
    :no_hint => "There's no move left to suggest."
  }
}

table opening(room: Room) -> Str {
  :single  => "Build runs of six, going down in alternating colors. Rescue eight to open the door."
  :cellar  => "Build runs of six, going down in alternating colors. Rescue three to open the door."
  :kitchen => "The kitchen's door needs five runs. Your cards are as wet as you left them."
  :hall    => "The hall's door is the way out, and needs seven runs."
}

fn handful(game: Game, card: Card) -> Text {
  others = game.tableau.lifted_with(card).size - 1
  name = game.face(card).name()
  if others == 0 { "the {name}" } else { "the {name} and {others} more" }
}

// What a move has brought about, with the most pressing news last.
fn news(before: Game, after: Game) -> Text {
  claim result.contains("stuck") == is_stuck(after)

  var sentences = List<Text>()
  for points in run_scores(after)[before.runs_rescued()..] {
    sentences.push("Run rescued, for {points} points.")
  }

  for tile in after.floor.puddle[before.floor.puddle.size..] {
    invariant every sentence in sentences { not sentence.contains("stuck") }

    sentences.push("{tile_name(tile)} is under water.")
  }

  dampened = newly(:damp, before, after)
  if dampened > 0 {
    sentences.push("{dampened.with_noun("card", "cards")} went damp.")
  }

  pulped = after.cards_lost() - before.cards_lost()
  if pulped > 0 {
    sentences.push("{pulped.with_noun("card", "cards")} turned to pulp.")
  }

  if after.room != :single and cards_to_spare(after) < 0 <= cards_to_spare(before) {
    sentences.push("That's more than ten in all, so too few are left for the hall's door.")
  } else if runs_possible(after) < after.room.runs <= runs_possible(before) {
    sentences.push("Too few are left to open the door.")
  }

  prove every sentence in sentences { not sentence.contains("stuck") }
  if outlook(after) is some(sentence) { sentences.push(sentence) }
  proof stuck_is_in_one_sentence(sentences)
  sentences.join(" ")
}

// The word can't be made by joining sentences, since it has no space in it.
proof fn stuck_is_in_one_sentence(sentences: [Text]) {
  claim sentences.join(" ").contains("stuck")
    == any sentence in sentences { sentence.contains("stuck") }

  if sentences.size > 1 {
    earlier = sentences[..sentences.size - 1]
    stuck_is_in_one_sentence(earlier)
  }
}

fn welcome_back(game: Game) -> Text {
  claim result.contains("stuck") == is_stuck(game)

  "Here's the game as you left it. {outlook(game) else ""}".trim()
}

fn outlook(game: Game) -> Text? {
  claim (result is some(sentence) and sentence.contains("stuck")) == is_stuck(game)

  match outcome(game) {
    :escaped => return "The door is open!"
    :leads_on => return "The door is open, and you can go on."
    :too_few => return "The door is open, but too few cards are left for the next."
    :stuck => return "You're stuck, with no move or draw left."
    :playing => {}
  }

  doomed = new_pack.count(card => game.is_doomed(card))
  if doomed > 0 {
    return "Last chance for {doomed.with_noun("soaked card", "soaked cards")}!"
  }

  next = try game.floor.forecast(1).first()
  "{tile_name(next.tile)} floods in {next.moves.with_noun("move", "moves")}."
}

fn newly(wetness: Wetness, before: Game, after: Game) -> Int {
  new_pack.count(card => after.wetness[card] == wetness and before.wetness[card] != wetness)
}

pub const cost_of_a_hint = "Points that you score after taking a hint don't count toward your best."

pub data Summary { headline: Text, explanation: Text }

// It's none while there's more to score. A game that's short of cards for another run isn't stuck
// if there are still moves to make.
pub fn summary(game: Game, moves: Size) -> Summary? {
  claim (result?.headline == "You're out!") == is_won(game)
  claim (result?.headline == "The door is open") == leads_on(game)
  claim (result?.headline == "Too few cards")
    == (has_runs_for_door(game) and not is_won(game) and not leads_on(game))
  claim (result?.headline == "Stuck") == is_stuck(game)
  claim (result is none)
    == (not has_runs_for_door(game) and not is_stuck(game) and cards_in_play(game) >= 6)
  claim if result is some(it) and it.explanation.contains("no move") { is_stuck(game) }

  match outcome(game) {
    :escaped => Summary {
      headline: "You're out!",
      explanation: "The last bolt slid back after {moves} moves.",
    }
    :leads_on => Summary { headline: "The door is open", explanation: next_door(game) }
    :too_few => Summary { headline: "Too few cards", explanation: next_door(game) }
    :stuck => Summary {
      headline: "Stuck",
      explanation: "There's no move left to make, and no card that you can draw.",
    }
    :playing if runs_possible(game) > game.runs_rescued() => none
    :playing => Summary {
      headline: "Out of cards",
      explanation: "You can still move, but {cards_left(game).with_noun("card", "cards")} won't make a run.",
    }
  }
}

// Sets the pack beside what the room beyond an open door will need.
fn next_door(game: Game) -> Text {
  next = room_after(game.room) else panic("This door is the way out.")
  needed = next.runs * run_length
  "You're through the {game.room.name} with {pack_size - game.cards_lost()} cards. The {next.name}'s door needs {next.runs} runs, which take {needed}."
}

pub fn result_to_share(game: Game, hints: Size) -> Text {
  reached = if game.room == :single {
    "deal {game.number}: {game.runs_rescued()} of {game.room.runs} runs"
  } else {
    "house {game.number}: {doors_opened(game)} of {rooms_in_a_house} doors opened"
  }

  help = if hints > 0 { ", {hints.with_noun("hint", "hints")}" } else { "" }
  "Patience on a Wet Floor, {reached}, {score(game)} points{help}."
}

pub fn describe(game: Game, spot: Spot) -> Text {
  match spot {
    :deck => "Deck: {game.tableau.deck.size.with_noun("card", "cards")}"
    :hand(index) => "Hand {index + 1}: {game.tableau.hand.get(index).map(card => game.face(card).name()) else "empty"}"
    :tile(tile) => {
      cards = game.pile(tile).reversed().map(card => game.face(card).name()).join(", on ")
      "{tile_name(tile)}, {footing(game, tile)}: {if cards.is_empty() { "bare" } else { cards }}"
    }
  }
}

fn footing(game: Game, tile: Tile) -> Text {
  if game.floor.is_flooded(tile) { return "under water" }
  height = "height {game.floor.heights[tile]}"
  warning =
    game.floor.forecast(tiles_forecast).first_where(it => it.tile == tile) else return height
  "{height}, floods in {warning.moves.with_noun("move", "moves")}"
}
