// The rules in README.md, as the claims state them. None of this runs. It has its own numbers, and
// reads a game's fields and not its methods, so that a slip in the code can't change both.
import ./card { Card, Face, Wetness, pack_size }
import ./floor { Tile, tile_count }
import ./game { Game, Move, Refusal }
import ./tableau { Tableau }

pub spec fn follows(wetness: [Wetness; pack_size], upper: Card, under: Card) -> Bool {
  Face.of(upper, wetness[upper]).fits_on(Face.of(under, wetness[under]))
}

pub spec fn is_in_sequence(wetness: [Wetness; pack_size], cards: [Card]) -> Bool {
  every i in 1..cards.size { follows(wetness, cards[i], cards[i - 1]) }
}

// A single room's door needs eight runs of six, and a house's need three, five and seven.
pub spec fn has_runs_for_door(game: Game) -> Bool {
  game.tableau.line.size >= match game.room {
    :single => 8 * 6
    :cellar => 3 * 6
    :kitchen => 5 * 6
    :hall => 7 * 6
  }
}

// The way out is through a single room's door, or the hall's.
pub spec fn is_won(game: Game) -> Bool { has_runs_for_door(game) and game.room is :single | :hall }

// The cellar leads to the kitchen if there are cards for five runs, and the kitchen to the hall if
// there are for seven.
pub spec fn leads_on(game: Game) -> Bool {
  pulped = game.wetness.count(it => it == :pulp)
  has_runs_for_door(game)
    and ((game.room == :cellar and pulped <= 22) or (game.room == :kitchen and pulped <= 10))
}

// A run can go on a card that it fits, and anything can go on a bare tile that isn't flooded.
spec fn can_take(game: Game, tile: Tile, cards: [Card]) -> Bool {
  top = game.tableau.piles[tile].last() else return not game.floor.puddle.has(tile)
  cards.size > 0 and follows(game.wetness, cards[0], top) and is_in_sequence(game.wetness, cards)
}

// A card is laid from the hand, or from another tile with all that lies on it.
pub spec fn may_lay(game: Game, card: Card, to: Tile) -> Bool {
  (game.tableau.hand.has(card) and can_take(game, to, [card])) or any from: Tile {
    pile = game.tableau.piles[from]
    from != to and any i in 0..pile.size { pile[i] == card and can_take(game, to, pile[i..]) }
  }
}

pub spec fn is_legal(game: Game, move: Move) -> Bool {
  not has_runs_for_door(game) and match move {
    :draw => game.tableau.hand.size < 4 and game.tableau.deck.size > 0
    :lay(card, tile) => may_lay(game, card, tile)
  }
}

// What each refusal tells the player.
pub spec fn is_true_of(refusal: Refusal, game: Game, move: Move) -> Bool {
  piles = game.tableau.piles
  match (refusal, move) {
    (:escaped, _) => is_won(game)
    (:door_open, _) => has_runs_for_door(game) and not is_won(game)
    (:empty_deck, :draw) => game.tableau.deck.is_empty()
    (:full_hand, :draw) => game.tableau.hand.size == 4 and not game.tableau.deck.is_empty()
    (:out_of_reach, :lay(card, _)) => not game.tableau.hand.has(card)
      and every pile in piles { not pile.has(card) }
    (:same_tile, :lay(card, to)) => piles[to].has(card)
    (:open_water, :lay(_, to)) => piles[to].is_empty() and game.floor.puddle.has(to)
    (:not_a_run, :lay(card, _)) => any from: Tile {
      any i in 0..piles[from].size {
        piles[from][i] == card and not is_in_sequence(game.wetness, piles[from][i..])
      }
    }
    (:no_fit | :wrong_rank, :lay(card, to)) => {
      top = piles[to].last() else return false
      color_matters = game.wetness[card] == :dry and game.wetness[top] == :dry
      not follows(game.wetness, card, top) and (refusal == :no_fit) == color_matters
    }
    else => false
  }
}

pub spec fn is_stuck(game: Game) -> Bool {
  not has_runs_for_door(game) and every move: Move { not is_legal(game, move) }
}

// A lay can be taken back, unless a run was rescued or a card got wetter on that move.
pub spec fn is_a_slip(move: Move, before: Game, after: Game) -> Bool {
  move != :draw and after.tableau.line == before.tableau.line and after.wetness == before.wetness
}

pub spec fn cards_in_play(game: Game) -> Int {
  game.tableau.deck.size + game.tableau.hand.size + game.tableau.piles.sum(pile => pile.size)
}

// How many times a card appears in the deck and the hand, on the floor and on the line.
pub spec fn copies_of(card: Card, tableau: Tableau) -> Int {
  tableau.deck.count_of(card)
    + tableau.hand.count_of(card)
    + tableau.piles.sum(pile => pile.count_of(card))
    + tableau.line.count_of(card)
}

// Where every card is, at one stage of a move. A pile is listed from the floor up.
pub spec data Places {
  deck: List<Card>,
  hand: List<Card>,
  piles: List<List<Card>>,
  line: List<Card>,
  pulp: List<List<Card>>,
  left_behind: List<Card>,
} where piles.size == tile_count and pulp.size == tile_count

pub spec fn places_in(tableau: Tableau) -> Places {
  Places {
    deck: tableau.deck,
    hand: tableau.hand,
    piles: tableau.piles,
    line: tableau.line,
    pulp: tableau.pulp,
    left_behind: tableau.left_behind,
  }
}

pub spec fn Places.after(self, move: Move) -> Places {
  match move {
    :draw => @after_drawing()
    :lay(card, tile) => @after_laying(card, tile)
  }
}

// A draw takes cards from the end of the deck, until the hand has four or the deck runs out.
pub spec fn Places.after_drawing(self) -> Places {
  left = max(@deck.size - max(4 - @hand.size, 0), 0)
  Places { ..self, deck: @deck[..left], hand: @hand + @deck[left..].reversed() }
}

// The card goes on top of the tile's pile, with all that lay on it.
pub spec fn Places.after_laying(self, card: Card, to: Tile) -> Places {
  source = @piles.first_where(pile => pile.has(card)) else [card]
  lifted = source[beneath(source, card).size..]
  Places {
    ..self,
    hand: @hand.filter(other => other != card),
    piles: range_list(0, tile_count).map(tile => {
      if tile == to { @piles[tile] + lifted } else { beneath(@piles[tile], card) }
    }),
  }
}

// The part of a pile that's under `card`, or all of it if the card isn't there.
spec fn beneath(pile: [Card], card: Card) -> [Card] { pile[..(pile.find(card) else pile.size)] }

pub spec fn is_topped_by_run(wetness: [Wetness; pack_size], pile: [Card]) -> Bool {
  pile.size >= 6 and is_in_sequence(wetness, pile[pile.size - 6..])
}

// Every run that tops a pile goes to the line, and so does any that this uncovers.
pub spec fn Places.after_rescues(self, wetness: [Wetness; pack_size]) -> Places {
  Places {
    ..self,
    piles: @piles.map(pile => without_runs(wetness, pile)),
    line: @line + @piles.flat_map(pile => runs_from(wetness, pile)),
  }
}

pub spec fn without_runs(wetness: [Wetness; pack_size], pile: [Card]) -> [Card] {
  claim result.size <= pile.size and result == pile[..result.size]
  claim not is_topped_by_run(wetness, result)

  if is_topped_by_run(wetness, pile) { without_runs(wetness, pile[..pile.size - 6]) } else { pile }
}

pub spec fn runs_from(wetness: [Wetness; pack_size], pile: [Card]) -> [Card] {
  if not is_topped_by_run(wetness, pile) { return [] }
  pile[pile.size - 6..] + runs_from(wetness, pile[..pile.size - 6])
}

pub spec fn Places.is_under(self, puddle: [Tile], card: Card) -> Bool {
  any tile in puddle { @piles[tile].has(card) }
}

// Pulp drops out of its pile and stays on its tile, and the other cards keep their order.
pub spec fn Places.after_pulp_drops(self, wetness: [Wetness; pack_size]) -> Places {
  Places {
    ..self,
    piles: @piles.map(pile => pile.filter(card => wetness[card] != :pulp)),
    pulp: range_list(0, tile_count).map(tile => {
      @pulp[tile] + @piles[tile].filter(card => wetness[card] == :pulp)
    }),
  }
}

// A run scores 40, plus 10 for each dry card and 5 for each damp one.
pub spec fn points_for_runs(wetness: [Wetness; pack_size], cards: [Card]) -> Int {
  40 * (cards.size / 6)
    + 10 * cards.count(card => wetness[card] == :dry)
    + 5 * cards.count(card => wetness[card] == :damp)
}

// An opened door adds 25 for each tile that isn't flooded.
pub spec fn points_in_room(game: Game) -> Int {
  bonus = if has_runs_for_door(game) { 25 * (20 - game.floor.puddle.size) } else { 0 }
  points_for_runs(game.wetness, game.tableau.line) + bonus
}

// The score covers the whole house.
pub spec fn points(game: Game) -> Int { game.earlier.sum(it => it.points) + points_in_room(game) }

// The cards that were on the line keep their points, so only new runs can change the score.
pub proof fn points_follow_the_line(before: Game, after: Game) {
  spec earlier = before.tableau.line
  spec later = after.tableau.line

  require before.room == after.room, before.earlier == after.earlier
  require not has_runs_for_door(before),
    earlier.size <= later.size,
    later[..earlier.size] == earlier
  require every card in earlier { after.wetness[card] == before.wetness[card] }

  claim if later == earlier {
    points(after) == points(before)
  } else {
    points(after) >= points(before) + 40
  }

  prove later == earlier + later[earlier.size..]
}
