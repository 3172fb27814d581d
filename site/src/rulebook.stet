// The rules in README.md, as the claims state them. None of this runs. It has its own numbers, and
// reads a game's fields and not its methods, so that a slip in the code can't change both.
import ./card { Card, Face, Wetness, pack_size }
import ./floor { Tile }
import ./game { Game, Move }

pub spec fn follows(wetness: [Wetness; pack_size], upper: Card, under: Card) -> Bool {
  Face.of(upper, wetness[upper]).fits_on(Face.of(under, wetness[under]))
}

pub spec fn is_in_sequence(wetness: [Wetness; pack_size], cards: [Card]) -> Bool {
  every i in 1..cards.size { follows(wetness, cards[i], cards[i - 1]) }
}

// Eight runs of six win.
pub spec fn is_won(game: Game) -> Bool { game.tableau.line.size >= 8 * 6 }

// A run can go on a card that it fits, and anything can go on a bare tile that isn't flooded.
spec fn can_take(game: Game, tile: Tile, cards: [Card]) -> Bool {
  top = game.tableau.piles[tile].last() else return not game.floor.puddle.has(tile)
  cards.size > 0 and follows(game.wetness, cards[0], top) and is_in_sequence(game.wetness, cards)
}

// A card is laid from the hand, or from another tile with all that lies on it.
spec fn may_lay(game: Game, card: Card, to: Tile) -> Bool {
  (game.tableau.hand.has(card) and can_take(game, to, [card])) or any from: Tile {
    pile = game.tableau.piles[from]
    from != to and any i in 0..pile.size { pile[i] == card and can_take(game, to, pile[i..]) }
  }
}

pub spec fn is_legal(game: Game, move: Move) -> Bool {
  not is_won(game) and match move {
    :draw => game.tableau.hand.size < 4 and game.tableau.deck.size > 0
    :lay(card, tile) => may_lay(game, card, tile)
  }
}

pub spec fn is_stuck(game: Game) -> Bool {
  not is_won(game) and every move: Move { not is_legal(game, move) }
}
