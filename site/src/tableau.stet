// Where every card is. This file only moves cards about, and game.stet says when that's allowed.
import ./card { Card, Wetness, pack_size }
import ./floor { Tile, tile_count }
import ./rulebook { places_in }

pub const hand_size = 4
pub const run_length = 6

pub const new_pack: List<Card> = List.filled_by(pack_size, card => card)

// A place that a card can be lifted from. In a pile, index 0 is the card on the floor.
pub type Place = hand(index: Size) | pile(tile: Tile, index: Size)

pub type Tableau {
  // The next card to be drawn is the last.
  pub readonly deck: List<Card>,
  pub readonly hand: List<Card> = [],
  pub readonly piles: [List<Card>; tile_count] = [[]; tile_count],
  // The runs that have been rescued hang here, one after another.
  pub readonly line: List<Card> = [],
  // Each tile keeps the pulp of the cards that were lost on it.
  pub readonly pulp: [List<Card>; tile_count] = [[]; tile_count],
  // The pulp that stayed in a house's earlier rooms.
  pub readonly left_behind: List<Card>,
}
  // No card is ever lost or copied.
  claim every card in 0..pack_size {
    @deck.count_of(card)
        + @hand.count_of(card)
        + @line.count_of(card)
        + @piles.sum(pile => pile.count_of(card))
        + @pulp.sum(heap => heap.count_of(card))
        + @left_behind.count_of(card)
      == 1
  }
  claim @deck.size
      + @hand.size
      + @line.size
      + @piles.sum(pile => pile.size)
      + @pulp.sum(heap => heap.size)
      + @left_behind.size
    == pack_size
  claim @hand.size <= hand_size and @line.size % run_length == 0

pub fn Tableau.new(take deck: List<Card>, take left_behind: List<Card> = []) -> Tableau {
  proved require is_permutation(deck + left_behind, new_pack)

  prove every card: Card { new_pack.count_of(card) == 1 }

  Tableau { deck, left_behind }
}

pub fn Tableau.deal_to(edit self, tile: Tile) {
  if @deck.pop() is some(card) { @piles[tile].push(card) }
}

pub fn Tableau.fill_hand(edit self) {
  claim places_in(self) == places_in(old self).after_drawing()

  while @hand.size < hand_size {
    card = @deck.pop() else break
    @hand.push(card)
  }
}

pub fn Tableau.place_of(self, card: Card) -> Place? {
  claim match result {
    some(:hand(index)) => @hand.get(index) == card
    some(:pile(tile, index)) => @piles[tile].get(index) == card
    none => not @hand.has(card) and every pile in @piles { not pile.has(card) }
  }

  if @hand.find(card) is some(index) { return :hand(index) }
  for tile in 0..tile_count {
    if @piles[tile].find(card) is some(index) { return :pile(tile, index) }
  }

  none
}

// What comes up when `card` is lifted: itself, and then whatever lies on it.
pub fn Tableau.lifted_with(self, card: Card) -> List<Card> {
  match @place_of(card) {
    some(:hand(_)) => [card]
    some(:pile(tile, index)) => @piles[tile][index..]
    none => []
  }
}

pub fn Tableau.lay(edit self, card: Card, to: Tile) {
  claim if (old self).place_of(card) is not none and not (old self).piles[to].has(card) {
    places_in(self) == places_in(old self).after_laying(card, to)
  }

  // The rulebook finds the card by searching, so these steps show that it's in just this place.
  proof @is_in_one_place()
  spec before = self
  match @place_of(card) else return {
    :hand(index) => {
      prove every tile: Tile { not @piles[tile].has(card) }
      prove places_in(self).piles.first_where(pile => pile.has(card)) is none
      prove @hand.count_of(card) <= 1
      prove @hand == @hand[..index] + [card] + @hand[index + 1..]
      prove not @hand[..index].has(card) and not @hand[index + 1..].has(card)
      prove @hand.filter(other => other != card) == @hand[..index] + @hand[index + 1..] by {
        filter_all(@hand[..index], other => other != card)
        filter_all(@hand[index + 1..], other => other != card)
      }

      @piles[to].push(@hand.remove(index))
    }
    :pile(from, index) => {
      prove every tile: Tile { @piles[tile].has(card) == (tile == from) }
      prove @piles[from].count_of(card) <= 1
      prove @piles[from].find(card) == index
      prove places_in(self).piles.first_where(pile => pile.has(card)) == @piles[from]
      prove not @hand.has(card)
      proof filter_all(@hand, other => other != card)
      lifted = @piles[from].split_off(index)
      @piles[to].append(lifted)
    }
  }

  prove every tile: Tile {
    before.piles[to].has(card)
      or @piles[tile] == places_in(before).after_laying(card, to).piles[tile]
  }
}

// Moves the top of a pile to the line.
pub fn Tableau.hang_run(edit self, tile: Tile) {
  require @piles[tile].size >= run_length

  @line.append(@piles[tile].split_off(@piles[tile].size - run_length))
}

// Drops the pulp out of a pile, which closes up.
pub fn Tableau.dissolve(edit self, tile: Tile, wetness: [Wetness; pack_size]) {
  lost = @piles[tile].filter(card => wetness[card] == :pulp)
  @piles[tile].retain(card => wetness[card] != :pulp)
  @pulp[tile].append(lost)
}

// A card that's in a pile is nowhere else.
pub proof fn Tableau.is_in_one_place(self) {
  claim every tile: Tile {
    every card in @piles[tile] {
      not @hand.has(card) and not @deck.has(card) and not @line.has(card)
    }
  }

  claim every tile: Tile {
    every other: Tile {
      tile == other or every card in @piles[tile] { not @piles[other].has(card) }
    }
  }
}
