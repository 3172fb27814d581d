// The cards, how wet they are, and which may lie on which.

pub const pack_size = 52
const ranks_in_a_suit = 13

// A card is its place in a new pack, which begins with the ace of spades.
pub type Card = Int where 0 <= it < pack_size
pub type Rank = Int where 1 <= it <= ranks_in_a_suit

pub table Suit | is_red: Bool {
  spades       | false
  hearts       | true
  clubs        | false
  diamonds     | true
}

claim every suit: Suit { suit.is_red == (suit is :hearts | :diamonds) }

pub type Wetness = dry | damp | soaked | pulp

// What one more wetting makes of a card.
pub table wetter(wetness: Wetness) -> Wetness {
  :dry  => :damp
  :damp => :soaked
  else  => :pulp
}

// A card as it looks now.
pub data Face { rank: Rank, suit: Suit, wetness: Wetness = :dry }

pub fn Face.of(card: Card, wetness: Wetness) -> Face {
  // The pack has thirteen ranks in each suit, so no two cards look alike.
  claim Int(result.suit) * 13 + result.rank - 1 == card and result.wetness == wetness

  Face { rank: card % ranks_in_a_suit + 1, suit: Suit.all[card / ranks_in_a_suit], wetness }
}

// Whether this card can follow `under` in a run.
pub fn Face.fits_on(self, under: Face) -> Bool {
  spec is_next_rank = @rank == under.rank - 1
  spec wettest = max(Int(@wetness), Int(under.wetness))
  claim if wettest == Int(Wetness.dry) {
    result == (is_next_rank and @suit.is_red != under.suit.is_red)
  }

  claim if wettest == Int(Wetness.damp) { result == is_next_rank }
  claim if wettest == Int(Wetness.soaked) { result }
  claim if wettest == Int(Wetness.pulp) { not result }

  match (@wetness, under.wetness) {
    (:pulp, _) | (_, :pulp) => false
    (:soaked, _) | (_, :soaked) => true
    (:damp, _) | (_, :damp) => @rank + 1 == under.rank
    (:dry, :dry) => @rank + 1 == under.rank and @suit.is_red != under.suit.is_red
  }
}

// Short of pulping a card, water never breaks a run.
pub proof fn water_keeps_a_fit(upper: Face, under: Face) {
  claim if upper.fits_on(under) and upper.wetness != :soaked {
    Face { ..upper, wetness: wetter(upper.wetness) }.fits_on(under)
  }

  claim if upper.fits_on(under) and under.wetness != :soaked {
    upper.fits_on(Face { ..under, wetness: wetter(under.wetness) })
  }
}

// What's printed in the corner of a card.
pub fn Face.index(self) -> Text {
  match @rank {
    1 => "A"
    11 => "J"
    12 => "Q"
    13 => "K"
    else => "{@rank}"
  }
}

// A card's name says only what can still be read on it.
pub fn Face.name(self) -> Text {
  rank = match @rank {
    1 => "ace"
    11 => "jack"
    12 => "queen"
    13 => "king"
    else => "{@rank}"
  }

  match @wetness {
    :dry => "{rank} of {@suit.name}"
    :damp => "damp {rank}"
    :soaked => "soaked card"
    :pulp => "pulp"
  }
}
