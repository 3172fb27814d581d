import random

pub fn reshuffled(take tableau: Tableau, edit rng: random.Rng) -> Tableau {
  rng.shuffle(edit tableau.deck)
  tableau
}

// A1 has 51, 50 and 49, from the floor up, and the hand has 48 down to 45.
fn dealt() -> Tableau {
  var tableau = Tableau(new_pack)
  for _ in 0..3 { tableau.deal_to(0) }
  tableau.fill_hand()
  tableau
}

test "a card brings along the ones that lie on it, in order" {
  var tableau = dealt()
  expect tableau.lifted_with(50) == [50, 49]
  tableau.lay(50, 7)
  expect tableau.piles[0] == [51] and tableau.piles[7] == [50, 49]
}

test "a card leaves the hand alone, and a draw fills just the gap" {
  var tableau = dealt()
  tableau.lay(47, 0)
  tableau.fill_hand()
  expect tableau.piles[0] == [51, 50, 49, 47] and tableau.hand == [48, 46, 45, 44]
}

test "a card in the deck can't be lifted" {
  expect dealt().place_of(0) is none and dealt().lifted_with(0).is_empty()
}

test "a pile closes up over a card that dissolves" {
  var tableau = dealt()
  var wetness = [Wetness.soaked; pack_size]
  wetness[50] = :pulp
  tableau.dissolve(0, wetness)
  expect tableau.piles[0] == [51, 49] and tableau.pulp[0] == [50]
}

test "only the top six of a taller pile are hung up" {
  var tableau = dealt()
  for _ in 0..4 { tableau.deal_to(0) }
  tableau.hang_run(0)
  expect tableau.piles[0] == [51] and tableau.line == [50, 49, 44, 43, 42, 41]
}
