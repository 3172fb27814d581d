const black_nine = Face { rank: 9, suit: :clubs }
const black_eight = Face { rank: 8, suit: :spades }
const red_eight = Face { rank: 8, suit: :hearts }
const red_two = Face { rank: 2, suit: :diamonds }

test "dry cards go down by one, in alternating colors" {
  expect red_eight.fits_on(black_nine)
  expect not black_eight.fits_on(black_nine)
  expect not black_nine.fits_on(red_eight)
  expect not red_two.fits_on(black_nine)
}

test "a king doesn't go on an ace" {
  expect not Face { rank: 13, suit: :hearts }.fits_on(Face { rank: 1, suit: :spades })
}

test "a damp card fits either color, above or below, but keeps its rank" {
  expect Face { ..black_eight, wetness: :damp }.fits_on(black_nine)
  expect black_eight.fits_on(Face { ..black_nine, wetness: :damp })
  expect not Face { ..red_two, wetness: :damp }.fits_on(black_nine)
}

test "a soaked card takes any rank, above or below" {
  expect Face { ..red_two, wetness: :soaked }.fits_on(black_nine)
  expect black_nine.fits_on(Face { ..red_two, wetness: :soaked })
}

test "the pack has 52 different cards, and half are red" {
  faces = List.filled_by(pack_size, card => Face.of(card, :dry))
  expect Set.of(faces.map(face => face.name())).size == 52
  expect faces.count(face => face.suit.is_red) == 26
}

test "a name gives away nothing that has washed off" {
  names = Wetness.all.map(wetness => Face.of(24, wetness).name())
  expect names == ["queen of hearts", "damp queen", "soaked card", "pulp"]
}
