import ./game { pass, staged }

// The news of each of the first six moves, while a pile on B1 is left to the water.
fn news_of_losing(pile: Str) -> List<Text> {
  var game = staged(["", pile]), all = List<Text>()
  for _ in 0..6 {
    before = copy game
    pass(edit game, 1)
    all.push(news(before, game))
  }

  all
}

test "the status line follows a pile from dry to pulp" {
  expect news_of_losing("2c 2d 2h 2s") == [
    "B1 floods in 2 moves.",
    "B1 floods in 1 move.",
    "B1 is under water. 4 cards went damp. C1 floods in 3 moves.",
    "Last chance for 4 soaked cards!",
    "4 cards turned to pulp. C1 floods in 1 move.",
    "C1 is under water. D1 floods in 3 moves.",
  ]
}

test "the player is told once when the door can no longer be opened" {
  expect news_of_losing("2c 2d 2h 2s 3s")[4..] == [
    "5 cards turned to pulp. Too few are left to open the door. C1 floods in 1 move.",
    "C1 is under water. D1 floods in 3 moves.",
  ]
}
