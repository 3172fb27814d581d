import ./game { cleared, staged }
import ./helpers/games { first_cellar, go_on, pass }

// The news of each of the first six moves, while a pile on B1 is left to the water.
fn news_of_losing(pile: Str) -> List<Text> {
  var game = staged(["", pile]), all = List<Text>()
  for _ in 0..6 {
    before = copy game
    pass(edit game, 1)
    all.push(news(before, game))
  }

  all
}

test "the status line follows a pile from dry to pulp" {
  expect news_of_losing("2c 2d 2h 2s") == [
    "B1 floods in 2 moves.",
    "B1 floods in 1 move.",
    "B1 is under water. 4 cards went damp. C1 floods in 3 moves.",
    "Last chance for 4 soaked cards!",
    "4 cards turned to pulp. C1 floods in 1 move.",
    "C1 is under water. D1 floods in 3 moves.",
  ]
}

test "the player is told once when the door can no longer be opened" {
  expect news_of_losing("2c 2d 2h 2s 3s")[4..] == [
    "5 cards turned to pulp. Too few are left to open the door. C1 floods in 1 move.",
    "C1 is under water. D1 floods in 3 moves.",
  ]
}

test "a house's player is told once, when the eleventh card is pulped, and plays on" {
  room = each(Room.cellar, Room.kitchen, Room.hall)
  var game = staged(["", "2c 2d 2h 2s 3s", "5c 5d 5h 5s 6s", "8c", "8d"], room: room)
  var warnings = List<(Int, Text)>()
  for _ in 0..15 {
    before = copy game
    pass(edit game, 1)
    said = news(before, game)
    if said.lower_ascii().contains("too few") { warnings.push((game.cards_lost(), said)) }
  }

  expect game.cards_lost() == 12 and warnings.map(it => it.0) == [11]
  expect warnings[0].1.contains("more than ten in all, so too few are left for the hall's door.")
}

test "a door with too few cards behind it ends the house, and nothing says stuck" {
  game = cleared(:cellar, 23)
  expect status(game, :welcome_back).ends_with("but too few cards are left for the next.")
  expect summary(game, 30) == Summary {
    headline: "Too few cards",
    explanation: "You're through the cellar with 29 cards. The kitchen's door needs 5 runs, which take 30.",
  }
}

test "a house's result has its number, the doors that were opened, the total and any hints" {
  expect result_to_share(go_on(first_cellar()), 1)
    == "Patience on a Wet Floor, house 1: 1 of 3 doors opened, 555 points, 1 hint."
  expect result_to_share(cleared(:cellar, 23, number: 77), 0)
    == "Patience on a Wet Floor, house 77: 1 of 3 doors opened, 595 points."
}
