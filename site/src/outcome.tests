import random
import ./game { cleared, staged }
import ./helpers/games { first_cellar, go_on, pass }
import ./helpers/notation { named }

test "a run scores 40, and 10 more for each dry card" {
  var game = staged(["", "", "", "9c 8h 7s 6d 5c"], hand: "4h")
  expect score(game) == 0
  game.play(:lay(named("4h"), 3))
  expect score(game) == 100 and cards_left(game) == 46
}

test "a damp card adds 5 to its run, and a soaked one nothing" {
  var game = staged(["", "2h", "5s 4s", "", "", "", "Kd Qc Jh"])
  pass(edit game, 4)
  game.play(:lay(named("2h"), 6))
  pass(edit game, 1)
  game.play(:lay(named("5s"), 6))
  expect run_scores(game) == [40 + 3 * 10 + 0 + 2 * 5]
}

test "losing a fifth card leaves too few for eight runs" {
  var four_lost = staged(["", "2c 2d 2h 2s"]), five_lost = staged(["", "2c 2d 2h 2s 3s"])
  pass(edit four_lost, 5)
  pass(edit five_lost, 5)
  expect four_lost.cards_lost() == 4 and runs_possible(four_lost) == 8
  expect five_lost.cards_lost() == 5 and runs_possible(five_lost) == 7
}

test "however it's played, a game goes on just as long as there's a move, and ends" (number: u16) {
  var game = Game.deal(number), rng = random.new(number)
  for _ in 0..80 {
    move = rng.choice(game.legal_moves()) else break
    expect outcome(game) == :playing
    before = score(game)
    game.play(move)
    expect score(game) >= before
  }

  expect outcome(game) != :playing
}

test "an opened door adds its dry tiles, and the total comes along to the next room" {
  cellar = first_cellar()
  expect run_scores(cellar).sum() == 205 and escape_bonus(cellar) == 350 and score(cellar) == 555
  expect Wetness.all.map(it => cellar.count_that_are(it)) == [39, 5, 7, 1]

  kitchen = go_on(cellar)
  expect score(kitchen) == 555 and room_score(kitchen) == 0
  expect cards_to_spare(kitchen) == 9 and doors_opened(cellar) == 1 and doors_opened(kitchen) == 1
}

test "only the hall's door wins a house, and a door with too few cards behind it isn't stuck" {
  expect outcome(cleared(:cellar, 22)) == :leads_on and outcome(cleared(:cellar, 23)) == :too_few
  expect outcome(cleared(:kitchen, 10)) == :leads_on and outcome(cleared(:kitchen, 11)) == :too_few
  expect outcome(cleared(:kitchen, 17)) == :too_few and outcome(cleared(:hall, 10)) == :escaped
  expect doors_opened(cleared(:cellar, 23)) == 1
  expect cleared(:cellar, 0).refusal(:draw) == :door_open
  expect cleared(:hall, 0).refusal(:draw) == :escaped
}
