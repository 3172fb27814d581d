import random
import ./game { pass, staged }
import ./staging { named }

test "a run scores 40, and 10 more for each dry card" {
  var game = staged(["", "", "", "9c 8h 7s 6d 5c"], hand: "4h")
  expect score(game) == 0
  game.play(:lay(named("4h"), 3))
  expect score(game) == 100 and cards_left(game) == 46
}

test "a damp card adds 5 to its run, and a soaked one nothing" {
  var game = staged(["", "2h", "5s 4s", "", "", "", "Kd Qc Jh"])
  pass(edit game, 4)
  game.play(:lay(named("2h"), 6))
  pass(edit game, 1)
  game.play(:lay(named("5s"), 6))
  expect run_scores(game) == [40 + 3 * 10 + 0 + 2 * 5]
}

test "losing a fifth card leaves too few for eight runs" {
  var four_lost = staged(["", "2c 2d 2h 2s"]), five_lost = staged(["", "2c 2d 2h 2s 3s"])
  pass(edit four_lost, 5)
  pass(edit five_lost, 5)
  expect four_lost.cards_lost() == 4 and runs_possible(four_lost) == 8
  expect five_lost.cards_lost() == 5 and runs_possible(five_lost) == 7
}

test "however it's played, a game goes on just as long as there's a move, and ends" (number: u16) {
  var game = Game.deal(number), rng = random.new(number)
  for _ in 0..80 {
    move = rng.choice(game.legal_moves()) else break
    expect outcome(game) == :playing
    before = score(game)
    game.play(move)
    expect score(game) >= before
  }

  expect outcome(game) != :playing
}
