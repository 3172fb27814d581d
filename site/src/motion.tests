import ./game { staged }
import ./helpers/games { pass }
import ./helpers/notation { named }
import ./poses { poses }

const desk = Layout(1200.0, 700.0)

fn run_for(edit motion: Motion, game: Game, frames: Int) {
  for _ in 0..frames { motion.advance(game, poses(game, desk), 1.0 / 60.0) }
}

test "the picture comes to rest on the game, and only ever shows a card getting wetter" {
  var game = staged(["", "9c 2h"])
  var motion = Motion(game, desk, poses(game, desk))
  for _ in 0..5 {
    before = motion.sprites[named("2h")].wetness
    pass(edit game, 1)
    run_for(edit motion, game, 10)
    expect motion.sprites[named("2h")].wetness >= before
  }

  run_for(edit motion, game, 240)
  expect motion.water == 8.0 and motion.effects.is_empty()
  expect motion.sprites[named("2h")].wetness == 3.0
  for pose in poses(game, desk) { expect motion.sprites[pose.card].area == pose.area }
}

test "ink runs from cards as they go damp, and a rescued run shows its points, once" {
  var game = staged(["", "9c 2h", "", "9s 8h 7s 6d 5c"], hand: "2d 4h")
  var motion = Motion(game, desk, poses(game, desk))
  pass(edit game, 2)
  game.play(:lay(named("4h"), 3))
  run_for(edit motion, game, 5)
  expect motion.effects.map(effect => effect.flourish) == [:ink(true), :ink(false), :points(100)]
}
