// The picture as it is this instant. It chases the game, and never changes it.
import ./card { Card, Wetness, pack_size }
import ./game { Game }
import ./geometry { Area, Point, mix }
import ./layout { Layout }
import ./outcome { run_scores }
import ./poses { Pose }
import ./tableau { run_length }

// `turn` goes from 0 for a card's back to 1 for its face, and `wetness` from 0 for dry to 3 for
// pulp. A sprite stays where it is for `wait` more seconds.
pub data Sprite {
  area: Area,
  angle: F64 = 0.0,
  turn: F64 = 0.0,
  lift: F64 = 0.0,
  wetness: F64 = 0.0,
  wait: F64 = 0.0,
}

pub type Flourish = ink(is_red: Bool) | points(Int)

// `age` goes from 0 to 1, and then the effect is gone.
pub data Effect { flourish: Flourish, center: Point, age: F64 = 0.0 }

const effect_seconds = 2.0

pub type Motion {
  pub readonly sprites: List<Sprite>,
  pub readonly effects: List<Effect> = [],
  pub readonly water: F64 = 0.0,
  // From 0 for shut to 1 for open.
  pub readonly door: F64 = 0.0,
  // The game as it was in the last frame.
  seen: Game,
}

// The cards start on the deck, and are dealt out one after another.
pub fn Motion.new(game: Game, layout: Layout, poses: [Pose]) -> Motion {
  var sprites = List.filled(pack_size, Sprite { area: layout.deck() })
  for order, pose in poses {
    sprites[pose.card].wait = F64(order) * 0.016
    sprites[pose.card].wetness = F64(Int(game.wetness[pose.card]))
  }

  Motion { sprites, seen: game }
}

pub fn Motion.advance(edit self, game: Game, poses: [Pose], seconds: F64) {
  @start_effects(game)
  for pose in poses {
    @sprites[pose.card].chase(pose, game.wetness[pose.card], seconds)
  }

  for edit effect in @effects { effect.age += seconds / effect_seconds }
  @effects.retain(effect => effect.age < 1.0)
  @water = ease(@water, F64(game.floor.water()), 4.5, seconds)
  @door = ease(@door, if game.is_door_open() { 1.0 } else { 0.0 }, 2.0, seconds)
}

fn Motion.start_effects(edit self, game: Game) {
  if game.wetness == @seen.wetness and game.tableau.line == @seen.tableau.line { return }

  for card in 0..pack_size {
    if @seen.wetness[card] == :dry and game.wetness[card] == :damp {
      flourish = Flourish.ink(game.face(card).suit.is_red)
      @effects.push(Effect { flourish, center: @sprites[card].area.center() })
    }
  }

  for index in @seen.tableau.line.size..game.tableau.line.size {
    edit sprite = @sprites[game.tableau.line[index]]
    sprite.wait = 0.1 + F64(index % run_length) * 0.06
    if index % run_length == run_length / 2 {
      flourish = Flourish.points(run_scores(game)[index / run_length])
      @effects.push(Effect { flourish, center: sprite.area.center() })
    }
  }

  @seen = game
}

fn Sprite.chase(edit self, pose: Pose, wetness: Wetness, seconds: F64) {
  @wetness = min(@wetness + seconds * 2.0, F64(Int(wetness)))
  @wait = max(@wait - seconds, -1.0)
  if @wait > 0.0 { return }

  rate = if pose.is_lifted { 34.0 } else { 13.0 }
  @area = Area {
    x: ease(@area.x, pose.area.x, rate, seconds),
    y: ease(@area.y, pose.area.y, rate, seconds),
    width: ease(@area.width, pose.area.width, rate, seconds),
    height: ease(@area.height, pose.area.height, rate, seconds),
  }

  // A card that's carried sideways swings a little.
  swing = ((pose.area.x - @area.x) / pose.area.width * 0.15).clamp(-0.25, 0.25)
  @angle = ease(@angle, pose.angle + swing, 16.0, seconds)
  @turn = ease(@turn, if pose.is_face_up { 1.0 } else { 0.0 }, 12.0, seconds)
  @lift = ease(@lift, if pose.is_lifted { 1.0 } else { 0.0 }, 14.0, seconds)
}

// The cards from back to front. Those in the air pass over those that are lying down.
pub fn Motion.painting_order(self, poses: [Pose]) -> List<Card> {
  in_order = poses.sorted_by(pose => {
    sprite = @sprites[pose.card]
    distance = (sprite.area.center() - pose.area.center()).length()
    not pose.is_lifted and sprite.wait <= 0.0 and distance > pose.area.width * 0.6
  })

  in_order.map(pose => pose.card)
}

// Closes the same share of the gap each second, whatever the frame rate.
fn ease(from: F64, to: F64, rate: F64, seconds: F64) -> F64 {
  if (to - from).abs() < 0.002 { to } else { mix(to, from, (-rate * seconds).exp()) }
}
