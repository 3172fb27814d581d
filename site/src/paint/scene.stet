// One frame of everything that lies on the room.
import browser
import math { pi }
import ../card { Card, Wetness }
import ../floor { Tile }
import ../game { Game }
import ../geometry { Point, mix }
import ../layout { Layout }
import ../motion { Effect, Motion, Sprite }
import ../poses { Pose }
import ../prospects { Prospect }
import ./cards
import ./fittings
import ./shapes { Pen, glow, lamplight, set_font }
import ./targets
import ./warnings
import ./water

// What a frame is of, apart from how far things have got in moving.
pub data Scene {
  layout: Layout,
  game: Game,
  poses: List<Pose>,
  prospects: List<Prospect>,
  suggested: Tile?,
  aimed: Tile?,
}

// `time` is in seconds, and only drives things that go round and round.
pub fn Scene.paint(self, pen: Pen, motion: Motion, time: F64) {
  water.paint(pen, @layout, @game.floor, motion.water, time)
  for effect in motion.effects {
    if effect.flourish is :ink(is_red) { paint_ink(pen, effect, is_red, @layout) }
  }

  water.paint_labels(pen, @layout, @game.floor)
  water.paint_drip(pen, @layout, @game.floor, time)
  fittings.paint_door(pen, @layout, @game, motion.door)
  fittings.paint_bench_marks(pen, @layout, @game)
  targets.paint(pen, @layout, @prospects, @aimed)

  @paint_cards(pen, motion, time, are_lifted: false)
  fittings.paint_pegs(pen, @layout, @game)
  fittings.paint_draw_label(pen, @layout, @game)
  if not @game.is_door_open() { warnings.paint(pen, @layout, @game) }
  @paint_cards(pen, motion, time, are_lifted: true)
  targets.paint_captions(pen, @layout, @prospects)
  if @suggested is some(tile) { targets.paint_arrow(pen, @layout, tile, time) }
  for effect in motion.effects {
    if effect.flourish is :points(points) { paint_points(pen, effect, points, @layout) }
  }
}

fn Scene.paint_cards(self, pen: Pen, motion: Motion, time: F64, are_lifted: Bool) {
  for card in motion.painting_order(@poses.filter(pose => pose.is_lifted == are_lifted)) {
    sway = if @game.lies_in_water(card) { (time * 1.3 + F64(card)).sin() * 0.025 } else { 0.0 }
    paint_sprite(pen, card, motion.sprites[card], sway)
  }
}

fn paint_sprite(pen: Pen, card: Card, sprite: Sprite, sway: F64) {
  scale = sprite.area.width / 100.0
  pen.save()
  pen.translate(sprite.area.center().x, sprite.area.center().y)
  pen.rotate(sprite.angle + sway)
  pen.scale(scale * max((sprite.turn * pi).cos().abs(), 0.02), scale)
  if sprite.wetness <= 2.0 { cards.paint_shadow(pen, sprite.lift) }
  if sprite.lift > 0.1 { cards.paint_halo(pen, sprite.lift) }
  if sprite.turn < 0.5 { cards.paint_back(pen) } else { paint_washing(pen, card, sprite.wetness) }
  pen.restore()
}

// Between two stages, the drier face fades away to leave the wetter.
fn paint_washing(pen: Pen, card: Card, wetness: F64) {
  stage = wetness.ceil().to_int_clamped(0, 3)
  cards.paint_face(pen, card, Wetness.all[stage])
  if F64(stage) > wetness {
    pen.global_alpha = F64(stage) - wetness
    cards.paint_face(pen, card, Wetness.all[stage - 1])
  }
}

fn paint_ink(pen: Pen, effect: Effect, is_red: Bool, layout: Layout) {
  radius = layout.card_width() * mix(0.8, 2.0, effect.age.sqrt())
  opacity = 0.65 * (effect.age.sqrt() * pi).sin()

  // Ink only shows where there's water for it to run into.
  pen.global_composite_operation = :source_atop
  glow(pen, effect.center, radius, if is_red { "225 30 50" } else { "5 5 20" }, opacity)
  pen.global_composite_operation = :source_over
}

fn paint_points(pen: Pen, effect: Effect, points: Int, layout: Layout) {
  size = layout.card_width() * 0.6
  center = effect.center - Point { y: effect.age.sqrt() * size }
  pen.save()
  pen.global_alpha = min((1.0 - effect.age) * 3.0, 1.0)
  glow(
    pen,
    effect.center,
    size * mix(1.5, 3.5, effect.age),
    "255 210 122",
    0.6 * (1.0 - effect.age),
  )
  set_font(pen, size)
  pen.line_width = size * 0.16
  pen.stroke_style = "#33200f"
  pen.stroke_text("+{points}", center.x, center.y)
  pen.fill_style = lamplight
  pen.fill_text("+{points}", center.x, center.y)
  pen.restore()
}
