// The canvases that the game is drawn on.
import browser
import ./keyboard { SpotButtons }
import ./layout { Layout }
import ./motion { Motion }
import ./paint/shapes { Pen }
import ./paint/room
import ./paint/scene { Scene }
import ./pointer
import ./poses { poses, with_lifted }
import ./prospects { Prospect, prospects }
import ./session
import ./spots { tile_under }

// While the player thinks, only the water moves, and it can do with fewer frames.
const idle_frame_ms = 40.0

pub var layout = Layout(1280.0, 680.0)
var pixel_ratio = 1.0

live resting = poses(session.shown, @layout)

live open_tiles: List<Prospect> = if session.held is some(card) {
  prospects(session.game, card)
} else {
  []
}

live picture = Scene {
  layout: @layout,
  game: session.shown,
  poses: with_lifted(@resting, session.lifted, pointer.carried_by),
  prospects: @open_tiles,
  suggested: session.suggested_tile,
  aimed: tile_under(pointer.position, @layout),
}

live cursor = pointer.cursor_at(@layout)

pub view Stage() {
  <div class="stage" on.mount={watch_size(element)}>
    <canvas id="room" aria-hidden="true" on.mount={await keep_room_painted(element)}></canvas>
    <canvas
      id="scene"
      class="cursor-{@cursor.name}"
      aria-hidden="true"
      on.mount={await animate(element)}
      on.pointerdown={pointer.press(event, @layout)}
      on.pointermove={pointer.move(event)}
      on.pointerup={pointer.release(event, @layout)}
      on.pointercancel={pointer.cancel(event)}
    ></canvas>
    <SpotButtons layout={@layout}/>
  </div>
}

fn watch_size(stage: HTMLElement) {
  // The observer's first report comes after the deal has begun, from a deck in the wrong place.
  measure(stage)
  ResizeObserver(_ => measure(stage)).observe(stage)
}

fn measure(stage: HTMLElement) {
  @layout = Layout(F64(max(stage.client_width, 200)), F64(max(stage.client_height, 200)))
  @pixel_ratio = window.device_pixel_ratio
}

live backdrop = (@layout, @pixel_ratio, session.game.room, session.game.floor.heights)

fn keep_room_painted(canvas: HTMLCanvasElement) {
  // The browser wipes a canvas when it resets its graphics.
  canvas.on_contextrestored(_ => paint_room(canvas))
  loop {
    painted = copy @backdrop
    paint_room(canvas)
    await until @backdrop != painted
  }
}

fn paint_room(canvas: HTMLCanvasElement) {
  room.paint(fresh_pen(canvas) else return, @layout, session.game.room, session.game.floor)
}

fn animate(canvas: HTMLCanvasElement) {
  loop { await animate_round(canvas) }
}

fn animate_round(canvas: HTMLCanvasElement) {
  var last_frame = await Window.next_frame()
  var last_painted = 0.0
  round = session.round
  var motion = Motion(session.shown, @layout, @picture.poses)
  loop {
    now = await Window.next_frame()
    if session.round != round { return }

    // For someone who has asked for less motion, the picture jumps straight to where it would rest.
    is_still = Window.matches_media("(prefers-reduced-motion: reduce)")
    seconds = if is_still { 60.0 } else { (now - last_frame) / 1000.0 }
    last_frame = now
    before = copy motion
    motion.advance(session.shown, @picture.poses, seconds)
    if motion == before and now - last_painted < idle_frame_ms { continue }
    last_painted = now
    if fresh_pen(canvas) is some(pen) {
      @picture.paint(pen, motion, if is_still { 0.0 } else { now / 1000.0 })
    }
  }
}

// Wipes a canvas, and gives a pen that draws on it sharply in the layout's pixels.
fn fresh_pen(canvas: HTMLCanvasElement) -> Pen? {
  width = (@layout.width * @pixel_ratio).round().to_int_clamped(1, 8192)
  height = (@layout.height * @pixel_ratio).round().to_int_clamped(1, 8192)
  if canvas.width != width or canvas.height != height {
    canvas.width = width
    canvas.height = height
  }

  pen = try canvas.get_context("2d")
  pen.set_transform(F64(width) / @layout.width, 0, 0, F64(height) / @layout.height, 0, 0)
  pen.clear_rect(0, 0, @layout.width, @layout.height)
  pen
}
