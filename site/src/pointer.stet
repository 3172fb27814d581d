// Turns a mouse or a finger on the canvas into clicks and drags.
import ./dialogs
import ./geometry { Point }
import ./layout { Layout }
import ./session
import ./spots { Target, target_under, tile_under }

// A press that moves less than this is still a click.
const drag_threshold = 7.0

data Press { pointer_id: Int, target: Target?, start: Point, at: Point, is_drag: Bool = false }

var current: Press? = none
pub var position = Point {}

pub live carried_by = if @current is some(press) and is_carrying(press) {
  press.at - press.start
} else {
  Point {}
}

// A key may have put the dragged card back, or lifted another, since the drag began.
fn is_carrying(press: Press) -> Bool { press.is_drag and press.target?.card == session.held }

// A press is meant for the position that it began on, and mustn't end behind a dialog. The canvas
// acts on the pointer's own events and not on the browser's click, which is all that stray_taps
// stops. So without this, a card that's being dragged would still be laid.
task forget_press {
  restart on session.round, session.save.moves.size, dialogs.shown

  call_off()
}

fn call_off() {
  if @current.take() is some(press) and is_carrying(press) { session.put_back() }
}

fn point_of(event: PointerEvent) -> Point { Point { x: event.x, y: event.y } }

pub fn press(event: PointerEvent, layout: Layout) {
  is_second_finger = @current is some(first) and first.pointer_id != event.id
  if event.button != 0 or is_second_finger { return }
  at = point_of(event)
  @current = Press {
    pointer_id: event.id,
    target: target_under(at, session.game, layout),
    start: at,
    at,
  }
}

pub fn move(event: PointerEvent) {
  @position = point_of(event)
  if edit @current is some(press) and press.pointer_id == event.id {
    press.at = point_of(event)
    if not press.is_drag
        and (press.at - press.start).length() > drag_threshold
        and press.target?.card is some(card) {
      press.is_drag = true
      session.lift(card)
    }
  }
}

pub fn release(event: PointerEvent, layout: Layout) {
  press = finish(event) else return
  at = point_of(event)
  if press.is_drag {
    if not is_carrying(press) { return }
    if tile_under(at, layout) is some(tile) { session.lay_on(tile) } else { session.put_back() }
  } else if press.target is some(target) {
    // Not every move can be taken back, so sliding off a spot before letting go calls the click
    // off.
    if target_under(at, session.game, layout)?.spot == target.spot { session.choose(target) }
  } else {
    session.put_back()
  }
}

pub fn cancel(event: PointerEvent) {
  if @current?.pointer_id == event.id { call_off() }
}

fn finish(event: PointerEvent) -> Press? {
  if @current?.pointer_id == event.id { @current.take() } else { none }
}

pub type Cursor = plain | pointing | open_hand | closed_hand

pub fn cursor_at(layout: Layout) -> Cursor {
  if @current is some(press) and is_carrying(press) { return :closed_hand }
  target = target_under(@position, session.game, layout) else return :plain
  if target.spot is :deck or session.held is not none { return :pointing }
  if target.card is none { :plain } else { :open_hand }
}
