// Keeps a tap or a click from landing on something that it wasn't meant for. A press is stray if a
// dialog opens or closes before it ends, or if it begins in the summary's first half second.
import browser
import ./dialogs

const time_to_notice = 500ms

var is_too_soon = false

// The pointers that are down, apart from those whose press is stray.
var meant = Set<Int>()

// Whether the press that last began or ended is stray. The browser's click comes after its end.
var is_stray = false

// This guards the buttons and the dialogs' backdrop, which act on the browser's click. That comes
// even after pointer.forget_press has called the same press off, since that only guards the canvas.
task watch_dialogs {
  restart on dialogs.shown

  @meant = Set()
  @is_too_soon = dialogs.shown == :summary
  await sleep(time_to_notice)
  @is_too_soon = false
}

// A finger's click goes to whatever is under it as it lifts. So this listens on the window, ahead
// of every handler on the page.
pub fn add_listeners() {
  window.on_pointerdown(event => begin(event.pointer_id), capture: true)
  window.on_pointerup(event => end(event.pointer_id), capture: true)
  window.on_pointercancel(event => end(event.pointer_id), capture: true)

  // A mousedown would move the focus to a button, where the next Enter would press it.
  window.on_mousedown(event => stop_if_stray(event), capture: true)
  window.on_click(event => stop_if_stray(event), capture: true)
}

fn begin(pointer: Int) {
  @is_stray = @is_too_soon
  if not @is_stray { @meant.add(pointer) }
}

fn end(pointer: Int) {
  @is_stray = not @meant.has(pointer)
  @meant.swap_remove(pointer)
}

fn stop_if_stray(event: MouseEvent) {
  is_from_a_key = event.detail == 0
  if is_from_a_key or not (@is_stray or @is_too_soon) { return }
  event.prevent_default()
  event.stop_propagation()
}
