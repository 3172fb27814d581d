// Which dialog is on the screen. There's never more than one.
import ./ending

// A panel is a dialog that the player asks for. The summary comes up unasked.
pub type Panel = new_game | help
pub type Dialog = panel(Panel) | summary

var panel: Panel? = none

// A summary that's due waits behind a panel.
pub live shown: Dialog? = match @panel {
  some(panel) => :panel(panel)
  none => if ending.is_due { :summary } else { none }
}

pub fn open_panel(panel: Panel) { @panel = panel }
pub fn close_panel() { @panel = none }
