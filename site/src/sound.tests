import test_tabs
import ./game { staged }
import ./helpers/games { pass }
import ./helpers/notation { named }
import ./helpers/playing { open_game }

test "only a move that rescues a run rings the chime" {
  before = staged(["", "", "", "9c 8h 7s 6d 5c"], hand: "2d 4h")
  var plain = copy before, rescuing = copy before
  pass(edit plain, 1)
  rescuing.play(:lay(named("4h"), 3))
  expect tones_for(before, rescuing) == tones_for(before, plain) + chime([0, 4, 7, 12])
}

test "muting outlasts a reload, and M undoes it" with test_tabs {
  tab = open_game()
  tab.click("Mute")
  tab.reload()
  expect tab.is_visible("Unmute")
  tab.press("m")
  expect tab.is_visible("Mute")
}
