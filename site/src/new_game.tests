import test_tabs { css }
import ./helpers/playing { open_saved, saved_in }
import ./saves { Save }

with test_tabs

test "choosing the other kind changes what's offered, and Cancel forgets that choice" {
  save = Save { kind: :house, deal: 7 }
  tab = open_saved(save)
  tab.click("New game")
  expect not tab.is_disabled("This house again")
  tab.click("Single room")
  expect tab.is_disabled("This deal again") and tab.is_visible("Deal number")
  expect tab.is_visible("You're on house 7. Starting another leaves it behind.")
  tab.click("Cancel")
  tab.click("New game")
  expect tab.texts(css("dialog [aria-pressed=true]")) == ["House"] and saved_in(tab) == save
}
