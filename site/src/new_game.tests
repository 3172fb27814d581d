import test_tabs { css, role }
import ./helpers/playing { open_saved, saved_in, shows_whole }
import ./rooms { Kind }
import ./saves { Save }

with test_tabs

const choices: Text = css("dialog button, dialog input")

test "all of New game's choices show whole on a phone held either way, and none covers another" {
  set_time_limit(120s)

  // The longest number gives the dialog its longest words.
  tab = open_saved(Save { kind: each(Kind.house, Kind.single), deal: 99_999_999 }, is_phone: true)
  for (width, height) in [(667, 375), (844, 390), (320, 568)] {
    tab.resize(width, height)
    tab.tap("New game")
    boxes = tab.bounding_boxes(choices)
    expect boxes.size == 8 and shows_whole(tab, choices, width, height)
    for i, box in boxes { expect boxes[..i].all(other => not box.overlaps(other)) }
    expect not tab.bounding_box(css("dialog form")).overlaps(tab.bounding_box(css(".choices")))
    tab.tap("Cancel")
  }
}

test "on a shorter screen, Cancel stays in view and keeps the game" {
  tab = open_saved(Save { deal: 7 }, is_phone: true)
  tab.resize(667, 300)
  tab.tap("New game")
  expect shows_whole(tab, "Cancel", 667, 300)
  tab.tap("Cancel")
  expect not tab.is_visible(role(:dialog)) and saved_in(tab) == Save { deal: 7 }
}

test "choosing the other kind changes what's offered, and Cancel forgets that choice" {
  save = Save { kind: :house, deal: 7 }
  tab = open_saved(save)
  tab.click("New game")
  expect not tab.is_disabled("This house again")
  tab.click("Single room")
  expect tab.is_disabled("This deal again") and tab.is_visible("Deal number")
  expect tab.is_visible("You're on house 7. Starting another leaves it behind.")
  tab.click("Cancel")
  tab.click("New game")
  expect tab.texts(css("dialog [aria-pressed=true]")) == ["House"] and saved_in(tab) == save
}
