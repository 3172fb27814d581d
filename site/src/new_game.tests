import test_tabs { css }
import ./game { Game }
import ./helpers/playing { deal_shown, open_game, open_saved, saved_in, shows, tally }
import ./rooms { Kind }
import ./saves { Save }

with test_tabs

test "a deal is picked by date or by number, and a bad number is refused" {
  tab = open_game()
  tab.click("New game")
  tab.click("Today's deal")
  expect deal_shown(tab, 20270301)
  tab.click("New game")
  for bad in ["0", "100000000", "wet"] {
    tab.type("Deal number", bad)
    expect tab.is_disabled("Deal")
  }

  tab.type("Deal number", "42")
  tab.click("Deal")
  expect deal_shown(tab, 42)
}

test "New game offers either kind, at random, for today or by number, each with its own best" {
  set_time_limit(120s)
  tab = open_game()
  tab.store(:local, "best", "830")
  tab.store(:local, "house_best", "2000")
  for (kind, label, best) in [(Kind.house, "House", "2000"), (Kind.single, "Single room", "830")] {
    tab.click("New game")
    tab.click(label)
    tab.click("Random {kind.noun}")
    expect saved_in(tab).kind == kind and saved_in(tab).deal != 1 and tally(tab)[3] == best
    tab.click("New game")
    tab.click("Today's {kind.noun}")
    expect saved_in(tab) == Save { kind, deal: 20270301 }
    tab.click("New game")
    tab.type("{kind.heading} number", "42")
    tab.click("Deal")
    expect shows(tab, Game.deal(42, kind: kind)) and deal_shown(tab, 42, noun: kind.noun)
  }
}

test "choosing the other kind changes what's offered, and Cancel forgets that choice" {
  save = Save { kind: :house, deal: 7 }
  tab = open_saved(save)
  tab.click("New game")
  expect not tab.is_disabled("This house again")
  tab.click("Single room")
  expect tab.is_disabled("This deal again") and tab.is_visible("Deal number")
  expect tab.is_visible("You're on house 7. Starting another leaves it behind.")
  tab.click("Cancel")
  tab.click("New game")
  expect tab.texts(css("dialog [aria-pressed=true]")) == ["House"] and saved_in(tab) == save
}
