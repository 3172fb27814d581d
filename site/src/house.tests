// Plays a house on the page.
import json
import test_tabs { BrowserTab, css, role, wait }
import ./advisor { advice }
import ./game { Game }
import ./helpers/games {
  advised_from, at_door_of, careless_game, first_cellar, game_of, go_on, through_cellar,
  without_last_move,
}
import ./helpers/notation { written }
import ./helpers/playing {
  click, drag, finish, make, middle, notice, open_saved, play, saved_in, shows, tally,
  wait_for_summary,
}
import ./outcome { Outcome, outcome, room_score, score }
import ./playthrough { Playthrough }
import ./saves { Save }

with test_tabs

fn whereabouts(tab: BrowserTab) -> List<Text> { tab.texts(css(".whereabouts > span")) }
fn receipt(tab: BrowserTab) -> List<Text> { tab.texts(css(".receipt div")) }

test "the cellar's door opens, its summary adds up, and Go on deals the kitchen" {
  set_time_limit(120s)
  tab = open_saved(none)
  tab.store(:local, "best", "90")
  expect whereabouts(tab) == ["Cellar, room 1 of 3", "10 cards to spare"]
  play(tab, through_cellar())
  wait_for_summary()
  expect receipt(tab)
    == ["Cellar 555", "3 of 3 runs rescued 205", "14 tiles still dry 350", "Total 555"]
  expect tab.texts(css(".pack li")) == ["39 dry", "5 damp", "7 soaked", "1 pulp"]
  expect tally(tab) == ["555", "3 of 3", "1", "555"]
  expect tab.stored(:local, "house_best") == "555" and tab.stored(:local, "best") == "90"
  expect not tab.is_visible("Try again")

  tab.reload()
  wait_for_summary()
  tab.click("Go on")
  expect tally(tab) == ["555", "0 of 5", "1", "555"] and shows(tab, go_on(first_cellar()))
  expect whereabouts(tab) == ["Kitchen, room 2 of 3", "9 cards to spare"]
  expect notice(tab).starts_with("The kitchen's door needs five runs.")
  wait(2s)
  expect not tab.is_visible(role(:dialog)) and not tab.is_visible("Go on")
  tab.reload()
  expect shows(tab, go_on(first_cellar()))
}

test "Go on stays within reach once the summary is closed, and the keys work after it" {
  tab = finish(at_door_of(:cellar))
  tab.click("Close")
  tab.press("d")
  expect notice(tab) == "The door is open, so this room is over."
  tab.press("h")
  tab.click("Go on")
  expect saved_in(tab) == Save { kind: :house, earlier: [through_cellar()] }
  tab.press("1")
  expect notice(tab) == "Holding the 8 of clubs."
}

test "once the door is open, nothing can be lifted and no hint is counted" {
  tab = finish(at_door_of(:cellar))
  tab.click("Close")
  news = notice(tab)
  tab.press("1")
  expect notice(tab) == news
  click(tab, middle(tab, "C4"))
  expect notice(tab) == news
  drag(tab, middle(tab, "C4"), middle(tab, "A4"))
  expect notice(tab) == news
  tab.press("h")
  expect notice(tab) == "There's no move left to suggest."
  expect saved_in(tab) == at_door_of(:cellar) and tab.is_visible("Go on")
}

test "Go on leaves the footer when the summary is due, even if that waits behind another dialog" {
  tab = open_saved(without_last_move(at_door_of(:cellar)))
  play(tab, written("3c>B1"))
  tab.click("How to play")
  expect tab.count(css("footer .go-on")) == 1
  wait_for_summary()
  expect tab.count(css("footer .go-on")) == 0 and not tab.is_visible(role(:dialog, "Result"))
}

test "a hint in the cellar stops the rest of the house counting toward the best" {
  set_time_limit(120s)
  tab = open_saved(none)
  tab.click("Hint")
  tab.press("escape")
  play(tab, through_cellar())
  expect tally(tab) == ["555", "3 of 3", "1", "0"]
  tab.click("Go on")
  var game = go_on(first_cellar())
  for move in advised_from(game) {
    if game.runs_rescued() > 0 { break }
    make(tab, game, move)
    game.play(move)
  }

  expect score(game) > 555 and tally(tab) == ["{score(game)}", "1 of 5", "1", "0"]
  expect tab.stored(:local, "house_best") is none
}

test "the hall's door wins, the summary lists each room, and Try again starts from the cellar" {
  save = at_door_of(:hall)
  (kitchen, hall) = (room_score(game_of(at_door_of(:kitchen))), room_score(game_of(save)))
  total = 555 + kitchen + hall
  tab = finish(save)
  expect whereabouts(tab)[0] == "Hall, room 3 of 3"
  expect tab.is_visible("You're out!") and not tab.is_visible("Go on")
  expect tab.has_text(role(:dialog), "after {16 + save.earlier[1].size + save.moves.size} moves")
  expect tab.texts(css(".receipt .room, .receipt .total"))
    == ["Cellar 555", "Kitchen {kitchen}", "Hall {hall}", "Total {total}"]
  tab.click("Copy result")
  expect tab.copied() == "Patience on a Wet Floor, house 1: 3 of 3 doors opened, {total} points."
  tab.click("Try again")
  expect shows(tab, Game.deal(1, kind: :house)) and tally(tab) == ["0", "0 of 3", "0", "{total}"]
}

// The kitchen of house 1, played at random. To reach its door, the advisor takes over once eleven
// cards are lost.
fn careless_kitchen(end: Outcome) -> Save {
  careless_game(
    Save { kind: :house, earlier: [through_cellar()] },
    it => outcome(it.game) == end,
    steer: (game, move) => if game.cards_lost() > 10 and end == :too_few {
      advice(game)
    } else {
      move
    },
  )
}

test "a house ends when its player is stuck, or opens a door with too few cards for the next" {
  set_time_limit(120s)
  end = each(Outcome.stuck, Outcome.too_few)
  save = careless_kitchen(end)
  tab = finish(save)
  expect tab.is_visible(if end == :stuck { "Stuck" } else { "Too few cards" })
  expect tab.screen().lower_ascii().contains("stuck") == (end == :stuck)
  expect tab.texts(css(".receipt .room")) == ["Cellar 555", "Kitchen {room_score(game_of(save))}"]
  expect tab.is_visible("Try again") and not tab.is_visible("Go on")
  tab.click("New house")
  expect saved_in(tab).kind == :house and tally(tab)[..3] == ["0", "0 of 3", "0"]
}

test "when one tab goes on, the other follows" {
  tabs = [open_saved(at_door_of(:cellar)), open_saved(none)]
  wait(2s)
  expect tabs.all(tab => tab.is_visible("The door is open"))
  tabs[1].click("Go on")
  wait(200ms)
  expect tabs.all(tab => shows(tab, go_on(first_cellar())) and not tab.is_visible(role(:dialog)))
}

test "Go on, in a tab that slept through the kitchen, neither deals it again nor leaves it" {
  tab = finish(at_door_of(:cellar))
  later = at_door_of(:kitchen)
  tab.store(:local, "game", json.encode(later), is_heard: false)
  tab.click("Go on")
  expect saved_in(tab) == later and shows(tab, game_of(later))
}

test "the page says when the eleventh card is pulped, and play goes on" {
  whole = careless_kitchen(:too_few)
  var played = Playthrough.of(Save { ..whole, moves: [] })
  while played.game.cards_lost() <= 10 { played.play(whole.moves[played.save.moves.size]) }

  tab = finish(played.save)
  expect notice(tab).contains("too few are left for the hall's door")
  expect whereabouts(tab)[1] == "Too few cards to win" and not tab.is_visible(role(:dialog))
  make(tab, played.game, whole.moves[played.save.moves.size])
  expect saved_in(tab).moves.size == played.save.moves.size + 1
}
