// Helpers for the page tests, which play on the canvas as a person would.
import json
import test_tabs { BrowserTab, css, open_blank_tab, role, wait }
import ../card { Card }
import ../game { Game, Move }
import ../geometry { Point }
import ../layout { Layout }
import ../narration { describe }
import ../outcome { cards_left, score }
import ../saves { Save }
import ../spots { all_spots }
import ./games { game_of, house_with, without_last_move }
import ./notation { tile_named }

pub const scene: Text = css("#scene")

// Opens the first deal as a single room. It has its leak at D1, and the water goes on to C1, C2 and
// B2. From the floor up:
//
//         A          B          C          D          E
//   1  3c 4h 9h   9s 2d 4c   3d 2h 6h
//   2  4d As Jc              10d Kc 8c             5h 7h 10s
//   3                        Qh Kh 5c   Ks 10h 8d  10c Qs 5d
//   4                        7d 3h Kd   5s Qd Ad   Ah 6d 3s
//
// The hand is Js 4s 8s 7c.
pub fn open_game() -> BrowserTab { open_saved(Save {}) }

// Opens that room with these moves already made.
pub fn open_game_after(moves: [Move], hints: Size = 0) -> BrowserTab {
  open_saved(Save { moves, hints })
}

// With no save, it's a first visit.
pub fn open_saved(save: Save?, is_phone: Bool = false) -> BrowserTab {
  tab = open_blank_tab()
  if is_phone { tab.add_touch_screen() }
  tab.set_frame_rate(5)
  if save is some(it) { tab.store(:local, "game", json.encode(it)) }
  tab.visit("/")

  // By then the cards have been dealt.
  wait(1600ms)
  tab
}

// By then the summary has opened, and takes clicks.
pub fn wait_for_summary() { wait(2400ms) }

pub fn layout_of(tab: BrowserTab) -> Layout {
  canvas = tab.bounding_box(scene)
  Layout(canvas.width.round(), canvas.height.round())
}

// The middle of a tile, which is on the top card of a small pile.
pub fn middle(tab: BrowserTab, name: Str) -> Point {
  layout_of(tab).tile(tile_named(name)).center()
}

// The corner that shows of a card in a pile of `count`.
pub fn corner(tab: BrowserTab, name: Str, index: Int, count: Int) -> Point {
  layout_of(tab).pile_slot(tile_named(name), index, count).at(0.1, 0.07)
}

pub fn in_hand(tab: BrowserTab, index: Int) -> Point { layout_of(tab).hand_slot(index).center() }

pub fn point(tab: BrowserTab, at: Point) { tab.point_at(scene, at.x, at.y) }

pub fn click(tab: BrowserTab, at: Point) {
  point(tab, at)
  tab.pointer_down()
  tab.pointer_up()
}

pub fn drag(tab: BrowserTab, from: Point, to: Point) {
  point(tab, from)
  tab.pointer_down()
  point(tab, to)
  tab.pointer_up()
}

pub fn notice(tab: BrowserTab) -> Text { tab.texts(css("footer [role=status]")).join("") }
pub fn tally(tab: BrowserTab) -> List<Text> { tab.texts(css(".tally dd")) }

// Whether every pile, the hand, the deck and the tally are this game's.
pub fn shows(tab: BrowserTab, game: Game) -> Bool {
  figures = ["{score(game)}", "{game.runs_rescued()} of {game.room.runs}", "{game.cards_lost()}"]
  screen = tab.screen()
  tally(tab)[..3] == figures and all_spots.all(spot => screen.contains(describe(game, spot)))
}

pub fn saved_in(tab: BrowserTab) -> Save {
  json.try_decode<Save>(tab.stored(:local, "game") else "") else panic("There's no save.")
}

// Whether New game says that the player is on this deal.
pub fn deal_shown(tab: BrowserTab, number: Int, noun: Str = "deal") -> Bool {
  tab.click("New game")
  is_shown = tab.is_visible("You're on {noun} {number}. Starting another leaves it behind.")
  tab.click("Cancel")
  is_shown
}

// The corner that shows of a card, wherever it is.
pub fn corner_of(tab: BrowserTab, game: Game, card: Card) -> Point {
  layout = layout_of(tab)
  area = match game.tableau.place_of(card) else panic("That card is out of reach.") {
    :hand(index) => layout.hand_slot(index)
    :pile(tile, index) => layout.pile_slot(tile, index, game.pile(tile).size)
  }

  area.at(0.1, 0.07)
}

// Makes a move of `game` with the pointer.
pub fn make(tab: BrowserTab, game: Game, move: Move) {
  layout = layout_of(tab)
  :lay(card, to) = move else return click(tab, layout.deck().center())
  drag(tab, corner_of(tab, game, card), layout.tile(to).center())
}

// Makes legal moves with the pointer, and sees that each is saved.
pub fn play(tab: BrowserTab, moves: [Move]) {
  for move in moves {
    // A first visit has saved nothing yet.
    save = if tab.stored(:local, "game") is none { house_with("") } else { saved_in(tab) }
    make(tab, game_of(save), move)
    expect saved_in(tab).moves == save.moves + [move]
  }
}

// Makes a save's last move with the pointer, and waits for any summary.
pub fn finish(save: Save) -> BrowserTab {
  before = without_last_move(save)
  tab = open_saved(before)

  // No summary comes before that move, unless the game is already out of cards.
  if cards_left(game_of(before)) >= 6 {
    wait(400ms)
    expect not tab.is_visible(role(:dialog))
  }

  play(tab, save.moves[before.moves.size..])
  wait_for_summary()
  tab
}
