import random
import test_tabs { BrowserTab, wait }
import ./floor { tile_name, tiles }
import ./game { cornered, staged }
import ./helpers/games {
  careless_game, game_of, house_with, pass, through_cellar, without_last_move,
}
import ./helpers/notation { named, tile_named, written }
import ./helpers/playing {
  click, corner_of, in_hand, layout_of, make, notice, open_game, open_saved, scene,
  wait_for_summary,
}
import ./playthrough { Playthrough }
import ./rooms { Room }
import ./saves { Save }
import ./tableau { new_pack }

test "each tile that takes a card says what would come of it" {
  var game = staged(["", "2c 2s", "Kd", "9c 8h 7s 6d 5c", "5s"], hand: "2d 4h")
  pass(edit game, 4)
  all = prospects(game, named("4h"))
  expect all[..4].map(it => it.tile) == [1, 3, 4, 5]
  expect all[..4].map(it => it.consequence) == [
    Consequence { pulped: 2 },
    Consequence { points: 100, pulped: 2 },
    Consequence { pulped: 2 },
    Consequence { pulped: 2 },
  ]
  expect all[..4].map(it => it.is_bare) == [false, false, false, true]
}

test "a run that the water completes elsewhere is credited to every tile" {
  var game = staged(["", "9c 8c 7c 6c 5c 4c"], hand: "2d Kh")
  pass(edit game, 2)
  all = prospects(game, named("Kh"))
  expect all.size == 17
    and all.all(it => it.is_bare and it.consequence == Consequence { points: 70 })
}

fn caption_on(tile: Tile, game: Game, card: Card) -> Text {
  prospect =
    prospects(game, card).first_where(it => it.tile == tile) else panic("That tile is dark.")
  prospect.consequence.caption() else ""
}

test "a tile that would rescue a run still warns of the card that it would pulp" {
  var game = staged(["", "9c 2h 7s Kd 5c", "", "", "Qh Js"])
  pass(edit game, 4)
  expect caption_on(1, game, named("Qh")) == "Run +60\nPulps 1"
}

// What each tile that takes the card says, as in "C1 Pulps 3".
fn captions(game: Game, card: Card) -> List<Text> {
  prospects(game, card).map(it => "{tile_name(it.tile)} {it.consequence.caption() else "-"}")
}

fn on_each(names: Str, caption: Str) -> List<Text> {
  names.words().list().map(name => "{name} {caption}")
}

fn before_pulp_on_c1() -> Save { house_with("8s>A1 7c>D3 Js>A4 4s>E3") }

fn before_the_water_makes_a_run() -> Save {
  Save { deal: 256, moves: written("9c>A4 10h>D1 8c>B4 8c>D2 8s>B4 8d>D1") }
}

test "every tile warns of the cards that the move would pulp on another" {
  game = game_of(before_pulp_on_c1())
  expect captions(game, named("Js")) == on_each("C1 E1 B2 D2 A3 B3 B4", "Pulps 3")
  (for_top, for_all) = (captions(game, named("6h")), captions(game, named("3d")))
  expect not for_top.is_empty() and for_top.all(it => it.ends_with(" Pulps 2"))
  expect not for_all.is_empty() and for_all.all(it => not it.contains("Pulps"))
}

test "every tile tells of a run that the move would rescue on another" {
  game = game_of(before_the_water_makes_a_run())
  expect captions(game, named("Ac")) == on_each("B2 C2 E2 A3 B3 C4 D4", "Run +40")
}

test "a lay that opens the door tells of its run without the bonus, and of pulp elsewhere" {
  game = game_of(Save { kind: :house, moves: through_cellar()[..15] })
  expect captions(game, named("3c"))
    == ["B1 Run +50\nPulps 1"] + on_each("E1 D2 A3 B3 A4", "Pulps 1")
}

// Makes the move, and reports on every card of the pack.
fn what_comes_of(tile: Tile, game: Game, card: Card) -> Text {
  after = game.after(:lay(card, tile)) else panic("The move was refused.")
  rescued = after.tableau.line.filter(it => not game.tableau.line.has(it))
  points = rescued.size / 6 * 100 - 5 * rescued.sum(it => Int(after.wetness[it]))
  pulped = new_pack.count(it => after.wetness[it] == :pulp and game.wetness[it] != :pulp)
  lines = [
    (points > 0, "Run +{points}"),
    (pulped > 0, "Pulps {pulped}"),
    (after.legal_moves().is_empty() and not after.is_door_open(), "Dead end"),
  ]

  lines.filter(it => it.0).map(it => it.1).join("\n")
}

test "every caption in a game tells all that comes of its move" (number: u16) {
  set_time_limit(120s)
  var game = Game.deal(number), rng = random.new(number)
  loop {
    moves = game.legal_moves()
    building = moves.filter(move => move is :lay(_, tile) and not game.pile(tile).is_empty())
    next =
      rng.choice(if building.is_empty() or rng.chance(0.3) { moves } else { building }) else break
    for move in building + [next] {
      :lay(card, tile) = move else continue
      expect caption_on(tile, game, card) == what_comes_of(tile, game, card)
    }

    game.play(next)
  }
}

test "a tile counts both its runs, when the water completes the one beneath" {
  var game = staged(["", "9c 8c 7c 6c 5c 4c Kd Qs Jh 10s 9h"], hand: "2d 8s")
  pass(edit game, 2)
  expect caption_on(1, game, named("8s")) == "Run +170"
}

test "a lay that would leave the player stuck says Dead end, and is still allowed" {
  room = each(Room.single, Room.kitchen)
  var game = cornered("Qd 3c 9s", "8h Kc Ks", room)
  expect game.floor.forecast(3).map(it => (tile_name(it.tile), it.moves)) == [("E4", 2)]
  expect caption_on(19, game, named("8h")) == "Dead end"
  game.play(:lay(named("8h"), 19))
  expect outcome(game) == :stuck
  expect caption_on(19, cornered("Qd 3c 9s", "8h 7c Ks", room), named("8h")) == ""
}

test "a lay that opens a door is no dead end, though no move follows it" {
  moves = through_cellar()
  var game = Game.deal(1, kind: :house)
  for move in moves[..15] { game.play(move) }
  expect caption_on(1, game, named("3c")).starts_with("Run +")
  expect prospects(game, named("3c")).all(it => not it.consequence.is_dead_end)
}

// Whether the last move was a dead end that rescued nothing and pulped nothing.
fn ends_in_a_plain_dead_end(played: Playthrough) -> Bool {
  played.save.moves.last() is some(:lay(card, tile))
    and what_comes_of(tile, game_of(without_last_move(played.save)), card) == "Dead end"
}

// The color of the lowest label on a tile.
fn label_on(tab: BrowserTab, tile: Tile) -> (Int, Int, Int) {
  foot = layout_of(tab).tile(tile).at(0.5, 1.0)
  label = tab.color_at(scene, foot.x, foot.y - 4.0)
  (label.r, label.g, label.b)
}

const warning_color = (255, 130, 100)
const rescue_color = (255, 210, 90)

test "a tile is labeled on the canvas for pulp or a rescue elsewhere, in that one's color"
    with test_tabs {
  (save, card, tile, color) = [
    (before_pulp_on_c1(), "Js", "E1", warning_color),
    (before_the_water_makes_a_run(), "Ac", "D4", rescue_color),
  ][each(0..2)]
  game = game_of(save)
  tab = open_saved(save)
  click(tab, corner_of(tab, game, named(card)))
  wait(400ms)
  expect label_on(tab, tile_named(tile)) == color
}

test "a dead end's label is on the canvas, in the warning's color" with test_tabs {
  save = careless_game(house_with(""), ends_in_a_plain_dead_end)
  some(:lay(card, tile)) = save.moves.last() else panic("It doesn't end with a lay.")
  game = game_of(without_last_move(save))
  tab = open_saved(without_last_move(save))
  wait_for_summary()
  expect tab.is_visible("Out of cards")
  tab.click("Close")
  click(tab, corner_of(tab, game, card))
  wait(400ms)
  expect label_on(tab, tile) == warning_color
  make(tab, game, :lay(card, tile))
  expect notice(tab).ends_with("You're stuck, with no move or draw left.")
}

fn tiles_lit(tab: BrowserTab) -> List<Text> {
  wait(400ms)
  layout = layout_of(tab)
  lit = tiles.filter(tile => {
    probe = layout.tile(tile).at(0.06, 0.4)
    color = tab.color_at(scene, probe.x, probe.y)
    color.a > 0 and color.g > color.b
  })

  lit.map(tile => tile_name(tile))
}

test "holding a black 7 lights up the red 8 and the bare, dry tiles" with test_tabs {
  tab = open_game()
  expect tiles_lit(tab) == []
  click(tab, in_hand(tab, 3))
  expect tiles_lit(tab) == ["E1", "B2", "D2", "A3", "B3", "D3", "A4", "B4"]
}

// The line round a tile, as it looks along a short stretch of its right side.
fn outline_of(tab: BrowserTab, name: Str) -> (Str, (Int, Int, Int)) {
  layout = layout_of(tab)
  start = layout.tile(tile_named(name)).inset(4.0 * layout.unit()).at(1.0, 0.2)
  stretch = List.filled_by(8, i => tab.color_at(scene, start.x, start.y + 2.0 * F64(i)))
  boldest = stretch.max_by(it => it.a) else panic("The stretch is empty.")
  style = if stretch.all(it => it.a == 255) {
    "solid"
  } else if boldest.a > 128 and stretch.any(it => it.a < 64) {
    "dashed"
  } else {
    "neither"
  }

  (style, (boldest.r, boldest.g, boldest.b))
}

test "a pile that fits has a solid green outline, and a bare tile a dashed cream one"
    with test_tabs {
  set_time_limit(120s)
  tab = open_saved(none)
  tab.press("4")
  wait(400ms)
  expect outline_of(tab, "D3") == ("solid", (150, 240, 140))
  for name in "E1 B2 D2 A3 B3 A4 B4".words() {
    // A canvas rounds a see-through color, by up to two levels.
    (style, (r, g, b)) = outline_of(tab, name)
    expect style == "dashed" and [r - 255, g - 244, b - 214].all(it => it.abs() <= 2)
  }
}

test "a bare tile that has a warning has a solid outline, in the warning's color" with test_tabs {
  game = game_of(before_pulp_on_c1())
  expect game.pile(tile_named("E1")).is_empty()
  tab = open_saved(before_pulp_on_c1())
  click(tab, corner_of(tab, game, named("Js")))
  wait(400ms)
  expect outline_of(tab, "E1") == ("solid", warning_color)
}
