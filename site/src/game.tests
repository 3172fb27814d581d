import random
import ./helpers/games { first_cellar, go_on, pass, through_cellar }
import ./helpers/notation { cards, named }
import ./tableau { reshuffled }

// A level floor with the leak at A1, so the water goes on to B1, C1 and so on in reading order.
// The piles go on the first tiles, and the hand is drawn from what's left.
pub fn staged(piles: [Str], hand: Str = "", room: Room = :single) -> Game {
  chosen = piles.flat_map(pile => cards(pile)) + cards(hand)
  var tableau = Tableau(new_pack.filter(card => not chosen.has(card)) + chosen.reversed())
  for tile, pile in piles {
    for _ in cards(pile) { tableau.deal_to(tile) }
  }

  tableau.fill_hand()
  Game { number: 1, room, floor: Floor([1; tile_count], 0), tableau }
}

// A room of a house as its door opens. The pulp is the last cards of a new pack.
pub fn cleared(room: Room, pulped: Int, number: Int = 1) -> Game {
  var wetness = [Wetness.soaked; pack_size]
  for card in pack_size - pulped..pack_size { wetness[card] = :pulp }
  var tableau = Tableau(new_pack[..pack_size - pulped], left_behind: new_pack[pack_size - pulped..])
  for _ in 0..room.runs {
    for _ in 0..run_length { tableau.deal_to(1) }
    tableau.hang_run(1)
  }

  Game { number, room, floor: Floor([1; tile_count], 0), tableau, wetness }
}

// Only E4 isn't flooded, and it has two moves to go. Every card but its pile and the hand is pulp.
pub fn cornered(pile: Str, hand: Str, room: Room) -> Game {
  var floor = Floor([1; tile_count], 0), wetness = [Wetness.pulp; pack_size]
  for _ in 0..18 * 3 + 1 { floor.spread() }
  chosen = cards(pile) + cards(hand)
  for card in chosen { wetness[card] = :dry }
  var tableau = Tableau(chosen.reversed(), left_behind: new_pack.filter(it => not chosen.has(it)))
  for _ in cards(pile) { tableau.deal_to(19) }
  tableau.fill_hand()
  Game { number: 1, room, floor, tableau, wetness }
}

// The same position, as far as a player can see.
pub fn with_deck_shuffled(game: Game, edit rng: random.Rng) -> Game {
  Game { ..game, tableau: reshuffled(game.tableau, edit rng) }
}

test "a deal has twelve dry piles of three, a hand of four, and nothing on the leak" (number: u32) {
  game = Game.deal(number)
  expect game.tableau.piles.count(pile => pile.size == 3) == 12
  expect game.tableau.hand.size == 4 and game.tableau.deck.size == 12
  expect game.pile(game.floor.leak()).is_empty() and game.wetness.all(it => it == :dry)
}

// A save is a number and some moves, and friends swap numbers, so a number's deal mustn't change.
test "a deal's number gives the floor and the cards that it always has" {
  game = Game.deal(20270108)
  expect game.floor.heights == [3, 1, 0, 4, 4, 7, 6, 3, 5, 4, 7, 7, 3, 7, 4, 8, 7, 7, 4, 7]
  expect game.floor.puddle == [2] and game.tableau.hand == [41, 0, 9, 6]
  expect game.tableau.deck == [32, 3, 22, 13, 17, 20, 48, 45, 43, 36, 4, 42]
  expect game.tableau.piles[..] == [
    [51, 49, 35],
    [23, 14, 47],
    [],
    [38, 27, 31],
    [19, 40, 11],
    [2, 26, 34],
    [33, 21, 46],
    [50, 12, 24],
    [18, 10, 37],
    [30, 16, 28],
    [],
    [1, 29, 7],
    [],
    [],
    [39, 44, 15],
    [25, 5, 8],
    [],
    [],
    [],
    [],
  ]
}

test "each move that breaks a rule is refused for its own reason" {
  game = staged(["", "9c 8h 7s", "9s", "2d Kc", "3c", "9d"])
  expect game.allows(:lay(named("8h"), 2))
  expect game.refusal(:lay(named("8h"), 5)) == :no_fit
  expect game.refusal(:lay(named("8h"), 1)) == :same_tile
  expect game.refusal(:lay(named("8h"), 0)) == :open_water
  expect game.refusal(:lay(named("2d"), 4)) == :not_a_run
  expect game.allows(:lay(named("2d"), 10))
  expect game.refusal(:lay(named("As"), 10)) == :out_of_reach
  expect game.refusal(:draw) == :full_hand
}

test "a pile goes damp, soaked and then to pulp, starting when its tile goes under" {
  var game = staged(["", "9c 2h"])
  var seen = List<Wetness>()
  for _ in 0..6 {
    pass(edit game, 1)
    seen.push(game.wetness[named("2h")])
  }

  expect seen == [:dry, :dry, :damp, :soaked, :pulp, :pulp]
  expect game.pile(1).is_empty() and game.tableau.pulp[1] == cards("9c 2h")
}

test "a pile that's lifted out gets no wetter, and no drier" {
  var game = staged(["", "9c 2h"])
  pass(edit game, 3)
  game.play(:lay(named("9c"), 15))
  pass(edit game, 10)
  expect game.wetness[named("9c")] == :damp
}

test "a card that's laid on a pile in the water outlasts the soaked ones beneath it" {
  var game = staged(["", "9c"], hand: "2d Kh")
  pass(edit game, 4)
  game.play(:lay(named("Kh"), 1))
  expect game.pile(1) == cards("Kh") and game.wetness[named("Kh")] == :damp
}

test "the sixth card of a run rescues it, and the fifth doesn't" {
  var game = staged(["", "", "", "Ks 9c 8h 7s 6d"], hand: "5c 4h")
  game.play(:lay(named("5c"), 3))
  expect game.runs_rescued() == 0
  game.play(:lay(named("4h"), 3))
  expect game.tableau.line == cards("9c 8h 7s 6d 5c 4h") and game.pile(3) == cards("Ks")
}

test "a run that's completed in the water is rescued before it would turn to pulp" {
  var game = staged(["", "9c 2h 7s Kd 5c"], hand: "2d Qh")
  pass(edit game, 4)
  game.play(:lay(named("Qh"), 1))
  expect game.runs_rescued() == 1 and game.wetness[named("Qh")] == :dry
}

test "the water can complete a run, by washing out its colors" {
  var game = staged(["", "9c 8c 7c 6c 5c 4c"])
  pass(edit game, 2)
  expect game.runs_rescued() == 0
  pass(edit game, 1)
  expect game.runs_rescued() == 1
}

test "a draw is a move, however few cards it takes" {
  var game = staged([])
  pass(edit game, 1)
  game.play(:draw)
  expect game.tableau.hand.size == 4 and game.floor.creep == 2
}

test "a soaked card is doomed in the water, or on a tile that the next move floods" {
  var game = staged(["", "9c"])
  var warnings = List<Bool>()
  pass(edit game, 4)
  warnings.push(game.is_doomed(named("9c")))
  game.play(:lay(named("9c"), 3))
  for _ in 0..4 {
    warnings.push(game.is_doomed(named("9c")))
    pass(edit game, 1)
  }

  expect warnings == [true, false, false, false, true] and game.wetness[named("9c")] == :pulp
}

test "a card that's left where it is turns to pulp just when the player was warned" (number: u16) {
  var game = Game.deal(number), rng = random.new(number)
  while rng.choice(game.legal_moves()) is some(move) {
    before = copy game
    moved: List<Card> = if move is :lay(card, _) { game.tableau.lifted_with(card) } else { [] }
    game.play(move)
    for card in new_pack {
      if moved.has(card) or game.tableau.line.has(card) { continue }
      was_pulped = game.wetness[card] == :pulp and before.wetness[card] != :pulp
      expect was_pulped == before.is_doomed(card)
    }
  }
}

test "a damp card that doesn't fit isn't told to find the other color" {
  var game = staged(["", "5h", "9s"])
  pass(edit game, 3)
  expect game.refusal(:lay(named("5h"), 2))?.reason
    == "That doesn't fit. Go down by one, in either color."
}

test "the cellar of a house is the deal of the same number" (number: u32) {
  expect Game.deal(number, kind: :house) == Game { ..Game.deal(number), room: :cellar }
}

test "three runs open the cellar's door, and leave a single room's shut" {
  var house = Game.deal(1, kind: :house), single = Game.deal(1)
  for move in through_cellar() {
    expect not house.is_door_open()
    house.play(move)
    single.play(move)
  }

  expect house.is_door_open() and house.legal_moves().is_empty()
  expect single.runs_rescued() == 3 and not single.is_door_open()
}

test "the move that opens a door still gets the water's turn, which can rescue another run" {
  piles: [Str; 4] = [
    "",
    "9c 8c 7c 6c 5c 4c",
    "Ks Qh Js 10h 9s 8h 6h 5s 4h 3s 2h As",
    "Kh Qc Jd 10c 9d",
  ]
  var game = staged(piles, hand: "2d 8s", room: :cellar)
  pass(edit game, 2)
  expect game.runs_rescued() == 2
  game.play(:lay(named("8s"), 3))
  expect game.runs_rescued() == 4 and game.is_door_open() and game.floor.puddle == [0, 1]
}

fn cards_that_are(wetness: Wetness, game: Game) -> List<Card> {
  new_pack.filter(card => game.wetness[card] == wetness)
}

test "the kitchen is dealt from the cellar's pack, as wet as it was and without its pulp" {
  var game = go_on(first_cellar())
  expect game.room == :kitchen and game.tableau.line.is_empty()
  expect game.tableau.piles.count(pile => pile.size == 3) == 12
  expect game.tableau.hand.size == 4 and game.tableau.deck.size == 11
  expect cards_that_are(:damp, game) == cards("8s 10s 9h Ac 3c")
  expect cards_that_are(:soaked, game) == cards("As 9s 2h 4c Jc 2d 4d")
  expect game.tableau.left_behind == cards("3d") and game.cards_lost() == 1

  var flooded: List<Int> = [game.floor.puddle.size]
  for _ in 0..3 {
    game.play(game.legal_moves()[0])
    flooded.push(game.floor.puddle.size)
  }

  expect flooded == [1, 1, 1, 2]
}

test "with 17 cards pulped, the kitchen has seven piles of three, five of two, and no deck" {
  tableau = go_on(cleared(:cellar, 17)).tableau
  expect tableau.hand.size == 4 and tableau.deck.is_empty()
  expect tableau.piles.count(pile => pile.size == 3) == 7
  expect tableau.piles.count(pile => pile.size == 2) == 5
}

test "a short pack shortens the deck, and then the twelve piles as evenly as it can" (number: u16) {
  for pulped in 0..=22 {
    game = go_on(cleared(:cellar, pulped, number: number))
    sizes = game.tableau.piles.map(pile => pile.size).filter(size => size > 0)
    expect game.tableau.hand.size == 4 and game.tableau.deck.size == max(12 - pulped, 0)
    expect sizes.size == 12 and sizes.all(size => size == 2 or size == 3)
    expect game.pile(game.floor.leak()).is_empty()
  }
}

test "a door leads on only if it's open, and there are cards for the next" {
  expect cleared(:cellar, 22).next_room() == :kitchen and cleared(:cellar, 23).next_room() is none
  expect cleared(:kitchen, 10).next_room() == :hall and cleared(:kitchen, 11).next_room() is none
  expect cleared(:kitchen, 17).in_next_room() is none
  expect cleared(:hall, 0).next_room() is none and cleared(:single, 0).next_room() is none
  expect Game.deal(1, kind: :house).in_next_room() is none
}

test "no two rooms of the first hundred houses have the same floor or the same cards" {
  var rooms = List<Game>()
  for number in 1..=100 {
    rooms.push(Game.deal(number, kind: :house))
    for room in [Room.cellar, :kitchen] { rooms.push(go_on(cleared(room, 0, number: number))) }
  }

  expect Set.of(rooms.map(game => game.floor.heights)).size == 300
  expect Set.of(rooms.map(game => game.tableau.deck)).size == 300
}

test "a house's number gives the later rooms that it always has" {
  kitchen = go_on(first_cellar())
  expect kitchen.floor.heights == [5, 0, 5, 2, 5, 6, 1, 6, 3, 3, 7, 3, 7, 3, 5, 7, 4, 4, 6, 8]
  expect kitchen.tableau.hand == [33, 46, 3, 32]
  expect kitchen.tableau.deck == [5, 44, 39, 26, 7, 13, 23, 21, 40, 16, 18]

  hall = go_on(cleared(:kitchen, 3))
  expect hall.floor.heights == [4, 4, 0, 5, 2, 5, 4, 1, 5, 4, 3, 5, 2, 6, 3, 6, 6, 7, 5, 6]
  expect hall.tableau.hand == [3, 21, 23, 22]
  expect hall.tableau.deck == [39, 41, 45, 6, 27, 38, 9, 12, 24]
}
