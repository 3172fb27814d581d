// Games for the tests to start from. Positions that no deal gives are made in game.tests, since
// only that file may fill in a Game's fields.
import json
import random
import ../advisor { advice }
import ../game { Game, Move }
import ../playthrough { Playthrough }
import ../rooms { Room }
import ../saves { Save }
import ./notation { written }

pub fn game_of(save: Save) -> Game { save.replay() else panic("The save breaks the rules.") }

// What comes back once a save has been written and read.
pub fn read_back(save: Save) -> Playthrough {
  Playthrough.of(json.try_decode<Save>(json.encode(save)) else panic("It can't be read."))
}

pub fn without_last_move(save: Save) -> Save {
  Save { ..save, moves: save.moves[..save.moves.size - 1] }
}

// House 1, with these moves made in its cellar.
pub fn house_with(moves: Str) -> Save { Save { kind: :house, moves: written(moves) } }

// The last of these opens the cellar's door in house 1.
pub fn through_cellar() -> List<Move> {
  written("8s>A1 7c>D3 6h>D3 3d>B1 4s>E3 10d>B4 draw Ac>B1 5c>D3 9h>E2 4h>D3 3s>D3 10s>A2 9c>D3")
    + written("2h>A1 3c>B1")
}

// After these, deal 1665 is two lays from its door. The deck is empty, and the hand is 9d 7h Kc Qh.
pub fn near_the_door() -> List<Move> {
  written("3c>D3 Js>B4 2h>D3 Qd>D4 Ac>D4 5s>C2 3c>B1 5s>B1 Jc>B1 3c>D3 As>E2 2c>C4 5h>E2 As>C4")
    + written("2d>C4 9s>A1 5c>B3 6h>A4 9h>A1 Ah>A4 10c>A4 Jd>D4 9c>C4 Kd>C4 10s>D4 6s>A1 Jd>E4")
    + written("Jd>A1 Ad>A2 5d>B2 Jd>E3 Qc>A2 Kh>E4 Kh>A1 draw 4c>B2 3d>B2 6d>A3 4c>E4 4c>B2 Ad>B2")
    + written("draw 4d>B2 5d>A3 10h>B2 7s>A4 10h>A4 8h>A4 6c>E3 draw 4s>E4 10h>E4 8d>E3 draw 7s>E4")
}

// The cellar of house 1 as its door opens.
pub fn first_cellar() -> Game {
  var game = Game.deal(1, kind: :house)
  for move in through_cellar() { game.play(move) }
  game
}

pub fn go_on(game: Game) -> Game { game.in_next_room() else panic("There's no way on.") }

// The moves that the advisor makes when it's left to play a whole deal.
pub fn advised_moves(number: Int) -> List<Move> { advised_from(Game.deal(number)) }

pub fn advised_from(start: Game) -> List<Move> {
  var game = start, moves = List<Move>()
  while advice(game) is some(move) {
    game.play(move)
    moves.push(move)
  }

  moves
}

// House 1 as this room's door opens. The advisor plays the rooms after the cellar.
pub fn at_door_of(room: Room) -> Save {
  var played = Playthrough.of(Save { kind: :house, moves: through_cellar() })
  while played.game.room != room {
    if not played.go_on() { panic("There's no way on.") }
    for move in advised_from(played.game) { played.play(move) }
  }

  played.save
}

// That same house as this room is dealt.
pub fn at_start_of(room: Room) -> Save { Save { ..at_door_of(room), moves: [] } }

// Plays on from `start` at random, with one seed after another, until a game ends as it's wanted.
// `steer` sees each move first. It can put another in its place, or end the game with none.
pub fn careless_game(
  start: Save,
  is_wanted: fn(Playthrough) -> Bool,
  steer: fn(Game, Move) -> Move? = unsteered,
) -> Save {
  for seed in 0..2000 {
    var played = Playthrough.of(start), rng = random.new(seed)
    while rng.choice(played.game.legal_moves()) is some(move) {
      played.play(steer(played.game, move) else break)
    }

    if is_wanted(played) { return played.save }
  }

  panic("No game ended that way.")
}

pub fn unsteered(_: Game, move: Move) -> Move? { move }

// Spends moves on carrying a card from the hand to and fro, far from the water.
pub fn pass(edit game: Game, moves: Int) {
  card = game.pile(18).first() else game.pile(19).first() else game.tableau.hand[0]
  for _ in 0..moves {
    game.play(:lay(card, if game.pile(18).is_empty() { 18 } else { 19 }))
  }
}
