// Sets up positions for tests, with cards written as in "9c" or "10h".
import ./card { Card, Face, pack_size }
import ./floor { Tile, tile_name, tiles }
import ./game { Move }

pub fn named(code: Str) -> Card {
  for card in 0..pack_size {
    face = Face.of(card, :dry)
    if code == "{face.index()}{face.suit.name[..1]}" { return card }
  }

  panic("There's no such card.")
}

pub fn cards(codes: Str) -> List<Card> { codes.words().list().map(code => named(code)) }

pub fn tile_named(name: Str) -> Tile {
  tiles.first_where(tile => tile_name(tile) == name) else panic("There's no such tile.")
}

// Reads moves that are written as in "8s>A1 draw".
pub fn written(moves: Str) -> List<Move> {
  moves.words().list().map(word => {
    (card, some(tile)) = word.cut('>') else return Move.draw
    Move.lay(named(card), tile_named(tile))
  })
}

// The last of these opens the cellar's door in house 1.
pub fn through_cellar() -> List<Move> {
  written("8s>A1 7c>D3 6h>D3 3d>B1 4s>E3 10d>B4 draw Ac>B1 5c>D3 9h>E2 4h>D3 3s>D3 10s>A2 9c>D3")
    + written("2h>A1 3c>B1")
}

// After these, deal 1665 is two lays from its door. The deck is empty, and the hand is 9d 7h Kc Qh.
pub fn near_the_door() -> List<Move> {
  written("3c>D3 Js>B4 2h>D3 Qd>D4 Ac>D4 5s>C2 3c>B1 5s>B1 Jc>B1 3c>D3 As>E2 2c>C4 5h>E2 As>C4")
    + written("2d>C4 9s>A1 5c>B3 6h>A4 9h>A1 Ah>A4 10c>A4 Jd>D4 9c>C4 Kd>C4 10s>D4 6s>A1 Jd>E4")
    + written("Jd>A1 Ad>A2 5d>B2 Jd>E3 Qc>A2 Kh>E4 Kh>A1 draw 4c>B2 3d>B2 6d>A3 4c>E4 4c>B2 Ad>B2")
    + written("draw 4d>B2 5d>A3 10h>B2 7s>A4 10h>A4 8h>A4 6c>E3 draw 4s>E4 10h>E4 8d>E3 draw 7s>E4")
}
