// Sets up positions for tests, with cards written as in "9c" or "10h".
import ./card { Card, Face, pack_size }
import ./floor { Tile, tile_name, tiles }
import ./game { Move }

pub fn named(code: Str) -> Card {
  for card in 0..pack_size {
    face = Face.of(card, :dry)
    if code == "{face.index()}{face.suit.name[..1]}" { return card }
  }

  panic("There's no such card.")
}

pub fn cards(codes: Str) -> List<Card> { codes.words().list().map(code => named(code)) }

pub fn tile_named(name: Str) -> Tile {
  tiles.first_where(tile => tile_name(tile) == name) else panic("There's no such tile.")
}

// Reads moves that are written as in "8s>A1 draw".
pub fn written(moves: Str) -> List<Move> {
  moves.words().list().map(word => {
    (card, some(tile)) = word.cut('>') else return Move.draw
    Move.lay(named(card), tile_named(tile))
  })
}

// The last of these opens the cellar's door in house 1.
pub fn through_cellar() -> List<Move> {
  written("8s>A1 7c>D3 6h>D3 3d>B1 4s>E3 10d>B4 draw Ac>B1 5c>D3 9h>E2 4h>D3 3s>D3 10s>A2 9c>D3")
    + written("2h>A1 3c>B1")
}
