// Reads cards, tiles and moves as the tests write them, such as "10h", "C1" and "8s>A1".
import ../card { Card, Face, pack_size }
import ../floor { Tile, tile_name, tiles }
import ../game { Move }

pub fn named(code: Str) -> Card {
  for card in 0..pack_size {
    face = Face.of(card, :dry)
    if code == "{face.index()}{face.suit.name[..1]}" { return card }
  }

  panic("There's no such card.")
}

pub fn cards(codes: Str) -> List<Card> { codes.words().list().map(code => named(code)) }

pub fn tile_named(name: Str) -> Tile {
  tiles.first_where(tile => tile_name(tile) == name) else panic("There's no such tile.")
}

// Reads moves that are written as in "8s>A1 draw".
pub fn written(moves: Str) -> List<Move> {
  moves.words().list().map(word => {
    (card, some(tile)) = word.cut('>') else return Move.draw
    Move.lay(named(card), tile_named(tile))
  })
}
