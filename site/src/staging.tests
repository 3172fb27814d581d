// Sets up positions for tests, with cards written as in "9c" or "10h".
import ./card { Card, Face, pack_size }

pub fn named(code: Str) -> Card {
  for card in 0..pack_size {
    face = Face.of(card, :dry)
    if code == "{face.index()}{face.suit.name[..1]}" { return card }
  }

  panic("There's no such card.")
}

pub fn cards(codes: Str) -> List<Card> { codes.words().list().map(code => named(code)) }
