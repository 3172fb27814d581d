// The game on the page, which no other file can change. Keep ports out of this file, since a proof
// forgets what a var holds at each call of one.
import ./game { Move }
import ./playthrough { Playthrough, before_last_of, most_hints }
import ./rooms { Kind }
import ./rulebook { is_legal, leads_on }
import ./saves { DealNumber, Save }

pub var current = Playthrough(:house, 1)

pub fn start(kind: Kind, deal: DealNumber) {
  claim @current == Playthrough(kind, deal)

  @current = Playthrough(kind, deal)
}

pub fn load(save: Save) {
  claim @current == Playthrough.of(save)

  @current = Playthrough.of(save)
}

pub fn play(move: Move) {
  claim succeeds == is_legal(old @current.game, move)
  claim if fails {
    @current == old @current
  } else {
    @current.game == (old @current.game).after(move)
  }

  claim fails
    or @current.save == Save {
      ..old @current.save,
      moves: old @current.save.moves + [move],
      has_taken_back: false,
    }

  @current.play(move)
}

pub fn take_back() {
  claim succeeds == (old @current).may_take_back()
  claim if fails {
    @current == old @current
  } else {
    @current.game == before_last_of(old @current.save)
  }

  claim @current.save.hints == old @current.save.hints

  @current.take_back()
}

pub fn go_on() -> Bool {
  claim result == leads_on(old @current.game)
  claim if result {
    @current.game == (old @current.game).in_next_room()
  } else {
    @current == old @current
  }

  claim @current.save.hints == old @current.save.hints

  @current.go_on()
}

pub fn count_hint() {
  claim @current.game == old @current.game
  claim @current.save
    == Save { ..old @current.save, hints: min(old @current.save.hints + 1, most_hints) }

  @current.count_hint()
}
