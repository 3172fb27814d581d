// The rule of the best score.
part of playthrough

// The best score, once this game has been counted. A game stops counting at its first hint.
pub fn Playthrough.improve_on(self, best: Int) -> Int {
  claim result >= best
  claim if @save.hints == 0 { result >= points(@game) }
  claim result == best or (@save.hints == 0 and result == points(@game))

  if @save.hints > 0 { best } else { max(best, score(@game)) }
}
