// Keeps a best score for each kind of game in the browser's storage.
import storage
import ./progress
import ./rooms { Kind }

live house_slot = storage.slot("house_best", 0)
live single_slot = storage.slot("best", 0)

live houses = best_of(:house, @house_slot)
live single_rooms = best_of(:single, @single_slot)

// The highest score that was reached without a hint, in the kind of game that's being played.
pub live score: Int = @houses.score else @single_rooms.score else panic("Each kind has a best.")

pub fn record() {
  @houses.record()
  @single_rooms.record()
}

// A slot can't be chosen as the page runs. So each kind has one of these, which has no score and
// records none while another kind is being played.
helper best_of(kind: Kind, slot: storage.slot<Int>) {
  pub live score: Int? = if progress.current.save.kind == kind { slot.value } else { none }

  pub fn record() {
    current = copy progress.current
    if @score is some(best) and current.improve_on(best) != best {
      slot.change(it => it = current.improve_on(it))
    }
  }
}
