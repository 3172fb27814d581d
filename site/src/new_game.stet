// The dialog in which the player picks a house or a single room.
import locale
import time
import widgets/dialog
import ./rooms { Kind }
import ./saves { DealNumber }
import ./session

// Random deals are kept short enough to read out to a friend.
pub fn start_random_deal(kind: Kind) { session.start(kind, 1 + Random.below(99_999)) }

// Everyone gets the same deal on the same date.
fn deal_of(day: time.Date) -> DealNumber { day.year * 10_000 + day.month * 100 + day.day }

pub view NewGame(on.close) {
  var kind = session.save.kind
  var number: DealNumber? = none

  fn start(deal: DealNumber?) {
    session.start(@kind, deal else return)
    on.close()
  }

  <dialog.Dialog aria-label="New game" class="new-game" on.close={on.close()}>
    <h2>"New game"</h2>
    <p class="muted">
      "You're on {session.save.kind.noun} {session.save.deal}. Starting another leaves it behind."
    </p>
    <div class="segmented" role="group" aria-label="Kind of game">
      <button aria-pressed={@kind == :house} on.click={@kind = :house}>"House"</button>
      <button aria-pressed={@kind == :single} on.click={@kind = :single}>"Single room"</button>
    </div>
    <div class="stack">
      <button
        class="primary"
        autofocus
        on.click={
          start_random_deal(@kind)
          on.close()
        }
      >
        "Random {@kind.noun}"
      </button>
      <button on.click={start(locale.local_date(Clock.now()).map(day => deal_of(day)))}>
        "Today's {@kind.noun}"
      </button>
      <button disabled={@kind != session.save.kind} on.click={start(session.save.deal)}>
        "This {@kind.noun} again"
      </button>
    </div>
    <form on.submit={start(@number)}>
      <label>
        "{@kind.heading} number"
        <input inputmode="numeric" placeholder="From a friend" value={edit @number}/>
      </label>
      <button disabled={@number is none}>"Deal"</button>
    </form>
    <div class="choices">
      <button class="ghost" on.click={on.close()}>"Cancel"</button>
    </div>
  </dialog.Dialog>
}
