// The dialog in which the player picks a deal.
import locale
import widgets/dialog
import ./saves { DealNumber, deal_of }
import ./session

// Random deals are kept short enough to read out to a friend.
pub fn start_random_deal() { session.start(1 + Random.below(99_999)) }

pub view NewGame(on.close) {
  var number: DealNumber? = none

  fn start(deal: DealNumber?) {
    session.start(deal else return)
    on.close()
  }

  <dialog.Dialog aria-label="New game" class="new-game" on.close={on.close()}>
    <h2>"New game"</h2>
    <p class="muted">"You're on deal {session.save.deal}. Starting another leaves it behind."</p>
    <div class="stack">
      <button
        class="primary"
        on.click={
          start_random_deal()
          on.close()
        }
      >
        "Random deal"
      </button>
      <button on.click={start(locale.local_date(Clock.now()).map(day => deal_of(day)))}>
        "Today's deal"
      </button>
      <button on.click={start(session.save.deal)}>"This deal again"</button>
    </div>
    <form on.submit={start(@number)}>
      <label>
        "Deal number" <input inputmode="numeric" placeholder="From a friend" value={edit @number}/>
      </label>
      <button disabled={@number is none}>"Deal"</button>
    </form>
    <button class="ghost" on.click={on.close()}>"Cancel"</button>
  </dialog.Dialog>
}
