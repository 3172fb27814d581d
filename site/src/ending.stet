// The summary that comes up when there's nothing more to score.
import widgets/dialog
import ./game { runs_to_escape }
import ./new_game { start_random_deal }
import ./outcome {
  Outcome, cards_left, cards_lost, escape_bonus, outcome, run_scores, runs_possible, score,
}
import ./session

// A game that's short of cards for another run isn't stuck, since there are still moves to make.
live standing = outcome(session.game)

live is_settled =
  @standing != :playing or runs_possible(session.game) == session.game.runs_rescued()

var is_open = false

// The wait lets the last cards land and the door swing.
task open_when_settled {
  restart on @is_settled, @standing, session.round

  @is_open = false
  if not @is_settled { return }
  await sleep(1800ms)
  @is_open = true
}

table headline(standing: Outcome) -> Str {
  :escaped => "You're out!"
  :stuck   => "Stuck"
  :playing => "Out of cards"
}

live explanation = match @standing {
  :escaped => "The last bolt slid back after {session.save.moves.size} moves."
  :stuck => "There's no move left to make, and no card that you can draw."
  :playing => "You can still move, but {cards_left(session.game).with_noun("card", "cards")} won't make a run."
}

pub view Ending() {
  if @is_open {
    <dialog.Dialog aria-label="Result" class="ending" on.close={@is_open = false}>
      <h2>{headline(@standing)}</h2>
      <p>{@explanation}</p>
      <Receipt/>
      <div class="choices">
        <button class="primary" on.click={start_random_deal()}>"New deal"</button>
        <button on.click={session.start(session.save.deal)}>"Try again"</button>
        <CopyButton/>
        <button class="ghost" on.click={@is_open = false}>"Close"</button>
      </div>
    </dialog.Dialog>
  }
}

view Receipt() {
  live game = session.game

  <dl class="receipt">
    <div>
      <dt>"{@game.runs_rescued()} of {runs_to_escape} runs rescued"</dt>
      <dd>{run_scores(@game).sum()}</dd>
    </div>
    if @game.has_escaped() {
      <div>
        <dt>"{@game.floor.dry_count().with_noun("tile", "tiles")} still dry"</dt>
        <dd>{escape_bonus(@game)}</dd>
      </div>
    }
    <div class="total"><dt>"Score"</dt><dd>{score(@game)}</dd></div>
  </dl>
  <p class="muted">
    "Deal {session.save.deal}, with {cards_lost(@game).with_noun("card", "cards")} pulped. "
    if session.save.hints > 0 {
      "You took {session.save.hints.with_noun("hint", "hints")}, so it doesn't count toward your best."
    } else if score(@game) > 0 and score(@game) >= session.best {
      "It's your best score so far."
    }
  </p>
}

view CopyButton() {
  var label = "Copy result"

  action copy_result() {
    skip if running

    runs = session.game.runs_rescued()
    text = "Patience on a Wet Floor, deal {session.save.deal}: {runs} of {runs_to_escape} runs, {score(session.game)} points."
    @label = if await Clipboard.write(text) { "Copied" } else { "Couldn't copy" }
  }

  <button on.click={copy_result()}>{@label}</button>
}
