// The summary that comes up when there's nothing more to score in a room.
import widgets/dialog
import ./card { Wetness }
import ./commands
import ./narration
import ./new_game { start_random_deal }
import ./outcome { escape_bonus, room_score, run_scores, score }
import ./saved_best
import ./session

live summary = narration.summary(session.game, session.save.move_count())
live headline = @summary?.headline

live leads_on = session.game.next_room() is not none

// Whether the summary's time has come, and the player hasn't closed it. It may be waiting behind
// another dialog, so it's dialogs.shown that says whether it's on the screen.
pub var is_due = false

// The wait lets the last cards land and the door swing.
task fall_due_when_settled {
  restart on @headline, session.round

  @is_due = false
  if @summary is none { return }
  await sleep(1800ms)
  @is_due = true
}

pub view Ending() {
  if @summary is some(summary) {
    <dialog.Dialog
      aria-label="Result"
      class="ending"
      on.close={@is_due = false}
      on.keydown={commands.hear_in_summary(event)}
    >
      // This opens unasked, so a key that was meant for the cards mustn't land on a button.
      <h2 tabindex="-1" autofocus>{summary.headline}</h2>
      <p>{summary.explanation}</p>
      <Receipt/>
      <div class="choices">
        if @leads_on {
          <GoOn/>
        } else {
          <button class="primary" on.click={start_random_deal(session.save.kind)}>
            "New {session.save.kind.noun}"
          </button>
          <button on.click={session.start_over()}>"Try again"</button>
        }
        <CopyButton/>
        <button class="ghost" on.click={@is_due = false}>"Close"</button>
      </div>
    </dialog.Dialog>
  }
}

pub view GoOn() {
  if @leads_on {
    <button class="primary go-on" on.click={session.go_on()}>"Go on"</button>
  }
}

view Receipt() {
  live game = session.game
  live is_house = session.save.kind == :house

  <dl class="receipt">
    for place, earlier in @game.earlier key place {
      <div class="room"><dt>{earlier.room.title}</dt><dd>{earlier.points}</dd></div>
    }
    if @is_house {
      <div class="room"><dt>{@game.room.title}</dt><dd>{room_score(@game)}</dd></div>
    }
    <div>
      <dt>"{@game.runs_rescued()} of {@game.room.runs} runs rescued"</dt>
      <dd>{run_scores(@game).sum()}</dd>
    </div>
    if @game.is_door_open() {
      <div>
        <dt>"{@game.floor.dry_count().with_noun("tile", "tiles")} still dry"</dt>
        <dd>{escape_bonus(@game)}</dd>
      </div>
    }
    <div class="total">
      <dt>
        {if @is_house { "Total" } else { "Score" }}
      </dt>
      <dd>{score(@game)}</dd>
    </div>
  </dl>
  if @is_house {
    <ul class="pack" aria-label="The pack">
      for wetness in Wetness.all {
        <li><b>{@game.count_that_are(wetness)}</b> " {wetness.name}"</li>
      }
    </ul>
  }
  <p class="muted">
    "{session.save.kind.heading} {session.save.deal}, with {@game.cards_lost().with_noun("card", "cards")} pulped. "
    if session.save.hints > 0 {
      "You took {session.save.hints.with_noun("hint", "hints")}. {narration.cost_of_a_hint}"
    } else if score(@game) > 0 and score(@game) >= saved_best.score {
      "It's your best score so far."
    }
  </p>
}

view CopyButton() {
  var label = "Copy result"

  action copy_result() {
    skip if running

    text = narration.result_to_share(session.game, session.save.hints)
    @label = if await Clipboard.write(text) { "Copied" } else { "Couldn't copy" }
  }

  <button on.click={copy_result()}>{@label}</button>
}
