import icons { Icon }
import ./ending { Ending }
import ./game { runs_to_escape }
import ./new_game { NewGame }
import ./outcome { cards_lost, score }
import ./session
import ./stage { Stage }

var is_choosing_deal = false

view Page() {
  <main class="game dark">
    <header>
      <h1>"Patience " <span>"on a Wet Floor"</span></h1>
      <Tally/>
      <nav aria-label="Game">
        <button class="ghost" on.click={session.hint()}>
          <Icon name={icons.lightbulb}/><span>"Hint"</span>
        </button>
        <button class="ghost" on.click={@is_choosing_deal = true}>
          <Icon name={icons.shuffle}/><span>"New game"</span>
        </button>
      </nav>
    </header>
    <Stage/>
    <footer>
      <p role="status">{session.notice}</p>
    </footer>
    if @is_choosing_deal { <NewGame on.close={@is_choosing_deal = false}/> }
    <Ending/>
  </main>
}

view Tally() {
  <dl class="tally">
    <div><dt>"Score"</dt><dd>{score(session.game)}</dd></div>
    <div><dt>"Runs"</dt><dd>"{session.game.runs_rescued()} of {runs_to_escape}"</dd></div>
    <div><dt>"Pulped"</dt><dd>{cards_lost(session.game)}</dd></div>
    <div><dt>"Best"</dt><dd>{session.best}</dd></div>
  </dl>
}
