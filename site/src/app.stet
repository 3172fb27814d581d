import icons { Icon }
import ./commands
import ./ending { Ending }
import ./game { runs_to_escape }
import ./new_game { NewGame }
import ./outcome { cards_lost, score }
import ./session
import ./stage { Stage }

view Page() {
  <main class="game dark" on.keydown={commands.hear(event)}>
    <header>
      <h1>"Patience " <span>"on a Wet Floor"</span></h1>
      <Tally/>
      <Toolbar/>
    </header>
    <Stage/>
    <footer>
      <p role="status">{session.notice}</p>
    </footer>
    match commands.panel {
      some(:new_game) => <NewGame on.close={commands.close_panel()}/>
      none => <Ending/>
    }
  </main>
}

view Toolbar() {
  <nav aria-label="Game">
    <button class="ghost" on.click={commands.run(:hint)}>
      <Icon name={icons.lightbulb}/><span>"Hint"</span>
    </button>
    <button class="ghost" on.click={commands.run(:new_game)}>
      <Icon name={icons.shuffle}/><span>"New game"</span>
    </button>
  </nav>
}

view Tally() {
  <dl class="tally">
    <div><dt>"Score"</dt><dd>{score(session.game)}</dd></div>
    <div><dt>"Runs"</dt><dd>"{session.game.runs_rescued()} of {runs_to_escape}"</dd></div>
    <div><dt>"Pulped"</dt><dd>{cards_lost(session.game)}</dd></div>
    <div><dt>"Best"</dt><dd>{session.best}</dd></div>
  </dl>
}
