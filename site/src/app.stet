import icons { Icon }
import ./commands
import ./dialogs
import ./ending { Ending, GoOn }
import ./help { Help, Legend }
import ./new_game { NewGame }
import ./outcome { cards_to_spare, score }
import ./playthrough { Playthrough }
import ./rooms { rooms_in_a_house }
import ./saved_best
import ./saved_game
import ./session
import ./sound
import ./stage { Stage }
import ./stray_taps

// A game with moves already made is loaded only from storage, and each move, taking back and going
// on goes through the function that saves it.
claim never uses Playthrough.of except [saved_game.resume]
claim never uses Playthrough.play except [session.play]
claim never uses Playthrough.take_back except [session.take_back]
claim never uses Playthrough.go_on except [session.go_on]

// Only a move records a best score, so taking back doesn't.
claim never uses saved_best.record except [session.play]

view Page() {
  <main class="game dark" on.mount={stray_taps.add_listeners()} on.keydown={commands.hear(event)}>
    <header>
      <h1>"Patience " <span>"on a Wet Floor"</span></h1>
      if session.save.kind == :house { <Whereabouts/> }
      <Tally/>
      <Toolbar/>
    </header>
    <Stage/>
    <footer>
      <p role="status">{session.notice}</p>
      if not ending.is_due { <GoOn/> }
      <Legend/>
    </footer>
    if dialogs.shown is some(dialog) {
      match dialog {
        :panel(:new_game) => <NewGame on.close={dialogs.close_panel()}/>
        :panel(:help) => <Help on.close={dialogs.close_panel()}/>
        :summary => <Ending/>
      }
    }
  </main>
}

view Toolbar() {
  <nav aria-label="Game">
    <Tool runs={:take_back} label="Take back" is_dimmed={not session.can_take_back}>
      <Icon name={icons.undo_2}/>
    </Tool>
    <Tool runs={:hint} label="Hint"><Icon name={icons.lightbulb}/></Tool>
    <Tool runs={:new_game} label="New game"><Icon name={icons.shuffle}/></Tool>
    <Tool runs={:help} label="How to play"><Icon name={icons.book_open}/></Tool>
    <Tool runs={:toggle_sound} label={if sound.is_muted { "Unmute" } else { "Mute" }}>
      <Icon name={if sound.is_muted { icons.volume_x } else { icons.volume_2 }}/>
    </Tool>
  </nav>
}

// A dimmed tool can still be pressed, so that someone with no keyboard can ask why it's dimmed.
view Tool(runs: commands.Action, label: Str, is_dimmed: Bool = false, children: view()) {
  <button class="ghost" aria-disabled={is_dimmed} on.click={commands.run(runs)}>
    children() <span>{label}</span>
  </button>
}

view Whereabouts() {
  live room = session.game.room
  live spare = cards_to_spare(session.game)

  <p class="whereabouts">
    <span><b>{@room.title}</b> ", room {@room.place} of {rooms_in_a_house}"</span>
    if @spare >= 0 {
      <span>"{@spare.with_noun("card", "cards")} to spare"</span>
    } else {
      <span class="short">"Too few cards to win"</span>
    }
  </p>
}

view Tally() {
  <dl class="tally">
    <div><dt>"Score"</dt><dd>{score(session.game)}</dd></div>
    <div><dt>"Runs"</dt><dd>"{session.game.runs_rescued()} of {session.game.room.runs}"</dd></div>
    <div><dt>"Pulped"</dt><dd>{session.game.cards_lost()}</dd></div>
    <div><dt>"Best"</dt><dd>{saved_best.score}</dd></div>
  </dl>
}
