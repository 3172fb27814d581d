// Keeps the game in the browser's storage, and in step with the other tabs that share it.
import storage
import ./playthrough { Playthrough }
import ./progress
import ./saves { Save }
import ./session

live stored = storage.slot("game", Save { kind: :house }, on.outside_change: resume())

pub fn update() { @stored.set(progress.current.save) }

task resume_at_first { resume() }

// Takes up the saved game, which another tab may have moved on.
fn resume() {
  claim before Playthrough.of(save) { save == old @stored.value }

  progress.load(@stored.value)
  session.begin_round()
}

// A tab that was frozen, or left by the Back button, hears nothing of what the others have saved.
task catch_up_on_return {
  loop {
    await Window.wait_for(["visibilitychange"])
    @stored.read_again()
  }
}

// Whether there was a newer save, in which case the player was looking at a game that has gone.
pub fn catch_up() -> Bool {
  known = copy @stored.value
  @stored.read_again()
  @stored.value != known
}
