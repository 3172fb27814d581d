// The game's sounds, which are made up on the spot from sliding tones.
import browser
import storage
import ./game { Game }
import ./outcome { outcome }

live stored_muting = storage.slot("muted", false)
pub live is_muted: Bool = @stored_muting.value

pub fn toggle() { @stored_muting.set(not @is_muted) }

// A tone slides from one pitch to another as it dies away. Times are in seconds.
data Tone { from: F64, to: F64, start: F64, length: F64, volume: F64 }

// The tones for a move: a card's slap and a drip, and then whatever came of it.
fn tones_for(before: Game, after: Game) -> List<Tone> {
  // The drip gets higher as the room fills, as it would in a bottle.
  drip = 480.0 + F64(after.floor.water()) * 7.0
  var tones: List<Tone> = [
    Tone { from: 190.0, to: 70.0, start: 0.0, length: 0.07, volume: 0.2 },
    Tone { from: drip, to: drip * 2.6, start: 0.26, length: 0.1, volume: 0.09 },
  ]

  if after.floor.puddle.size > before.floor.puddle.size { tones += bubbles(260.0, rise: 2.2) }
  if after.cards_lost() > before.cards_lost() { tones += bubbles(210.0, rise: 0.35) }
  match outcome(after) {
    :leads_on | :too_few | :escaped => tones += chime([0, 4, 7, 12, 16, 19, 24])
    :stuck => tones += chime([-2, -5, -9, -14])
    :playing => if after.runs_rescued() > before.runs_rescued() { tones += chime([0, 4, 7, 12]) }
  }

  tones
}

fn bubbles(pitch: F64, rise: F64) -> List<Tone> {
  List.filled_by(4, i => {
    from = pitch * (1.0 + F64(i * 3 % 4) * 0.17)
    Tone { from, to: from * rise, start: 0.34 + F64(i) * 0.07, length: 0.13, volume: 0.08 }
  })
}

// The notes are in semitones from C.
fn chime(notes: [Int]) -> List<Tone> {
  List.filled_by(notes.size, i => {
    pitch = 523.25 * (2.0).pow(F64(notes[i]) / 12.0)
    Tone { from: pitch, to: pitch, start: 0.3 + F64(i) * 0.09, length: 0.8, volume: 0.08 }
  })
}

// A browser allows sound only after a click or a key press, so this is made at the first move.
var audio: AudioContext? = none

pub fn play_move(before: Game, after: Game) {
  if @is_muted { return }
  if @audio is none and window.supports("AudioContext") { @audio = AudioContext() }
  context = @audio else return
  for tone in tones_for(before, after) { play(context, tone) }
}

fn play(context: AudioContext, tone: Tone) {
  start = context.current_time + tone.start
  end = start + tone.length
  voice = OscillatorNode(context, type: :sine)
  voice.frequency.set_value_at_time(tone.from, start)
  voice.frequency.exponential_ramp_to_value_at_time(tone.to, end)

  // Swelling for an instant avoids a click.
  volume = GainNode(context, gain: 0)
  volume.gain.set_value_at_time(0.001, start)
  volume.gain.exponential_ramp_to_value_at_time(tone.volume, start + 0.008)
  volume.gain.exponential_ramp_to_value_at_time(0.001, end)
  voice.connect(volume)
  volume.connect(context.destination)
  voice.start(start)
  voice.stop(end)
}
