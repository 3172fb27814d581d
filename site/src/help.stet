// The rules, in the player's words.
import browser
import widgets/dialog
import widgets/shortcuts
import ./card { Wetness }
import ./commands
import ./narration { cost_of_a_hint }
import ./outcome { points_for_a_card, points_for_a_dry_tile, points_for_a_run }
import ./paint/cards

const seven_of_hearts = 19

table effect_of(wetness: Wetness) -> Str {
  :dry    => "Other color"
  :damp   => "Either color"
  :soaked => "Any rank"
  :pulp   => "Lost"
}

// One card at each of its four stages.
pub view Legend() {
  <ol class="legend" aria-label="How a card gets wetter">
    for wetness in Wetness.all {
      <li>
        <canvas
          width="156"
          height="216"
          aria-hidden="true"
          on.mount={keep_sample_painted(element, wetness)}
        ></canvas>
        <span><b>{wetness.name}</b> " " {effect_of(wetness)}</span>
      </li>
    }
  </ol>
}

// The browser wipes a canvas when it resets its graphics.
fn keep_sample_painted(canvas: HTMLCanvasElement, wetness: Wetness) {
  canvas.on_contextrestored(_ => paint_sample(canvas, wetness))
  paint_sample(canvas, wetness)
}

fn paint_sample(canvas: HTMLCanvasElement, wetness: Wetness) {
  pen = canvas.get_context("2d") else return
  pen.set_transform(1.5, 0, 0, 1.5, canvas.width / 2, canvas.height / 2)
  cards.paint_face(pen, seven_of_hearts, wetness)
}

pub view Help(on.close) {
  <dialog.Dialog aria-label="How to play" class="help" on.close={on.close()}>
    <h2 tabindex="-1" autofocus>"How to play"</h2>
    <p>
      "You're locked in with a leak. Build " <b>"runs of six"</b>
      " that go down by one in alternating colors, from any rank. Each is rescued as soon as it tops a pile, and draws one of the door's bolts."
    </p>
    <p>
      <b>"A house"</b>
      " has three rooms: the cellar, the kitchen and the hall. Their doors need 3, 5 and 7 runs, and the hall's is the way out. You have one pack for all three. Every card comes along as wet as it was, and pulp stays behind, so you have ten cards to spare in all. The house ends if you're stuck, or if a door opens and too few cards remain for the next."
    </p>
    <p><b>"A single room"</b> " needs eight runs. That leaves four cards to spare."</p>
    <Legend/>
    <ul>
      <li>
        <b>"Lift"</b>
        " any card, with those on top of it, by dragging or clicking. A run can go on a card that it fits. Anything can go on a bare tile that isn't flooded. A tile says “Dead end” if laying there would leave you with no move or draw."
      </li>
      <li>
        <b>"Draw"</b> " to fill your hand to four. That's one move, however many cards you take."
      </li>
      <li>
        <b>"The water"</b>
        " spreads with every move, and takes three to cover the lowest tile that it touches. The drops count down the moves until each tile floods."
      </li>
      <li>
        <b>"Cards in the water"</b>
        " get one stage wetter with every move, and never dry. Let a pile soak and it fits anywhere, but lift it out on the very next move, or it's pulp."
      </li>
      <li>
        <b>"Take back"</b>
        " (Z) returns the cards of your last lay, and the water goes back one move. It's free, and works even if you're stuck. It goes back one lay only, so make another before you use it again. It can't take back a draw, “Go on”, a lay that rescued a run, or a lay on which any card got wetter, since cards never dry."
      </li>
      <li>
        <b>"A run scores"</b>
        " {points_for_a_run}, plus {points_for_a_card(:dry)} for each dry card and {points_for_a_card(:damp)} for each damp one. Open a door, and each dry tile adds {points_for_a_dry_tile}. {cost_of_a_hint}"
      </li>
    </ul>
    <details>
      <summary>"Keys"</summary>
      <p>
        "The arrows move about. Enter lifts a pile's top card, takes one more each time, and lays them."
      </p>
      <shortcuts.Sheet commands={commands.commands}/>
    </details>
    <div class="choices">
      <button class="primary" on.click={on.close()}>"Back to the cards"</button>
    </div>
  </dialog.Dialog>
}
