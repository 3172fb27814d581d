// A see-through button over each spot of the canvas, for the keyboard and for screen readers.
import ./geometry { Point }
import ./layout { Layout }
import ./narration
import ./session
import ./spots { Spot, Target, all_spots, area_of, spot_toward }

// Tab stops at this spot alone, and the arrow keys reach the rest.
var cursor = Spot.tile(0)

fn id_of(spot: Spot) -> Int { all_spots.find(spot) else panic("Every spot is listed.") }

pub fn step(direction: Point, layout: Layout) {
  @cursor = spot_toward(@cursor, direction, layout)
  Window.focus("spot-{id_of(@cursor)}")
}

pub fn activate(spot: Spot) {
  card = match spot {
    :deck => none
    :hand(index) => session.game.tableau.hand.get(index)
    :tile(tile) => {
      // Each press takes up one more card of a pile, and the one after the last puts them back.
      pile = session.game.pile(tile)
      pile.get((pile.find_where(card => session.held == card) else pile.size) - 1)
    }
  }

  session.choose(Target { spot, card })
}

pub view SpotButtons(layout: Layout) {
  <div role="group" aria-label="The room">
    for id, spot in all_spots key id {
      area = area_of(spot, layout)
      <button
        id="spot-{id}"
        class="plain spot"
        aria-label={narration.describe(session.game, spot)}
        tabindex={if spot == @cursor { 0 } else { -1 }}
        style.left="{area.x}px"
        style.top="{area.y}px"
        style.width="{area.width}px"
        style.height="{area.height}px"
        on.focus={@cursor = spot}
        on.click={activate(spot)}
      ></button>
    }
  </div>
}
