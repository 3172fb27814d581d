// The shape of the water, as overlapping pools.
import ./floor { Floor, Tile, moves_per_tile, row_of, share_a_side }
import ./geometry { Area, Point, mix }
import ./layout { Layout }

// `water` is the amount to show, which lags behind `floor.water()` while it flows.
pub fn pools(floor: Floor, water: F64, layout: Layout) -> List<Area> {
  reached = floor.puddle + floor.forecast(1).map(warning => warning.tile)
  var all = List<Area>()
  for order, tile in reached {
    share = (water / F64(moves_per_tile) - F64(order)).clamp(0.0, 1.0)
    if share < 0.01 { break }

    here = layout.tile(tile)
    if order == 0 {
      all.push(Area.around(here.center(), here.width * share, here.height * share))
    }

    // A tongue comes in from one side, and the other wet sides join it once it has got across.
    sources = reached[..order].filter(other => share_a_side(other, tile))
    for i, source in sources {
      reach = if i == 0 { share } else { max((share - 0.7) / 0.3, 0.0) }
      if reach > 0.0 { all.push(tongue(layout.tile(source), here, reach)) }
    }
  }

  all
}

// Water that has come `share` of the way from one tile across the next. It widens as it goes.
fn tongue(from: Area, to: Area, share: F64) -> Area {
  step = (to.center() - from.center()) * share
  girth = mix(0.78, 1.0, share * share)
  is_sideways = step.x.abs() > step.y.abs()
  Area.around(
    from.center() + step * 0.5,
    if is_sideways { from.width + step.x.abs() } else { from.width * girth },
    if is_sideways { from.height * girth } else { from.height + step.y.abs() },
  )
}
