// The badges that say where the water goes next, and which cards it's about to ruin.
import browser
import ../floor { Tile, tiles, tiles_forecast }
import ../game { Game }
import ../geometry { Point }
import ../layout { Layout }
import ./shapes { Pen, drop_shape, fill_disc, fill_shape, write }

pub fn paint(pen: Pen, layout: Layout, game: Game) {
  size = max(32.0 * layout.unit(), 23.0)
  for order, warning in game.floor.forecast(tiles_forecast) {
    center = badge_center(layout, warning.tile, size)
    (fill, ink) = if order == 0 { ("#b5f0fc", "#06303f") } else { ("#17607a", "#e3f8fd") }
    fill_shape(pen, drop_shape, center, size + 4.0, "#06222c")
    fill_shape(pen, drop_shape, center, size, fill)
    write(pen, "{warning.moves}", center + Point { y: size * 0.16 }, size * 0.5, ink)
  }

  for tile in tiles {
    if not game.pile(tile).any(card => game.is_doomed(card)) { continue }
    center = badge_center(layout, tile, size) - Point { y: size * 1.05 }
    fill_disc(pen, center, size * 0.44, "#fff1e8")
    fill_disc(pen, center, size * 0.38, "#d9381e")
    write(pen, "!", center + Point { y: size * 0.03 }, size * 0.55, "#fff1e8")
  }
}

fn badge_center(layout: Layout, tile: Tile, size: F64) -> Point {
  layout.tile(tile).at(1.0, 1.0) - Point { x: size * 0.52, y: size * 0.72 }
}
