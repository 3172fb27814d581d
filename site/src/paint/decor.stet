// What makes each room look like itself: its wall, its furniture, and what its floor is made of.
import browser
import ../geometry { Area, Point, mix }
import ../layout { Layout }
import ../rooms { Room }
import ./shapes { Pen, draw_line, fill_box, fill_disc, glow, outline_box, scatter, shade_box }

// A floor's hue goes from `low_hue` to `high_hue` with its height. None is blue, like the water.
pub data Flooring { low_hue: F64, high_hue: F64, saturation: F64 }

pub table flooring(room: Room) -> Flooring {
  :single  => Flooring { low_hue: 12.0, high_hue: 30.0, saturation: 34.0 }
  :cellar  => Flooring { low_hue: 20.0, high_hue: 36.0, saturation: 10.0 }
  :kitchen => Flooring { low_hue: 84.0, high_hue: 56.0, saturation: 24.0 }
  :hall    => Flooring { low_hue: 18.0, high_hue: 34.0, saturation: 52.0 }
}

// The kitchen's tiles have a diamond in them, and the hall's are squares of parquet.
pub fn paint_pattern(pen: Pen, room: Room, top: Area, runs_across: Bool, unit: F64) {
  if room == :kitchen {
    inner = top.inset(9.0 * unit)
    corners = [(0.5, 0.0), (1.0, 0.5), (0.5, 1.0), (0.0, 0.5), (0.5, 0.0)]
    draw_line(pen, corners.map(((x, y)) => inner.at(x, y)), "rgb(255 250 225 / 0.16)", 4.0 * unit)
  } else if room == :hall {
    for seam in [0.2, 0.4, 0.6, 0.8] {
      ends = if runs_across {
        [top.at(0.0, seam), top.at(1.0, seam)]
      } else {
        [top.at(seam, 0.0), top.at(seam, 1.0)]
      }

      draw_line(pen, ends, "rgb(30 12 0 / 0.28)", 1.2 * unit)
    }
  }
}

pub fn paint_wall(pen: Pen, layout: Layout, room: Room) {
  match room {
    :single => paint_bricks(pen, layout.wall)
    :cellar => {
      paint_bricks(pen, layout.wall)
      for share in [0.55, 0.72, 0.89] { paint_barrel(pen, niche(layout, share)) }
    }
    :kitchen => {
      paint_glazed_tiles(pen, layout.wall)
      for share in [0.2, 0.36, 0.52] { paint_pan(pen, niche(layout, share)) }
      paint_window(pen, niche(layout, 0.82))
    }
    :hall => {
      paint_wallpaper(pen, layout.wall)
      for share in [0.14, 0.38, 0.62, 0.86] { paint_portrait(pen, niche(layout, share)) }
    }
  }

  shade_box(pen, layout.wall, ["rgb(0 0 0 / 0.4)", "rgb(0 0 0 / 0)", "rgb(0 0 0 / 0.25)"])
}

// A square of wall between the washing line and the pipe, `share` of the way along them.
fn niche(layout: Layout, share: F64) -> Area {
  side = min(layout.wall.height * 0.58, layout.along_line(0.15).x)
  Area.around(Point { x: layout.along_line(share).x, y: layout.wall.height * 0.54 }, side, side)
}

// How many things of this width it takes to cover the wall, even in a row that's set back.
fn count_across(wall: Area, width: F64) -> Int { (wall.width / width).to_int_clamped(0, 200) + 2 }

fn paint_bricks(pen: Pen, wall: Area) {
  fill_box(pen, wall, "#0f1b1c")
  height = wall.height / 5.0
  width = height * 2.6
  for course in 0..5 {
    for i in 0..count_across(wall, width) {
      x = (F64(i) - F64(course % 2) / 2.0) * width
      brick = Area { x, y: F64(course) * height, width, height }
      lightness = mix(14.0, 19.0, scatter(course, i))
      fill_box(pen, brick.inset(1.0), "hsl(178 24% {lightness}%)", radius: 2.0)
    }
  }
}

fn paint_glazed_tiles(pen: Pen, wall: Area) {
  fill_box(pen, wall, "#6d6a58")
  side = wall.height / 4.0
  for course in 0..4 {
    for i in 0..count_across(wall, side) {
      tile = Area { x: F64(i) * side, y: F64(course) * side, width: side, height: side }
      is_blue = course == 2 and i % 2 == 0
      fill_box(pen, tile.inset(0.7), if is_blue { "#55799c" } else { "#b3ad92" }, radius: 2.0)
    }
  }
}

fn paint_wallpaper(pen: Pen, wall: Area) {
  fill_box(pen, wall, "#561c28")
  width = wall.height * 0.26
  for i in 0..count_across(wall, width) {
    stripe = Area { ..wall, x: F64(i) * width, width: width / 2.0 }
    fill_box(pen, stripe, "#6b2734")
    draw_line(pen, [stripe.at(0.0, 0.0), stripe.at(0.0, 1.0)], "rgb(220 175 95 / 0.3)", 1.0)
  }

  shade_box(pen, Area { ..wall, y: wall.height * 0.84, height: wall.height * 0.16 }, [
    "#5b391d", "#33200f",
  ])
}

// It lies on its side, with its tap toward the room.
fn paint_barrel(pen: Pen, area: Area) {
  radius = area.width / 2.0
  fill_disc(pen, area.center(), radius, "#22282a")
  fill_disc(pen, area.center(), radius * 0.86, "#5a3e24")
  for x in [0.29, 0.5, 0.71] {
    draw_line(pen, [area.at(x, 0.13), area.at(x, 0.87)], "#382412", 1.0)
  }

  fill_disc(pen, area.at(0.5, 0.7), radius * 0.12, "#b98b4e")
}

fn paint_pan(pen: Pen, area: Area) {
  draw_line(pen, [area.at(0.5, 0.04), area.center()], "#2c2622", area.width * 0.09)
  fill_disc(pen, area.at(0.5, 0.66), area.width * 0.32, "#7a4526")
  fill_disc(pen, area.at(0.5, 0.66), area.width * 0.26, "#c47f48")
}

fn paint_window(pen: Pen, area: Area) {
  frame = Area.around(area.center(), area.width * 1.5, area.height)
  shade_box(pen, frame, ["#14213f", "#3a5580"])
  glow(pen, frame.at(0.72, 0.28), area.width * 0.2, "255 250 220", 1.0)
  outline_box(pen, frame, "#e6dfc6", area.width * 0.07)
  draw_line(pen, [frame.at(0.5, 0.0), frame.at(0.5, 1.0)], "#e6dfc6", area.width * 0.04)
  draw_line(pen, [frame.at(0.0, 0.5), frame.at(1.0, 0.5)], "#e6dfc6", area.width * 0.04)
}

fn paint_portrait(pen: Pen, area: Area) {
  frame = Area.around(area.center(), area.width * 0.68, area.height * 0.82)
  fill_box(pen, frame, "#3f4a36")
  fill_disc(pen, frame.at(0.5, 0.4), frame.width * 0.18, "#16130f")
  shoulders = Area.around(frame.at(0.5, 0.8), frame.width * 0.62, frame.height * 0.4)
  fill_box(pen, shoulders, "#16130f", radius: frame.width * 0.16)
  outline_box(pen, frame, "#b98b3e", area.width * 0.08)
}
