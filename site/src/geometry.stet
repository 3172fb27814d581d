// Points and boxes on the canvas, in CSS pixels, with y pointing down.

pub data Point { x: F64 = 0.0, y: F64 = 0.0 }
pub Point is vector

pub fn Point.dot(self, other: Point) -> F64 { @x * other.x + @y * other.y }
pub fn Point.length(self) -> F64 { @dot(self).sqrt() }

pub data Area { x: F64, y: F64, width: F64, height: F64 }

pub fn Area.around(center: Point, width: F64, height: F64) -> Area {
  Area { x: center.x - width / 2.0, y: center.y - height / 2.0, width, height }
}

pub fn Area.right(self) -> F64 { @x + @width }
pub fn Area.bottom(self) -> F64 { @y + @height }
pub fn Area.center(self) -> Point { @at(0.5, 0.5) }

// The point that's these fractions of the way across and down.
pub fn Area.at(self, across: F64, down: F64) -> Point {
  Point { x: @x + @width * across, y: @y + @height * down }
}

pub fn Area.contains(self, point: Point) -> Bool {
  @x <= point.x < @right() and @y <= point.y < @bottom()
}

pub fn Area.inset(self, margin: F64) -> Area {
  Area.around(@center(), @width - margin * 2.0, @height - margin * 2.0)
}

// The number that's `share` of the way from `from` to `to`.
pub fn mix(from: F64, to: F64, share: F64) -> F64 { from + (to - from) * share }
