// Points and paths in the picture, which is a square with y pointing down.

pub const picture_size = 720.0
pub const center = Point { x: picture_size / 2.0, y: picture_size / 2.0 }

// Every path has this many steps, so that any path can be blended with any other.
pub const path_steps = 48

pub data Point { x: F64 = 0.0, y: F64 = 0.0 }
pub Point is vector

pub fn point(x: F64, y: F64) -> Point { Point { x, y } }

pub fn Point.distance_to(self, other: Point) -> F64 { (other.x - @x).hypot(other.y - @y) }

pub fn Point.toward(self, other: Point, amount: F64) -> Point { self + (other - self) * amount }

pub fn Point.degrees(self) -> F64 { @y.atan2(@x).to_degrees() }

pub fn Point.turned(self, degrees: F64) -> Point {
  (sin, cos) = (degrees.to_radians().sin(), degrees.to_radians().cos())
  point(@x * cos - @y * sin, @x * sin + @y * cos)
}

// A smooth path through the stops, made of one arc for each leg. It sets off `bend` degrees from
// the straight way, and leaves each stop in the direction that it arrived.
pub fn curve_through(stops: [Point], bend: F64) -> List<Point> {
  leg_steps = path_steps / (stops.size - 1)
  var path: List<Point> = [stops[0]]
  var heading = (stops[1] - stops[0]).degrees() + bend
  for leg in 1..stops.size {
    (from, to) = (stops[leg - 1], stops[leg])
    swing = (heading - (to - from).degrees()).to_radians()
    corner = from.toward(to, 0.5) + (to - from).turned(90.0) * (swing.tan() / 2.0)
    for step in 1..=leg_steps {
      amount = F64(step) / F64(leg_steps)
      path.push(from.toward(corner, amount).toward(corner.toward(to, amount), amount))
    }

    heading = (to - corner).degrees()
  }

  path
}

pub fn length(path: [Point]) -> F64 {
  var total = 0.0
  for step in 1..path.size { total += path[step - 1].distance_to(path[step]) }
  total
}

// The point that lies this far along a path, or its end if it isn't that long.
pub fn point_along(path: [Point], distance: F64) -> Point {
  var left = distance
  for step in 1..path.size {
    stride = path[step - 1].distance_to(path[step])
    if left < stride { return path[step - 1].toward(path[step], left / stride) }
    left -= stride
  }

  path[path.size - 1]
}

// How far a spot is from the nearest of these points.
pub fn clearance(spot: Point, points: [Point]) -> F64 {
  points.map(other => spot.distance_to(other)).min() else F64.infinity()
}

pub fn Point.svg(self) -> Text { "{@x.to_fixed(1)} {@y.to_fixed(1)}" }

// The `d` of an SVG path that joins the points.
pub fn svg_path(points: [Point]) -> Text { "M " + points.map(it => it.svg()).join(" L ") }
