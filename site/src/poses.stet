// Where things are in each form of the picture, and in between.
//
// A card, a road and a tile of the grid are all ribbons. A card is just a very short and wide one.
import ./blend { Blend }
import ./deal { Deal }
import ./form { Form }
import ./geometry { Point, center, path_steps, point }
import ./grid { Line, Square, lines }

pub const card_size = 192.0
pub const tile_size = 176.0
pub const road_width = 26.0

pub fn ribbon_width(blend: Blend) -> F64 {
  widest = card_size + (tile_size - card_size) * blend.share(:grid)

  // It narrows early, since a wide ribbon would crease as it bent.
  road_width + (widest - road_width) * (1.0 - blend.share(:map)).powi(4)
}

pub fn ribbon(deal: Deal, square: Square, blend: Blend) -> List<Point> {
  road = deal.road_path(square)
  place = deal.places[square]

  // A card is crossed the way that its road runs, so that it needn't spin to become that road.
  heading = 90.0 * ((road[path_steps] - road[0]).degrees() / 90.0).round()
  List.filled_by(road.size, step => {
    across = point(F64(step) / F64(path_steps) - 0.5, 0)
    mix(blend, form => match form {
      :cards => place.at + across.turned(heading + place.tilt) * card_size
      :map => road[step]
      :grid => tile(square) + across.turned(heading) * tile_size
    })
  })
}

// The three points that tie a winning set together. They're the bullets beside a grievance on three
// cards. On the map they're all at one town, and on the grid they're in a straight line.
pub fn pins(deal: Deal, line: Line, blend: Blend) -> List<Point> {
  lines[line].map(square => mix(blend, form => match form {
    :cards => bullet_on_table(deal, square, line)
    :map => deal.plan.sites[line].at
    :grid => tile(square)
  }))
}

// The middle of a square of the grid.
pub fn tile(square: Square) -> Point {
  center + point(F64(square % 3 - 1), F64(square / 3 - 1)) * 190.0
}

// Where a row's bullet is, from the middle of its card.
pub fn bullet(row: Int) -> Point { point(-74, F64(row) * 27.0 - 7.0) }

fn bullet_on_table(deal: Deal, square: Square, line: Line) -> Point {
  row = deal.boards.cards[square].grievances.find(deal.grievances[line])
    else panic("not on the card")
  deal.places[square].at + bullet(row).turned(deal.places[square].tilt)
}

fn mix(blend: Blend, position_in: fn(Form) -> Point) -> Point {
  var mixed = Point {}
  for form in Form.all { mixed += position_in(form) * blend.share(form) }
  mixed
}
