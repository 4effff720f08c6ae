import ./geometry { clearance, curve_through, length, path_steps, point_along }
import ./grid { Square, lines, squares }

fn Plan.path(self, square: Square) -> List<Point> {
  route = @routes[square]
  curve_through(route.stops.map(line => @sites[line].at), route.bend)
}

test "a road runs through its own towns, and keeps well clear of the others" {
  for plan in plans {
    for square in squares {
      path = plan.path(square)
      expect path.size == path_steps + 1
      for line, town in plan.sites {
        gap = clearance(town.at, path)
        expect if lines[line].has(square) { gap < 0.01 } else { gap > 60.0 }
      }
    }
  }
}

test "no town or other road runs over a road's name" {
  for plan in plans {
    for square, route in plan.routes {
      path = plan.path(square)
      others = squares.filter(other => other != square).flat_map(other => plan.path(other))
      for offset in [-54.0, -27.0, 0.0, 27.0, 54.0] {
        letter = point_along(path, length(path) * route.name_at + offset)
        expect clearance(letter, others) > 26.0
        expect clearance(letter, plan.sites.map(town => town.at)) > 40.0
      }
    }
  }
}

test "a town's name is inside the picture, and off the roads" {
  for plan in plans {
    roads = squares.flat_map(square => plan.path(square))
    for town in plan.sites {
      for offset in [point(-40, -18), point(40, -18), point(-40, 18), point(40, 18)] {
        corner = town.name_at + offset
        expect 0.0 < corner.x < picture_size and 0.0 < corner.y < picture_size
        expect clearance(corner, roads) > 13.0
      }
    }
  }
}
