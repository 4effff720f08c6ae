// The country round a map's roads. It's only decoration, and keeps out of their way.
import random { Rng }

import ./deal { Deal }
import ./geometry { Point, center, clearance, picture_size, point }
import ./grid { squares }

const coast_points = 240

pub table Feature | radius: F64 {
  tree            | 11.0
  pine            | 11.0
  hill            | 21.0
}

pub data Landmark { feature: Feature, at: Point }

pub data Island {
  coast: List<Point>,
  landmarks: List<Landmark>,
  ripples: List<Point>,
  compass: Point,
}

pub fn survey(deal: Deal) -> Island {
  var rng = random.new(deal.number)
  built = built_up_points(deal)
  coast = trace_coast(edit rng, built)
  compass = corners().max_by(corner => clearance(corner, coast) - depth(coast, corner)) else center

  var island = Island { coast, landmarks: [], ripples: [], compass }
  for _ in 0..1000 {
    island.decorate(point(rng.float(), rng.float()) * picture_size, built)
  }

  // Those in front are drawn last.
  island.landmarks.sort_by(landmark => landmark.at.y.to_int_clamped())
  island
}

// Points on every road and town, and at both ends of each town's name.
fn built_up_points(deal: Deal) -> List<Point> {
  var points = squares.flat_map(square => deal.road_path(square))
  for site in deal.plan.sites {
    for x in [-28.0, 0.0, 28.0] {
      points.extend([site.name_at + point(x, -8), site.name_at + point(x, 8)])
    }
  }

  points
}

fn corners() -> List<Point> {
  [point(54, 62), point(666, 62), point(54, 666), point(666, 666)]
}

fn trace_coast(edit rng: Rng, built: [Point]) -> List<Point> {
  degrees = List.filled_by(coast_points, step => 360.0 * F64(step) / F64(coast_points))
  reaches = degrees.map(direction => reach(built, direction))
  phase = rng.float() * 100.0
  List.filled_by(coast_points, step => {
    eroded = [-2, -1, 0, 1, 2].sum(near => reaches[(step + near).floor_mod(coast_points)]) / 5.0
    angle = degrees[step].to_radians()
    bays = 6.0 * (7.0 * angle + phase).sin() + 3.5 * (19.0 * angle + 2.0 * phase).sin()
    center + point(eroded + bays + 3.0 * rng.float(), 0).turned(degrees[step])
  })
}

// How far from the center the land has to reach in this direction, to leave a shore round it all.
fn reach(built: [Point], degrees: F64) -> F64 {
  shore = 46.0
  var farthest = 0.0
  for spot in built {
    seen = (spot - center).turned(-degrees)
    if seen.y.abs() < shore {
      farthest = max(farthest, seen.x + (shore * shore - seen.y * seen.y).sqrt())
    }
  }

  farthest
}

// How far inland a spot is, which is negative at sea.
fn depth(coast: [Point], spot: Point) -> F64 {
  step = ((spot - center).degrees() / 360.0 * F64(coast_points)).round().to_int_clamped()
  center.distance_to(coast[step.floor_mod(coast_points)]) - center.distance_to(spot)
}

// Puts whatever suits the spot there, if there's room.
fn Island.decorate(edit self, spot: Point, built: [Point]) {
  if clearance(spot, @coast) < 22.0 { return }
  if depth(@coast, spot) < 0.0 {
    if clearance(spot, @ripples) > 60.0 and spot.distance_to(@compass) > 70.0 {
      @ripples.push(spot)
    }

    return
  }

  room = clearance(spot, built)
  feature: Feature = if room > 56.0 { :hill } else if spot.y < center.y { :pine } else { :tree }
  if room < 36.0
      or @landmarks.any(
        other => other.at.distance_to(spot) < other.feature.radius + feature.radius
      ) {
    return
  }

  @landmarks.push(Landmark { feature, at: spot })
}
