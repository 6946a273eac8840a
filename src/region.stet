// Patches of the shell, as polygons on the map whose coordinates are a Spot's. `around` isn't
// reduced to one turn, so a patch can cross the back of the egg in one piece.
import math { pi, tau }
import vectors { vec2 }
import ./egg { Egg, Flat, Point, Spot }

pub type Region = List<Spot>

// The spots from `from` up to `to`, but not including it, close enough to pass for a curve.
pub fn edge(egg: Egg, from: Spot, to: Spot) -> List<Spot> {
  radians = ((to.down - from.down) / (egg.width / 2.0)).hypot(to.around - from.around)
  steps = (radians.to_degrees() / 3.0).ceil().to_int() else panic("lengths are finite")
  List.filled_by(steps, step => from.mix(to, F64(step) / F64(steps)))
}

pub fn of_corners(egg: Egg, corners: [Spot]) -> Region {
  var region = List<Spot>()
  for at, corner in corners {
    region += edge(egg, corner, corners[(at + 1) % corners.size])
  }

  region
}

// The patch that a flat outline covers when it's wrapped around `center`.
pub fn of_drawing(egg: Egg, center: Spot, outline: [Flat]) -> Region {
  var points = egg.wrap(center, outline)
  region = traced(egg, center, points)

  // An outline that circles a tip ends a whole turn from its start, so it's closed by that tip.
  first = region.first() else return region
  if (region[region.size - 1].around - first.around).abs() <= pi { return region }
  tip = if center.down < egg.tip_to_tip() / 2.0 { 0.0 } else { egg.tip_to_tip() }

  // The seam to the tip is drawn too, and from the nearest point it stays inside the patch.
  nearest = region.find_min_by(spot => (spot.down - tip).abs()) else panic("it has a first spot")
  points.rotate_left(nearest)
  rim = traced(egg, center, points + [points[0]])
  rim + [Spot { ..rim[rim.size - 1], down: tip }, Spot { ..rim[0], down: tip }]
}

// The spots of a path that sets out from `start`, with no jump in `around` at the back of the egg.
pub fn traced(egg: Egg, start: Spot, path: [Point]) -> List<Spot> {
  var spots = List<Spot>(), last = start
  for point in path {
    last = nearest_turn(egg.spot_at(point), last.around)
    spots.push(last)
  }

  spots
}

// The same place, with `around` as near to `around_hint` as it can be.
pub fn nearest_turn(spot: Spot, around_hint: F64) -> Spot {
  Spot { ..spot, around: spot.around + tau * ((around_hint - spot.around) / tau).round() }
}

// A line around the egg.
pub fn ring(egg: Egg, down: F64, width: F64) -> Region {
  top = max(down - width / 2.0, 0.0)
  bottom = min(down + width / 2.0, egg.tip_to_tip())
  corners = [(top, -pi), (top, pi), (bottom, pi), (bottom, -pi)]
  of_corners(egg, corners.map(corner => Spot { down: corner.0, around: corner.1 }))
}

// A line that's straight on the map, and has the same width everywhere on the shell.
pub fn ribbon(egg: Egg, from: Spot, to: Spot, width: F64) -> Region {
  var left = List<Spot>(), right = List<Spot>()
  for spot in edge(egg, from, to) + [to] {
    radius = egg.point_at(spot).xy().length()
    ahead = vec2(radius * (to.around - from.around), from.down - to.down).normalize_or_zero()
    aside = ahead.perpendicular().scale(width / 2.0)
    sides = egg.wrap(spot, [aside, aside.scale(-1.0)])
    left.push(nearest_turn(egg.spot_at(sides[0]), spot.around))
    right.push(nearest_turn(egg.spot_at(sides[1]), spot.around))
  }

  left + [to] + right.reversed() + [from]
}

// Keeps the part where `coordinate` is between `low` and `high`.
pub fn clipped(region: [Spot], low: F64, high: F64, coordinate: fn(Spot) -> F64) -> Region {
  keep_inside(keep_inside(region, spot => coordinate(spot) - low), spot => high - coordinate(spot))
}

// One pass of Sutherland and Hodgman's algorithm. `depth` is negative on the side that's cut off.
fn keep_inside(region: [Spot], depth: fn(Spot) -> F64) -> Region {
  var kept = List<Spot>()
  for at, from in region {
    to = region[(at + 1) % region.size]
    (here, there) = (depth(from), depth(to))
    if here >= 0.0 { kept.push(from) }
    if here * there < 0.0 { kept.push(from.mix(to, here / (here - there))) }
  }

  kept
}
