// Draws the shell as it's seen from far away, in millimeters from the picture's center, with y
// pointing down.
import math { pi, tau }
import vectors { vec2 }
import ./egg { Egg, Flat, Spot }
import ./region { Region }

// The end views are what you see if you face the front, and tip that end toward you.
pub type View = front | right | back | left | top | bottom

// The parts of a region that face the viewer.
pub fn View.project(self, egg: Egg, patch: [Spot]) -> List<List<Flat>> {
  parts = match self {
    :front => side_parts(patch, 0.0)
    :right => side_parts(patch, pi / 2.0)
    :back => side_parts(patch, pi)
    :left => side_parts(patch, -pi / 2.0)
    :top => [region.clipped(patch, 0.0, egg.down_to_widest(), spot => spot.down)]
    :bottom => [region.clipped(patch, egg.down_to_widest(), egg.tip_to_tip(), spot => spot.down)]
  }

  parts
    .filter(part => part.size >= 3)
    .map(part => rounded(egg, part).map(spot => @flatten(egg, spot)))
}

pub fn View.silhouette(self, egg: Egg) -> List<Flat> {
  // An egg has the same outline from every side.
  if self is :right | :left { return View.front.silhouette(egg) }

  (widest, bottom) = (egg.down_to_widest(), egg.tip_to_tip())
  rim = if self is :front | :back {
    region.edge(egg, Spot { down: 0.0, around: pi / 2.0 }, Spot { down: bottom, around: pi / 2.0 })
      + region.edge(
        egg,
        Spot { down: bottom, around: -pi / 2.0 },
        Spot { down: 0.0, around: -pi / 2.0 },
      )
  } else {
    region.edge(egg, Spot { down: widest, around: 0.0 }, Spot { down: widest, around: tau })
  }

  rim.map(spot => @flatten(egg, spot))
}

// A region that goes behind the egg can come into view again, a turn later.
fn side_parts(patch: [Spot], facing: F64) -> List<Region> {
  var turns = List<F64>()
  for spot in patch { turns.push_unique(((spot.around - facing) / tau).round()) }
  turns.map(turn => {
    middle = facing + turn * tau
    region.clipped(patch, middle - pi / 2.0, middle + pi / 2.0, spot => spot.around)
  })
}

// Clipping leaves long edges along the rim, which have to be bent to follow it.
fn rounded(egg: Egg, part: [Spot]) -> Region {
  var spots = List<Spot>()
  for at, from in part {
    to = part[(at + 1) % part.size]
    radius = min(egg.point_at(from).xy().length(), egg.point_at(to).xy().length())
    sideways = (to.around - from.around) * radius
    is_long = sideways.hypot(to.down - from.down) > egg.width / 25.0
    if is_long { spots += region.edge(egg, from, to) } else { spots.push(from) }
  }

  spots
}

fn View.flatten(self, egg: Egg, spot: Spot) -> Flat {
  point = egg.point_at(spot)
  match self {
    :front => vec2(point.x, -point.z)
    :right => vec2(-point.y, -point.z)
    :back => vec2(-point.x, -point.z)
    :left => vec2(point.y, -point.z)
    :top => vec2(point.x, point.y)
    :bottom => vec2(point.x, -point.y)
  }
}
