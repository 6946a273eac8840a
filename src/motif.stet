// Motifs as the decorator draws them: flat, in millimeters, with y pointing up.
import math { pi, tau }
import vectors { vec2 }
import ./dyes { ColorId }
import ./egg { Flat }

// A closed loop, whose last point joins its first.
pub type Outline = List<Flat>

pub type Figure =
  | polygon(corners: List<Flat>)
  | line(points: List<Flat>, width: F64)
  | dot(center: Flat, width: F64)
  | petal(base: Flat, tip: Flat, width: F64)
  | curl(start: Flat, center: Flat, width: F64)

// A figure is mirrored left to right, then turned, then repeated about the motif's origin.
pub data Symmetry { is_mirrored: Bool = false, turn: F64 = 0.0, times: Int = 1 }

// One figure with all its copies.
pub data Layer { name: Text, color: ColorId, outlines: List<Outline> }

// A size, as a percentage of the size that was drawn.
pub type Scale = Int where 1 <= it <= 100

// Later layers lie over earlier ones.
pub data Motif { name: Text, least: Scale, layers: List<Layer> }

// How far the motif extends from its origin.
pub fn Motif.reach(self) -> F64 {
  var reach = 0.0
  for layer in @layers {
    for outline in layer.outlines {
      for point in outline { reach = max(reach, point.length()) }
    }
  }

  reach
}

// Turns clockwise, by degrees.
pub fn turned(point: Flat, degrees: F64) -> Flat { point.rotate(heading(-degrees.to_radians())) }

fn heading(radians: F64) -> Flat { vec2(radians.cos(), radians.sin()) }

pub fn Figure.repeated(self, symmetry: Symmetry) -> List<Outline> {
  var unit = @outlines(), copies = List<Outline>()
  if symmetry.is_mirrored {
    unit += unit.map(outline => outline.map(point => vec2(-point.x, point.y)))
  }

  for index in 0..symmetry.times {
    degrees = symmetry.turn + 360.0 * F64(index) / F64(symmetry.times)
    copies += unit.map(outline => outline.map(point => turned(point, degrees)))
  }

  copies
}

fn Figure.outlines(self) -> List<Outline> {
  match self {
    :polygon(corners) => [corners]
    :line(points, width) => List.filled_by(points.size - 1, at => stroke(points[at..at + 2], width))
    :dot(center, width) => [sample(32, part => center + heading(part * tau).scale(width / 2.0))]
    :petal(base, tip, width) => [petal_side(base, tip, width) + petal_side(tip, base, width)]
    :curl(start, center, width) => [stroke(spiral(start, center), width)]
  }
}

// Traces a curve in equal steps from 0 to 1, including both.
fn sample(steps: Size, curve: fn(F64) -> Flat) -> List<Flat> {
  List.filled_by(steps + 1, step => curve(F64(step) / F64(steps)))
}

fn petal_side(from: Flat, to: Flat, width: F64) -> List<Flat> {
  bulge = (to - from).normalize_or_zero().perpendicular().scale(width / 2.0)
  sample(12, part => from.mix(to, part) + bulge.scale(4.0 * part * (1.0 - part)))
}

// Winds inward and clockwise, for a turn and three quarters.
fn spiral(start: Flat, center: Flat) -> List<Flat> {
  sample(48, part => center + turned(start - center, 630.0 * part).scale(1.0 - 0.88 * part))
}

// The mark that a round pen leaves along a smooth path.
fn stroke(path: [Flat], width: F64) -> Outline {
  stroke_side(path, width) + stroke_side(path.reversed(), width)
}

// Goes up the left side of the path, and around its end.
fn stroke_side(path: [Flat], width: F64) -> List<Flat> {
  var side = List<Flat>()
  for at, point in path {
    ahead = path[min(at + 1, path.size - 1)] - path[max(at - 1, 0)]
    left = ahead.normalize_or_zero().perpendicular().scale(width / 2.0)
    side.push(point + left)
    if at == path.size - 1 {
      for step in 1..6 {
        side.push(point + left.rotate(heading(-pi * F64(step) / 6.0)))
      }
    }
  }

  side
}

// Adds points along the edges, so that they'll bend with the shell.
pub fn subdivided(outline: [Flat], spacing: F64) -> Outline {
  var points = List<Flat>()
  for at, from in outline {
    to = outline[(at + 1) % outline.size]
    steps = ((to - from).length() / spacing).ceil().to_int() else panic("lengths are finite")
    for step in 0..steps { points.push(from.mix(to, F64(step) / F64(steps))) }
  }

  points
}

// Finds a layer that has no area of its own, since it's flat or later layers cover all of it. Such
// a layer could call for a bath that leaves no trace.
pub fn Motif.find_hidden_layer(self) -> Size? {
  for at in 0..@layers.size {
    if not @shows(at) { return at }
  }

  none
}

// Whatever shows is bounded by edges, so it's enough to look on both sides of each. The layer's own
// edges come first, since they nearly always settle it at once.
fn Motif.shows(self, at: Size) -> Bool {
  for step in 0..@layers.size {
    for outline in @layers[(at + step) % @layers.size].outlines {
      if probes_beside(outline).any(probe => @top_layer(probe) == at) { return true }
    }
  }

  false
}

fn Motif.top_layer(self, point: Flat) -> Size? {
  @layers.find_last_where(layer => layer.outlines.any(outline => encloses(outline, point)))
}

fn probes_beside(outline: [Flat]) -> List<Flat> {
  points = subdivided(outline, 0.25)
  var probes = List<Flat>()
  for at, from in points {
    to = points[(at + 1) % points.size]
    aside = (to - from).normalize_or_zero().perpendicular().scale(0.001)
    probes.extend([from.mix(to, 0.5) + aside, from.mix(to, 0.5) - aside])
  }

  probes
}

// Uses the nonzero winding rule, as SVG does.
fn encloses(outline: [Flat], point: Flat) -> Bool {
  var winding = 0
  for at, from in outline {
    to = outline[(at + 1) % outline.size]
    side = (to - from).cross(point - from)
    if from.y <= point.y < to.y and side > 0.0 { winding += 1 }
    if to.y <= point.y < from.y and side < 0.0 { winding -= 1 }
  }

  winding != 0
}
