// Draws the figures that motifs are made of: flat, in millimeters, with y pointing up.
import math { pi, tau }
import vectors { vec2 }
import ./cover { Disc }
import ./egg { Flat }

// A closed loop, whose last point joins its first.
pub type Outline = List<Flat>

pub type Figure =
  | polygon(corners: List<Flat>)
  | line(points: List<Flat>, width: F64)
  | dot(center: Flat, width: F64)
  | petal(base: Flat, tip: Flat, width: F64)
  | curl(start: Flat, center: Flat, width: F64)

// A figure is mirrored left to right, then turned, then repeated about the motif's origin.
pub data Symmetry { is_mirrored: Bool = false, turn: F64 = 0.0, times: Int = 1 }

// Polygons and petals are filled in, and have no pen's width.
pub fn Figure.pen_width(self) -> F64? {
  match self {
    :line(_, width) | :dot(_, width) | :curl(_, _, width) => width
    :polygon(_) | :petal(_, _, _) => none
  }
}

pub fn Figure.with_pen_width(self, width: F64) -> Figure {
  match self {
    :line(points, _) => :line(points, width)
    :dot(center, _) => :dot(center, width)
    :curl(start, center, _) => :curl(start, center, width)
    :polygon(_) | :petal(_, _, _) => self
  }
}

// Turns clockwise, by degrees.
pub fn turned(point: Flat, degrees: F64) -> Flat { point.rotate(heading(-degrees.to_radians())) }

pub fn heading(radians: F64) -> Flat { vec2(radians.cos(), radians.sin()) }

pub fn Figure.repeated(self, symmetry: Symmetry) -> List<Outline> { symmetry.copies(@outlines()) }

// The dots and round ends of every repeat, as true circles.
pub fn Figure.repeated_discs(self, symmetry: Symmetry) -> List<Disc> {
  @discs().flat_map(disc => {
    symmetry.copies([[disc.center]]).map(moved => Disc { ..disc, center: moved[0] })
  })
}

fn Symmetry.copies(self, take unit: List<List<Flat>>) -> List<List<Flat>> {
  var copies = List<List<Flat>>()
  if @is_mirrored {
    unit += unit.map(outline => outline.map(point => vec2(-point.x, point.y)))
  }

  for index in 0..@times {
    degrees = @turn + 360.0 * F64(index) / F64(@times)
    copies += unit.map(outline => outline.map(point => turned(point, degrees)))
  }

  copies
}

fn Figure.outlines(self) -> List<Outline> {
  match self {
    :polygon(corners) => [corners]
    :line(points, width) => List.filled_by(points.size - 1, at => stroke(points[at..at + 2], width))
    :dot(center, width) => [sample(32, part => center + heading(part * tau).scale(width / 2.0))]
    :petal(base, tip, width) => [petal_side(base, tip, width) + petal_side(tip, base, width)]
    :curl(start, center, width) => [stroke(spiral(start, center), width)]
  }
}

fn Figure.discs(self) -> List<Disc> {
  match self {
    :polygon(_) | :petal(_, _, _) => []
    :line(points, width) =>
      List.filled_by(points.size - 1, at => round_ends(points[at..at + 2], width)).join([])
    :dot(center, width) => [Disc { center, radius: width / 2.0 }]
    :curl(start, center, width) => round_ends(spiral(start, center), width)
  }
}

// A stroke that goes nowhere is drawn as nothing, so it has no ends.
fn round_ends(path: [Flat], width: F64) -> List<Disc> {
  ends = [path[0], path[path.size - 1]]
  if (ends[1] - ends[0]).normalize() is none { return [] }
  ends.map(center => Disc { center, radius: width / 2.0 })
}

// Traces a curve in equal steps from 0 to 1, including both.
fn sample(steps: Size, curve: fn(F64) -> Flat) -> List<Flat> {
  List.filled_by(steps + 1, step => curve(F64(step) / F64(steps)))
}

fn petal_side(from: Flat, to: Flat, width: F64) -> List<Flat> {
  bulge = (to - from).normalize_or_zero().perpendicular().scale(width / 2.0)
  sample(12, part => from.mix(to, part) + bulge.scale(4.0 * part * (1.0 - part)))
}

// Winds inward and clockwise, for a turn and three quarters.
fn spiral(start: Flat, center: Flat) -> List<Flat> {
  sample(48, part => center + turned(start - center, 630.0 * part).scale(1.0 - 0.88 * part))
}

// The mark that a round pen leaves along a smooth path.
fn stroke(path: [Flat], width: F64) -> Outline {
  stroke_side(path, width) + stroke_side(path.reversed(), width)
}

// Goes up the left side of the path, and around its end.
fn stroke_side(path: [Flat], width: F64) -> List<Flat> {
  var side = List<Flat>()
  for at, point in path {
    ahead = path[min(at + 1, path.size - 1)] - path[max(at - 1, 0)]
    left = ahead.normalize_or_zero().perpendicular().scale(width / 2.0)
    side.push(point + left)
    if at == path.size - 1 {
      for step in 1..6 {
        side.push(point + left.rotate(heading(-pi * F64(step) / 6.0)))
      }
    }
  }

  side
}

// Adds points along the edges, so that they'll bend with the shell.
pub fn subdivided(outline: [Flat], spacing: F64) -> Outline {
  var points = List<Flat>()
  for at, from in outline {
    to = outline[(at + 1) % outline.size]
    steps = ((to - from).length() / spacing).ceil().to_int() else panic("lengths are finite")
    for step in 0..steps { points.push(from.mix(to, F64(step) / F64(steps))) }
  }

  points
}
