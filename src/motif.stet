// Motifs as the decorator draws them: flat, in millimeters, with y pointing up.
import math { pi, tau }
import vectors { vec2 }
import ./cover { Disc, Piece }
import ./dyes { ColorId }
import ./egg { Flat }

// A closed loop, whose last point joins its first.
pub type Outline = List<Flat>

pub type Figure =
  | polygon(corners: List<Flat>)
  | line(points: List<Flat>, width: F64)
  | dot(center: Flat, width: F64)
  | petal(base: Flat, tip: Flat, width: F64)
  | curl(start: Flat, center: Flat, width: F64)

// A figure is mirrored left to right, then turned, then repeated about the motif's origin.
pub data Symmetry { is_mirrored: Bool = false, turn: F64 = 0.0, times: Int = 1 }

// One figure with all its copies. The outlines are what's drawn. They cut corners off its dots and
// round ends, which `discs` has as true circles.
pub data Layer {
  name: Text,
  color: ColorId,
  figure: Figure,
  symmetry: Symmetry,
  outlines: List<Outline>,
  discs: List<Disc>,
}

pub fn Layer.new(name: Str, color: ColorId, figure: Figure, symmetry: Symmetry) -> Layer {
  discs = figure.discs().flat_map(disc => symmetry.copies([[disc.center]])
    .map(moved => Disc { ..disc, center: moved[0] }))
  Layer { name, color, figure, symmetry, outlines: figure.repeated(symmetry), discs }
}

// A size, as a percentage of the size that was drawn.
pub type Scale = Int where 1 <= it <= 100

// Later layers lie over earlier ones. `stylus` is the width that its lines, curls and dots can't
// shrink below, which is 0 if the design gives none. `outermost` has its farthest corner in each of
// several directions.
pub data Motif { name: Text, least: Scale, layers: List<Layer>, stylus: F64, outermost: List<Flat> }

pub fn Motif.new(name: Str, least: Scale, take layers: List<Layer>, stylus: F64 = 0.0) -> Motif {
  corners = layers.flat_map(layer => layer.outlines.join([]))
  directions = List.filled_by(24, at => heading(tau * F64(at) / 24.0))
  outermost: List<Flat> = directions.filter_map(way => corners.max_by(corner => corner.dot(way)))
  Motif { name, least, layers, stylus, outermost }
}

// A width that shrinks to exactly the stylus's can be rounded to less, but not by this much.
const rounding = 1e-12

// The motif as it would have to be drawn, for nothing to be finer than the stylus once it's shrunk.
pub fn Motif.widened_for(self, scale: Scale) -> Motif {
  claim result.layers.size == @layers.size and every at, layer in @layers {
    identical(result.layers[at], layer.widened_for(scale, @stylus))
  }

  Motif { ..self, layers: @layers.map(layer => layer.widened_for(scale, @stylus)) }
}

fn Layer.widened_for(self, scale: Scale, stylus: F64) -> Layer {
  // Once it's shrunk it's never finer than the stylus, and it's been widened only up to that.
  claim if @figure.pen_width() is some(drawn) and is_width(drawn) and is_width(stylus) {
    result.figure.pen_width() is some(width)
      and width * F64(scale) / 100.0 >= stylus - 1e-9
      and (width == drawn or width * F64(scale) / 100.0 <= stylus + 1e-9)
      and (width > drawn) == @figure.is_too_fine(scale, stylus)
  }

  claim if @figure.is_too_fine(scale, stylus) {
    @figure is :line(_, _) | :dot(_, _) | :curl(_, _, _)
      and identical(result.outlines, result.figure.repeated(@symmetry))
  } else {
    identical(result, self)
  }

  if not @figure.is_too_fine(scale, stylus) { return self }
  Layer(@name, @color, @figure.with_pen_width(stylus * 100.0 / F64(scale)), @symmetry)
}

spec fn is_width(millimeters: F64) -> Bool { 0.0 <= millimeters <= 400.0 }

// Whether a copy of this size has a shape that's kept from getting thinner.
pub fn Motif.is_widened_for(self, scale: Scale) -> Bool {
  claim result == any layer in @layers { layer.figure.is_too_fine(scale, @stylus) }

  @layers.any(layer => layer.figure.is_too_fine(scale, @stylus))
}

fn Figure.is_too_fine(self, scale: Scale, stylus: F64) -> Bool {
  @pen_width() is some(width) and width * F64(scale) / 100.0 < stylus - rounding
}

// Polygons and petals are filled in, and have no pen's width.
fn Figure.pen_width(self) -> F64? {
  match self {
    :line(_, width) | :dot(_, width) | :curl(_, _, width) => width
    :polygon(_) | :petal(_, _, _) => none
  }
}

fn Figure.with_pen_width(self, width: F64) -> Figure {
  match self {
    :line(points, _) => :line(points, width)
    :dot(center, _) => :dot(center, width)
    :curl(start, center, _) => :curl(start, center, width)
    :polygon(_) | :petal(_, _, _) => self
  }
}

// How far the layers extend from their motif's origin.
pub fn reach_of(layers: [Layer]) -> F64 {
  var reach = 0.0
  for layer in layers {
    for outline in layer.outlines {
      for point in outline { reach = max(reach, point.length()) }
    }
  }

  reach
}

// Turns clockwise, by degrees.
pub fn turned(point: Flat, degrees: F64) -> Flat { point.rotate(heading(-degrees.to_radians())) }

fn heading(radians: F64) -> Flat { vec2(radians.cos(), radians.sin()) }

pub fn Figure.repeated(self, symmetry: Symmetry) -> List<Outline> { symmetry.copies(@outlines()) }

fn Symmetry.copies(self, take unit: List<List<Flat>>) -> List<List<Flat>> {
  var copies = List<List<Flat>>()
  if @is_mirrored {
    unit += unit.map(outline => outline.map(point => vec2(-point.x, point.y)))
  }

  for index in 0..@times {
    degrees = @turn + 360.0 * F64(index) / F64(@times)
    copies += unit.map(outline => outline.map(point => turned(point, degrees)))
  }

  copies
}

fn Figure.outlines(self) -> List<Outline> {
  match self {
    :polygon(corners) => [corners]
    :line(points, width) => List.filled_by(points.size - 1, at => stroke(points[at..at + 2], width))
    :dot(center, width) => [sample(32, part => center + heading(part * tau).scale(width / 2.0))]
    :petal(base, tip, width) => [petal_side(base, tip, width) + petal_side(tip, base, width)]
    :curl(start, center, width) => [stroke(spiral(start, center), width)]
  }
}

fn Figure.discs(self) -> List<Disc> {
  match self {
    :polygon(_) | :petal(_, _, _) => []
    :line(points, width) =>
      List.filled_by(points.size - 1, at => round_ends(points[at..at + 2], width)).join([])
    :dot(center, width) => [Disc { center, radius: width / 2.0 }]
    :curl(start, center, width) => round_ends(spiral(start, center), width)
  }
}

// A stroke that goes nowhere is drawn as nothing, so it has no ends.
fn round_ends(path: [Flat], width: F64) -> List<Disc> {
  ends = [path[0], path[path.size - 1]]
  if (ends[1] - ends[0]).normalize() is none { return [] }
  ends.map(center => Disc { center, radius: width / 2.0 })
}

// Traces a curve in equal steps from 0 to 1, including both.
fn sample(steps: Size, curve: fn(F64) -> Flat) -> List<Flat> {
  List.filled_by(steps + 1, step => curve(F64(step) / F64(steps)))
}

fn petal_side(from: Flat, to: Flat, width: F64) -> List<Flat> {
  bulge = (to - from).normalize_or_zero().perpendicular().scale(width / 2.0)
  sample(12, part => from.mix(to, part) + bulge.scale(4.0 * part * (1.0 - part)))
}

// Winds inward and clockwise, for a turn and three quarters.
fn spiral(start: Flat, center: Flat) -> List<Flat> {
  sample(48, part => center + turned(start - center, 630.0 * part).scale(1.0 - 0.88 * part))
}

// The mark that a round pen leaves along a smooth path.
fn stroke(path: [Flat], width: F64) -> Outline {
  stroke_side(path, width) + stroke_side(path.reversed(), width)
}

// Goes up the left side of the path, and around its end.
fn stroke_side(path: [Flat], width: F64) -> List<Flat> {
  var side = List<Flat>()
  for at, point in path {
    ahead = path[min(at + 1, path.size - 1)] - path[max(at - 1, 0)]
    left = ahead.normalize_or_zero().perpendicular().scale(width / 2.0)
    side.push(point + left)
    if at == path.size - 1 {
      for step in 1..6 {
        side.push(point + left.rotate(heading(-pi * F64(step) / 6.0)))
      }
    }
  }

  side
}

// Adds points along the edges, so that they'll bend with the shell.
pub fn subdivided(outline: [Flat], spacing: F64) -> Outline {
  var points = List<Flat>()
  for at, from in outline {
    to = outline[(at + 1) % outline.size]
    steps = ((to - from).length() / spacing).ceil().to_int() else panic("lengths are finite")
    for step in 0..steps { points.push(from.mix(to, F64(step) / F64(steps))) }
  }

  points
}

// Finds a layer that has no area of its own, since it's flat or later layers cover all of it. Such
// a layer could call for a bath that leaves no trace.
pub fn Motif.find_hidden_layer(self) -> Size? {
  pieces = @layers.flat_map(layer => layer.pieces())
  var start = 0
  for at, layer in @layers {
    end = start + layer.discs.size + layer.outlines.size
    if not cover.shows(pieces[start..end], pieces[end..]) { return at }
    start = end
  }

  none
}

fn Layer.pieces(self) -> List<Piece> {
  @discs.map(Piece.of_disc) + @outlines.map(outline => Piece.of_outline(outline))
}

// In a shrunk copy, what's within 0.02 mm of a shape at stylus width counts as covered. The fringe
// is a little wider than that, since a curl's straight steps cut its corners.
const fringe_width = 0.0205

// A patch 0.05 mm thick has to stay, even with a fringe on every side.
const finest_patch = 0.05 - 2.0 * fringe_width

// The layers that are lost, in a copy of this size, under later ones that are kept at stylus width.
pub fn Motif.covered_layers(self, scale: Scale) -> List<Size> {
  claim every at in result {
    any later in at + 1..@layers.size { @layers[later].figure.is_too_fine(scale, @stylus) }
  }

  top = @layers.find_last_where(layer => layer.figure.is_too_fine(scale, @stylus)) else return []
  widened = @widened_for(scale)
  fringes = @layers.map(layer => layer.with_fringe(scale, @stylus))

  // This goes from the top down, since a layer that's left out can't cover another.
  var covered = List<Size>(), covers = List<Piece>()
  for at, layer in reverse widened.layers {
    if at < top and not cover.shows(layer.pieces(), covers, finest_patch * 100.0 / F64(scale)) {
      covered.push(at)
      continue
    }

    if fringes[at] is some(fringe) { covers.append(fringe.pieces()) }
    covers.append(layer.pieces())
  }

  covered
}

// Only a layer that's kept at stylus width has a fringe.
fn Layer.with_fringe(self, scale: Scale, stylus: F64) -> Layer? {
  if not @figure.is_too_fine(scale, stylus) { return none }
  @widened_for(scale, stylus + 2.0 * fringe_width)
}
