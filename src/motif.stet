// Motifs as the decorator draws them: flat, in millimeters, with y pointing up.
import math { tau }
import ./cover { Disc, Piece }
import ./dyes { ColorId }
import ./egg { Flat }
import ./figures { Figure, Outline, Symmetry, heading }

// One figure with all its copies. The outlines are what's drawn. They cut corners off its dots and
// round ends, which `discs` has as true circles.
pub data Layer {
  name: Text,
  color: ColorId,
  figure: Figure,
  symmetry: Symmetry,
  outlines: List<Outline>,
  discs: List<Disc>,
}

pub fn Layer.new(name: Str, color: ColorId, figure: Figure, symmetry: Symmetry) -> Layer {
  (outlines, discs) = (figure.repeated(symmetry), figure.repeated_discs(symmetry))
  Layer { name, color, figure, symmetry, outlines, discs }
}

pub fn Layer.with_pen_width(self, width: F64) -> Layer {
  Layer(@name, @color, @figure.with_pen_width(width), @symmetry)
}

// A size, as a percentage of the size that was drawn.
pub type Scale = Int where 1 <= it <= 100

// The length to draw, for it to measure `millimeters` in a copy of this size.
pub fn before_shrinking(millimeters: F64, scale: Scale) -> F64 { millimeters * 100.0 / F64(scale) }

// Later layers lie over earlier ones. `stylus` is the width that its lines, curls and dots can't
// shrink below, which is 0 if the design gives none. `outermost` has its farthest corner in each of
// several directions.
pub data Motif { name: Text, least: Scale, layers: List<Layer>, stylus: F64, outermost: List<Flat> }

pub fn Motif.new(name: Str, least: Scale, take layers: List<Layer>, stylus: F64 = 0.0) -> Motif {
  corners = layers.flat_map(layer => layer.outlines.join([]))
  directions = List.filled_by(24, at => heading(tau * F64(at) / 24.0))
  outermost: List<Flat> = directions.filter_map(way => corners.max_by(corner => corner.dot(way)))
  Motif { name, least, layers, stylus, outermost }
}

// A width that shrinks to exactly the stylus's can be rounded to less, but not by this much.
const rounding = 1e-12

// The motif as it would have to be drawn, for nothing to be finer than the stylus once it's shrunk.
pub fn Motif.widened_for(self, scale: Scale) -> Motif {
  claim result.layers.size == @layers.size and every at, layer in @layers {
    identical(result.layers[at], layer.widened_for(scale, @stylus))
  }

  Motif { ..self, layers: @layers.map(layer => layer.widened_for(scale, @stylus)) }
}

fn Layer.widened_for(self, scale: Scale, stylus: F64) -> Layer {
  // Once it's shrunk it's never finer than the stylus, and it's been widened only up to that.
  claim if @figure.pen_width() is some(drawn) and is_width(drawn) and is_width(stylus) {
    result.figure.pen_width() is some(width)
      and width * F64(scale) / 100.0 >= stylus - 1e-9
      and (width == drawn or width * F64(scale) / 100.0 <= stylus + 1e-9)
      and (width > drawn) == is_too_fine(@figure, scale, stylus)
  }

  claim if is_too_fine(@figure, scale, stylus) {
    @figure is :line(_, _) | :dot(_, _) | :curl(_, _, _)
      and identical(result.outlines, result.figure.repeated(@symmetry))
  } else {
    identical(result, self)
  }

  if not is_too_fine(@figure, scale, stylus) { return self }
  @with_pen_width(before_shrinking(stylus, scale))
}

spec fn is_width(millimeters: F64) -> Bool { 0.0 <= millimeters <= 400.0 }

// Whether a copy of this size has a shape that's kept from getting thinner.
pub fn Motif.is_widened_for(self, scale: Scale) -> Bool {
  claim result == any layer in @layers { is_too_fine(layer.figure, scale, @stylus) }

  @layers.any(layer => is_too_fine(layer.figure, scale, @stylus))
}

pub fn is_too_fine(figure: Figure, scale: Scale, stylus: F64) -> Bool {
  figure.pen_width() is some(width) and width * F64(scale) / 100.0 < stylus - rounding
}

// How far the layers extend from their motif's origin.
pub fn reach_of(layers: [Layer]) -> F64 {
  var reach = 0.0
  for layer in layers {
    for outline in layer.outlines {
      for point in outline { reach = max(reach, point.length()) }
    }
  }

  reach
}
