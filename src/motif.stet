// Motifs as the decorator draws them: flat, in millimeters, with y pointing up.
import math { tau }
import ./cover { Disc }
import ./dyes { ColorId }
import ./egg { Flat }
import ./figures { Figure, Outline, Symmetry, heading }

// One figure with all its repeats. The outlines are what's drawn. They cut corners off its dots and
// round ends, which `discs` has as true circles.
pub data Layer {
  name: Text,
  color: ColorId,
  figure: Figure,
  symmetry: Symmetry,
  outlines: List<Outline>,
  discs: List<Disc>,
}

pub fn Layer.new(name: Str, color: ColorId, figure: Figure, symmetry: Symmetry) -> Layer {
  (outlines, discs) = (figure.repeated(symmetry), figure.repeated_discs(symmetry))
  Layer { name, color, figure, symmetry, outlines, discs }
}

pub fn Layer.with_pen_width(self, width: F64) -> Layer {
  Layer(@name, @color, @figure.with_pen_width(width), @symmetry)
}

// A size, as a percentage of the size that was drawn.
pub type Scale = Int where 1 <= it <= 100

// The length to draw, for it to measure `millimeters` in a copy of this size.
pub fn before_shrinking(millimeters: F64, scale: Scale) -> F64 { millimeters * 100.0 / F64(scale) }

pub data Motif {
  name: Text,
  least: Scale,
  layers: List<Frozen<Layer>>,  // Later layers lie over earlier ones.
  stylus: F64,                  // the least width of a line, curl or dot, or 0 if there's none
  outermost: List<Flat>,        // the farthest corner in each of several directions
}

pub fn Motif.new(name: Str, least: Scale, take layers: List<Layer>, stylus: F64 = 0.0) -> Motif {
  corners = layers.flat_map(layer => layer.outlines.join([]))
  directions = List.filled_by(24, at => heading(tau * F64(at) / 24.0))
  outermost: List<Flat> = directions.filter_map(way => corners.max_by(corner => corner.dot(way)))
  var frozen = List<Frozen<Layer>>()
  for layer in take layers { frozen.push(Frozen.of(layer)) }
  Motif { name, least, layers: frozen, stylus, outermost }
}
