// Shrinks a motif, without letting its lines, curls and dots get finer than the stylus.
import ./figures { Figure }
import ./motif { Layer, Motif, Scale, before_shrinking }

// A motif at one size. Its layers are still in the motif's own coordinates, as they'd have to be
// drawn for nothing to be too fine once `scale` is applied. Those that needn't be widened are
// shared with the motif, so even a busy motif is cheap to try at every size.
pub type MotifCopy {
  pub readonly scale: Scale,
  pub readonly stylus: F64,
  pub readonly layers: List<Frozen<Layer>>,
  pub readonly is_widened: List<Bool>,  // whether each layer is kept at stylus width
}
  claim @is_widened.size == @layers.size

pub fn MotifCopy.new(motif: Motif, scale: Scale) -> MotifCopy {
  claim result.scale == scale and result.layers.size == motif.layers.size
  claim every at, layer in motif.layers {
    identical(result.layers[at], widened(layer, scale, motif.stylus))
      and result.is_widened[at] == is_too_fine(layer.figure, scale, motif.stylus)
  }

  MotifCopy {
    scale,
    stylus: motif.stylus,
    layers: motif.layers.map(layer => widened(layer, scale, motif.stylus)),
    is_widened: motif.layers.map(layer => is_too_fine(layer.figure, scale, motif.stylus)),
  }
}

pub fn MotifCopy.has_widened_layer(self) -> Bool {
  claim result == any at in 0..@layers.size { @is_widened[at] }

  @is_widened.has(true)
}

// How far the copy extends from its origin, once it's shrunk.
pub fn MotifCopy.reach(self) -> F64 {
  var reach = 0.0
  for layer in @layers {
    for outline in layer.outlines {
      for point in outline { reach = max(reach, point.length()) }
    }
  }

  reach * F64(@scale) / 100.0
}

fn widened(layer: Frozen<Layer>, scale: Scale, stylus: F64) -> Frozen<Layer> {
  // Once it's shrunk it's never finer than the stylus, and it's been widened only up to that.
  claim if layer.figure.pen_width() is some(drawn) and is_width(drawn) and is_width(stylus) {
    result.figure.pen_width() is some(width)
      and width * F64(scale) / 100.0 >= stylus - 1e-9
      and (width == drawn or width * F64(scale) / 100.0 <= stylus + 1e-9)
      and (width > drawn) == is_too_fine(layer.figure, scale, stylus)
  }

  claim if is_too_fine(layer.figure, scale, stylus) {
    layer.figure is :line(_, _) | :dot(_, _) | :curl(_, _, _)
      and identical(result.outlines, result.figure.repeated(layer.symmetry))
  } else {
    identical(result, layer)
  }

  if not is_too_fine(layer.figure, scale, stylus) { return layer }
  Frozen.of(layer.with_pen_width(before_shrinking(stylus, scale)))
}

spec fn is_width(millimeters: F64) -> Bool { 0.0 <= millimeters <= 400.0 }

// A width that shrinks to exactly the stylus's can be rounded to less, but not by this much.
const rounding = 1e-12

fn is_too_fine(figure: Figure, scale: Scale, stylus: F64) -> Bool {
  figure.pen_width() is some(width) and width * F64(scale) / 100.0 < stylus - rounding
}
