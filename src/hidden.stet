// Judges which of a motif's layers can't be seen. Such a layer could call for a bath that leaves no
// trace, so it's refused in a motif as it's drawn, and left out of a shrunk copy.
import ./copies { MotifCopy }
import ./cover { Piece }
import ./motif { Layer, Motif, before_shrinking }

// A patch or rim this thick always counts as showing. A thinner one may go either way.
const visible_thickness = 0.05

// In a shrunk copy, what's within 0.02 mm of a shape at stylus width counts as covered. The fringe
// is a little wider than that, since a curl's straight steps cut its corners.
const fringe_width = 0.0205

// Finds a layer that has no area of its own, since it's flat or later layers cover all of it.
pub fn find_hidden_layer(motif: Motif) -> Size? {
  // Even if a visible patch is a triangle, it holds a circle this wide.
  finest = visible_thickness * 2.0 / 3.0
  pieces = motif.layers.flat_map(layer => pieces_of(layer))
  var start = 0
  for at, layer in motif.layers {
    end = start + layer.discs.size + layer.outlines.size
    if not cover.shows(pieces[start..end], pieces[end..], finest) { return at }
    start = end
  }

  none
}

// The layers that are lost under later ones that are kept at stylus width.
pub fn covered_layers(shrunk: MotifCopy) -> List<Size> {
  claim every at in result {
    any later in at + 1..shrunk.layers.size { shrunk.is_widened[later] }
  }

  top = shrunk.is_widened.find_last_where(is_widened => is_widened) else return []
  fringes = List.filled_by(shrunk.layers.size, at => with_fringe(shrunk, at))

  // A visible patch has to stay, even with a fringe on every side.
  finest = before_shrinking(visible_thickness - 2.0 * fringe_width, shrunk.scale)

  // This goes from the top down, since a layer that's left out can't cover another.
  var covered = List<Size>(), covers = List<Piece>()
  for at, layer in reverse shrunk.layers {
    if at < top and not cover.shows(pieces_of(layer), covers, finest) {
      covered.push(at)
      continue
    }

    if fringes[at] is some(fringe) { covers.append(pieces_of(fringe)) }
    covers.append(pieces_of(layer))
  }

  covered
}

// Only a layer that's kept at stylus width has a fringe. It was drawn with a round pen, so a wider
// pen on the same path adds an even fringe all around it.
fn with_fringe(shrunk: MotifCopy, at: Size) -> Layer? {
  if not shrunk.is_widened[at] { return none }
  width = before_shrinking(shrunk.stylus + 2.0 * fringe_width, shrunk.scale)
  shrunk.layers[at].with_pen_width(width)
}

fn pieces_of(layer: Layer) -> List<Piece> {
  layer.discs.map(Piece.of_disc) + layer.outlines.map(outline => Piece.of_outline(outline))
}
