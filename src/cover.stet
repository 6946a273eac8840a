// Finds whether any of a flat shape is left uncovered, by measuring along level rows.
import vectors { vec2 }
import ./egg { Flat }

// A shape shows if a square this wide, standing on some row, has a bare top and bottom. Rounding
// can open a crack along a row where level edges meet, but not along both, since nobody types this
// size.
const speck = 1.0 / 300.0

// Rows are never farther apart than this, however large `finest` is. So a shape that shows as it's
// drawn isn't lost between the rows merely because a copy of it is small.
const widest_row_spacing = 0.025

pub data Disc { center: Flat, radius: F64 }

type Border = polygon([Flat]) | circle(Disc)

// A part of a shape. The parts may overlap.
pub type Piece { border: Border, bounds: Bounds }

data Bounds { low: Flat, high: Flat }

// A stretch of one row. Those in a list are apart, and in order from left to right.
data Span { left: F64, right: F64 }

pub fn Piece.of_outline(outline: [Flat]) -> Piece {
  Piece { border: :polygon(outline), bounds: Bounds.of(outline) }
}

pub fn Piece.of_disc(disc: Disc) -> Piece {
  corner = vec2(disc.radius, disc.radius)
  Piece { border: :circle(disc), bounds: Bounds.of([disc.center - corner, disc.center + corner]) }
}

fn Bounds.of(points: [Flat]) -> Bounds {
  var low = points[0], high = points[0]
  for point in points {
    low = low.min(point)
    high = high.max(point)
  }

  Bounds { low, high }
}

fn Bounds.meets(self, other: Bounds) -> Bool {
  @low.x <= other.high.x
    and other.low.x <= @high.x
    and @low.y <= other.high.y
    and other.low.y <= @high.y
}

// No bare circle that's `finest` across is missed, and a smaller patch may be found too.
pub fn shows(shape: [Piece], later: [Piece], finest: F64) -> Bool {
  // With rows this close, any such circle holds a speck that stands on one of them.
  row_spacing = min((finest.powi(2) - speck.powi(2)).sqrt() - speck, widest_row_spacing)
  bounds = Bounds.of(shape.map(piece => piece.bounds.low) + shape.map(piece => piece.bounds.high))
  var covers = later.filter(piece => piece.bounds.meets(bounds))
  rows =
    ((bounds.high.y - bounds.low.y) / row_spacing).ceil().to_int() else panic("lengths are finite")

  // Most shapes show plainly, and a few rows are enough to find that out.
  for stride in [256, 16, 1] {
    for step in 0..=rows / stride {
      if has_bare_speck(shape, edit covers, bounds.low.y + row_spacing * F64(step * stride)) {
        return true
      }
    }
  }

  false
}

fn has_bare_speck(shape: [Piece], edit covers: [Piece], y: F64) -> Bool {
  bottoms = left_bare(spans_of(shape, y), edit covers, y)
  if bottoms.is_empty() { return false }
  tops = left_bare(spans_of(shape, y + speck), edit covers, y + speck)
  bottoms.any(
    bottom => tops.any(top => min(bottom.right, top.right) - max(bottom.left, top.left) >= speck)
  )
}

// Where the row at `y` crosses the shape.
fn spans_of(shape: [Piece], y: F64) -> List<Span> {
  var parts = List<Span>(), joined = List<Span>()
  for piece in shape { piece.each_span(y, span => parts.push(span)) }
  parts.sort_by(span => span.left)
  for part in parts {
    // Rounding may have parted two pieces that share an edge.
    if joined.last() is some(last) and part.left <= last.right + 1e-9 {
      joined[joined.size - 1].right = max(last.right, part.right)
    } else {
      joined.push(part)
    }
  }

  joined
}

// Takes the covers out of the spans, and drops the scraps that are too short to matter.
fn left_bare(take spans: List<Span>, edit covers: [Piece], y: F64) -> List<Span> {
  for at in 0..covers.size {
    covers[at].each_span(y, covered => cut_out(edit spans, covered))
    if spans.is_empty() {
      // What finishes one row is likely to finish the next, so it's moved to the front.
      covers[..at + 1].rotate_left(at)
      break
    }
  }

  spans
}

fn cut_out(edit spans: List<Span>, cut: Span) {
  first = spans.partition_point(span => span.right <= cut.left)
  end = spans.partition_point(span => span.left < cut.right)
  if first >= end { return }

  before = Span { left: spans[first].left, right: cut.left }
  after = Span { left: cut.right, right: spans[end - 1].right }
  spans.remove_range(first, end)
  for rest in [after, before] {
    if rest.right - rest.left >= speck { spans.insert(first, rest) }
  }
}

fn Piece.each_span(self, y: F64, found: fn(Span)) {
  if not (@bounds.low.y <= y <= @bounds.high.y) { return }
  match @border {
    :circle(disc) => {
      squared = disc.radius.powi(2) - (y - disc.center.y).powi(2)
      if squared > 0.0 {
        found(Span { left: disc.center.x - squared.sqrt(), right: disc.center.x + squared.sqrt() })
      }
    }

    // This is the nonzero winding rule, which SVG uses too.
    :polygon(corners) => {
      var winding = 0, left = 0.0
      for (x, direction) in crossings(corners, y) {
        if winding == 0 { left = x }
        winding += direction
        if winding == 0 { found(Span { left, right: x }) }
      }
    }
  }
}

// Where the edges cross the row, from left to right, with 1 for each going up and -1 going down.
fn crossings(corners: [Flat], y: F64) -> List<(F64, Int)> {
  var found = List<(F64, Int)>(), from = corners[corners.size - 1]
  for to in corners {
    if (from.y <= y) != (to.y <= y) {
      x = from.x + (to.x - from.x) * (y - from.y) / (to.y - from.y)
      found.push((x, if from.y < to.y { 1 } else { -1 }))
    }

    from = to
  }

  found.sort_by(crossing => crossing.0)
  found
}
