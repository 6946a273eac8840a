// Cuts a band of the egg into fields.
import math { tau }
import vectors { vec2 }
import ./egg { Spot }
import ./region

pub type Cut =
  | spaces    // rectangles with no lines between them
  | panels    // rectangles
  | slants    // panels that lean to the right
  | zigzags   // a triangle that points up, and one that points down
  | diamonds  // a diamond, and the triangles above and below its right corner
  | crosses   // a panel cut into four triangles
  | stars     // a panel cut into eight triangles

// Whether lines run between the cut's fields.
pub fn Cut.has_lines(self) -> Bool { self is not :spaces }

// A place in one repeat of a cut, as (across, down). Both run from 0 to 2.
type Mark = (Int, Int)

const square: List<Mark> = [(0, 0), (2, 0), (2, 2), (0, 2)]

// Each field is convex, and has its corners in clockwise order.
table field_marks(cut: Cut) -> List<List<Mark>> {
  :spaces or :panels => [square]
  :slants            => [[(1, 0), (3, 0), (1, 2), (-1, 2)]]
  :zigzags           => [[(0, 2), (1, 0), (2, 2)], [(1, 0), (3, 0), (2, 2)]]
  :diamonds          => [[(0, 1), (1, 0), (2, 1), (1, 2)], [(1, 0), (3, 0), (2, 1)], [(2, 1), (3, 2), (1, 2)]]
  :crosses           => fan(square)
  :stars             => fan([(1, 0), (2, 0), (2, 1), (2, 2), (1, 2), (0, 2), (0, 1), (0, 0)])
}

fn fan(rim: [Mark]) -> List<List<Mark>> {
  List.filled_by(rim.size, at => [rim[at], rim[(at + 1) % rim.size], (1, 1)])
}

// How far across each line is at the top of the band, and at the bottom.
table line_marks(cut: Cut) -> List<(Int, Int)> {
  :spaces   => []
  :panels   => [(0, 0)]
  :slants   => [(1, -1)]
  :zigzags  => [(1, 0), (1, 2)]
  :diamonds => [(1, 3), (3, 1)]
  :crosses  => [(0, 0), (0, 2), (2, 0)]
  :stars    => [(0, 0), (1, 1), (0, 2), (2, 0)]
}

// `count` repeats of a cut, between two distances from the top tip. The first faces the front.
pub data Division { top: F64, bottom: F64, cut: Cut, count: Int }

// Fields of one band that have the same `kind` differ only by a turn about the egg's axis.
pub data Field { kind: Int, corners: List<Spot> }

pub fn Division.field_count(self) -> Int { @count * field_marks(@cut).size }

pub fn Division.fields(self) -> List<Field> {
  claim if @count >= 0 { result.size == @field_count() }

  var fields = List<Field>()
  for repeat in 0..@count {
    invariant fields.size == repeat * field_marks(@cut).size

    for kind, marks in field_marks(@cut) {
      fields.push(Field { kind, corners: marks.map(mark => @spot(repeat, mark)) })
    }
  }

  fields
}

// The ends of the lines that cross the band.
pub fn Division.lines(self) -> List<(Spot, Spot)> {
  var lines = List<(Spot, Spot)>()
  for repeat in 0..@count {
    for (above, below) in line_marks(@cut) {
      lines.push((@spot(repeat, (above, 0)), @spot(repeat, (below, 2))))
    }
  }

  lines
}

// The line that runs around the egg inside the band, if the cut has one.
pub fn Division.inner_ring(self) -> F64? {
  if @cut is :stars { (@top + @bottom) / 2.0 } else { none }
}

fn Division.spot(self, repeat: Int, mark: Mark) -> Spot {
  Spot {
    down: [@top, (@top + @bottom) / 2.0, @bottom][mark.1],
    around: tau * F64(2 * repeat + mark.0 - 1) / F64(2 * @count),
  }
}

pub fn Field.top(self) -> F64 {
  (@corners.min_by(spot => spot.down) else panic("a field has corners")).down
}

pub fn Field.bottom(self) -> F64 {
  (@corners.max_by(spot => spot.down) else panic("a field has corners")).down
}

pub fn Field.middle(self) -> Spot {
  var mean = @corners[0]
  for at, corner in @corners { mean = mean.mix(corner, 1.0 / F64(at + 1)) }
  mean
}

// Cuts the field into rows of equal height, from the top down.
pub fn Field.rows(self, count: Size) -> List<Field> {
  if count == 1 { return [self] }
  (top, height) = (@top(), (@bottom() - @top()) / F64(count))
  List.filled_by(count, row => {
    (low, high) = (top + height * F64(row), top + height * F64(row + 1))
    Field { ..self, corners: distinct(region.clipped(@corners, low, high, spot => spot.down)) }
  })
}

// A cut through a corner can leave two that differ only by rounding, with no direction between
// them.
fn distinct(corners: [Spot]) -> List<Spot> {
  var kept = List<Spot>()
  for at, corner in corners {
    next = corners[(at + 1) % corners.size]
    if (next.down - corner.down).hypot(next.around - corner.around) > 1e-9 { kept.push(corner) }
  }

  kept
}

// A spot that's a whole turn around the egg from the field doesn't count.
pub fn Field.contains(self, spot: Spot) -> Bool {
  for at, from in @corners {
    to = @corners[(at + 1) % @corners.size]
    along = vec2(to.around - from.around, to.down - from.down)
    if along.cross(vec2(spot.around - from.around, spot.down - from.down)) < 0.0 { return false }
  }

  true
}
