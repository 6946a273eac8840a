// Says which band, field and row a spot is in. It's written from README.md's table of cuts, and
// mustn't call the code in fields.stet, which it's there to check.
import math { tau }
import vectors { vec3 }
import ./design { Design }
import ./egg { Egg, Flat, Point, Spot }
import ./fields { Cut, Division }

pub table fields_per_repeat(cut: Cut) -> Int {
  :spaces or :panels or :slants => 1
  :zigzags                      => 2
  :diamonds                     => 3
  :crosses                      => 4
  :stars                        => 8
}

pub fn field_count(division: Division) -> Int { division.count * fields_per_repeat(division.cut) }

// `lap` counts whole turns about the egg, and tells apart the sides of a field that meets itself.
pub data Place { field: Int, row: Int, lap: Int }

pub fn place_in(division: Division, rows: Int, spot: Spot) -> Place {
  // A repeat is a square of side 1, and (x, y) is measured right and down from its middle.
  y = (spot.down - division.top) / (division.bottom - division.top) - 0.5
  across = spot.around / tau * F64(division.count) + (if division.cut is :slants { y } else { 0.0 })
  repeat = floor_of(across + 0.5)
  x = across - F64(repeat)
  eighth = floor_of(x.atan2(-y) / tau * 8.0).floor_mod(8)

  // A negative `nth` is a field of the repeat before.
  (nth, is_half_height) = match division.cut {
    :spaces | :panels | :slants => (0, false)
    :zigzags if x.abs() < (y + 0.5) / 2.0 => (0, false)
    :zigzags => (if x > 0.0 { 1 } else { -1 }, false)
    :diamonds if x.abs() + y.abs() < 0.5 => (0, false)
    :diamonds => ([1, 2, -1, -2][eighth / 2], true)
    :crosses => ((eighth + 1) / 2 % 4, y.abs() > x.abs())
    :stars => (eighth, true)
  }

  index = repeat * fields_per_repeat(division.cut) + nth
  depth = if is_half_height { 2.0 * y - (2.0 * y).floor() } else { y + 0.5 }
  Place {
    field: index.floor_mod(field_count(division)),
    row: floor_of(depth * F64(rows)),
    lap: index.floor_div(field_count(division)),
  }
}

fn floor_of(number: F64) -> Int { number.floor().to_int() else panic("spots are finite") }

pub data Cell { band: Size, place: Place }

// Two nearby spots are in different cells just if a line, or an unseen border, runs between them.
pub fn cell_at(design: Design, spot: Spot) -> Cell {
  index = design.bands[1..].count(band => band.division.top <= spot.down)
  band = design.bands[index]
  if is_cap(design, index) {
    return Cell { band: index, place: Place { field: 0, row: 0, lap: 0 } }
  }

  Cell { band: index, place: place_in(band.division, band.rows, spot) }
}

// Whether the band's motif sits on a tip.
pub fn is_cap(design: Design, index: Size) -> Bool {
  band = design.bands[index]
  band.division.cut is :spaces
    and band.division.count == 1
    and band.rows == 1
    and (index == 0) != (index == design.bands.size - 1)
}

// The directions along the shell that lead right, and toward the top tip.
pub fn axes_at(egg: Egg, spot: Spot) -> (Point, Point) {
  above = egg.point_at(Spot { ..spot, down: spot.down - 0.001 })
  below = egg.point_at(Spot { ..spot, down: spot.down + 0.001 })
  (vec3(spot.around.cos(), -spot.around.sin(), 0.0), (above - below).normalize_or_zero())
}

// The cells at 16 points on a small circle.
pub fn cells_around(design: Design, center: Spot, radius: F64) -> List<Cell> {
  (origin, (right, up)) = (design.egg.point_at(center), axes_at(design.egg, center))
  List.filled_by(16, step => {
    angle = tau * F64(step) / 16.0
    spot = spot_toward(design.egg, origin, right.scale(angle.sin()) + up.scale(angle.cos()), radius)
    laps = ((center.around - spot.around) / tau).round()
    cell_at(design, Spot { ..spot, around: spot.around + tau * laps })
  })
}

// A straight step leaves the shell, so it's adjusted until the spot below it is `distance` away.
fn spot_toward(egg: Egg, origin: Point, heading: Point, distance: F64) -> Spot {
  var step = heading.scale(distance)
  for _ in 0..3 {
    step = step.scale(distance / (egg.point_at(egg.spot_at(origin + step)) - origin).length())
  }

  egg.spot_at(origin + step)
}

// How many times a closed path goes around a point. SVG fills the points where that isn't zero.
pub fn winding(corners: [Flat], point: Flat) -> Int {
  var turns = 0, from = corners[corners.size - 1]
  for to in corners {
    if (from.y <= point.y) != (to.y <= point.y)
        and point.x < from.x + (to.x - from.x) * (point.y - from.y) / (to.y - from.y) {
      turns += if from.y < to.y { 1 } else { -1 }
    }

    from = to
  }

  turns
}

// Whether a dividing line's center comes within `radius` of the spot.
pub fn is_near_line(design: Design, spot: Spot, radius: F64) -> Bool {
  here = cell_at(design, spot)
  has_lines = design.bands[here.band].division.cut is not :spaces

  // Lines run right to the tip, and laps can't be counted on a circle that goes around it.
  if has_lines and min(spot.down, design.egg.tip_to_tip() - spot.down) <= radius { return true }
  cells_around(design, spot, radius).any(
    there => there.band != here.band
      or (has_lines and (there.place.field, there.place.lap) != (here.place.field, here.place.lap))
  )
}
