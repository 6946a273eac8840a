// Says which band, field and row a spot is in. It's written from README.md's table of cuts, and
// mustn't call the code in fields.stet, which it's there to check.
import math { tau }
import ./egg { Spot }
import ./fields { Cut, Division }

pub table fields_per_repeat(cut: Cut) -> Int {
  :spaces or :panels or :slants => 1
  :zigzags                      => 2
  :diamonds                     => 3
  :crosses                      => 4
  :stars                        => 8
}

pub fn field_count(division: Division) -> Int { division.count * fields_per_repeat(division.cut) }

// `lap` counts whole turns about the egg, and tells apart the sides of a field that meets itself.
pub data Place { field: Int, row: Int, lap: Int }

pub fn place_in(division: Division, rows: Int, spot: Spot) -> Place {
  // A repeat is a square of side 1, and (x, y) is measured right and down from its middle.
  y = (spot.down - division.top) / (division.bottom - division.top) - 0.5
  across = spot.around / tau * F64(division.count) + (if division.cut is :slants { y } else { 0.0 })
  repeat = floor_of(across + 0.5)
  x = across - F64(repeat)
  eighth = floor_of(x.atan2(-y) / tau * 8.0).floor_mod(8)

  // A negative `nth` is a field of the repeat before.
  (nth, is_half_height) = match division.cut {
    :spaces | :panels | :slants => (0, false)
    :zigzags if x.abs() < (y + 0.5) / 2.0 => (0, false)
    :zigzags => (if x > 0.0 { 1 } else { -1 }, false)
    :diamonds if x.abs() + y.abs() < 0.5 => (0, false)
    :diamonds => ([1, 2, -1, -2][eighth / 2], true)
    :crosses => ((eighth + 1) / 2 % 4, y.abs() > x.abs())
    :stars => (eighth, true)
  }

  index = repeat * fields_per_repeat(division.cut) + nth
  depth = if is_half_height { 2.0 * y - (2.0 * y).floor() } else { y + 0.5 }
  Place {
    field: index.floor_mod(field_count(division)),
    row: floor_of(depth * F64(rows)),
    lap: index.floor_div(field_count(division)),
  }
}

fn floor_of(number: F64) -> Int { number.floor().to_int() else panic("spots are finite") }
