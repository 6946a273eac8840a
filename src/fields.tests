import ./model
import ./samples { is_in }

test "each spot of a band is in exactly one row of one field" {
  division = Division { top: 10.0, bottom: 30.0, cut: each(Cut.all), count: each(2, 3, 8) }
  row_count = each(1, 2, 3)
  rows = division.fields().flat_map(field => field.rows(row_count))
  for down in 5..35 {
    for around in 0..20 {
      spot = Spot { down: F64(down) + 0.137, around: F64(around) * 0.317 + 0.01 }
      expect rows.count(row => is_in(row, spot)) == if 10 <= down < 30 { 1 } else { 0 }
    }
  }
}

test "lines run between fields, and never through one" {
  division = Division { top: 10.0, bottom: 30.0, cut: each(Cut.all), count: 4 }
  fields = division.fields()
  for (from, to) in division.lines() {
    for part in [0.1, 0.4, 0.6, 0.9] {
      spot = from.mix(to, part)
      expect fields.find_where(field => is_in(field, Spot { ..spot, around: spot.around - 0.001 }))
        != fields.find_where(field => is_in(field, Spot { ..spot, around: spot.around + 0.001 }))
    }
  }
}

test "the first repeat faces the front" {
  expect Division { top: 0.0, bottom: 8.0, cut: :panels, count: 5 }.fields()[0]
      .middle().around
      .abs()
    < 1e-9
}

test "fields and rows have the shapes and the order that README.md gives them" {
  division = Division { top: 10.0, bottom: 30.0, cut: each(Cut.all), count: each(2, 3, 8) }
  rows = division.fields().map(field => field.rows(3))
  expect rows.size == model.field_count(division)
  for down in 10..30 {
    for around in 0..60 {
      spot = Spot { down: F64(down) + 0.137, around: F64(around) * 0.107 + 0.01 }
      place = model.place_in(division, 3, spot)
      expect is_in(rows[place.field][place.row], spot)
    }
  }
}

// The layout fits a motif into one field of a kind, and reuses that fitting in the others.
test "fields of one kind differ only by a turn about the egg's axis" {
  fields =
    Division { top: 10.0, bottom: 30.0, cut: each(Cut.all), count: each(1, 2, 7, 360) }.fields()
  for field in fields {
    first = fields.first_where(other => other.kind == field.kind) else panic("it's of its own kind")
    turn = field.middle().around - first.middle().around
    expect field.corners.size == first.corners.size
    for at, corner in first.corners {
      expect field.corners[at].down == corner.down
      expect field.corners[at].around.is_near(corner.around + turn, 1e-9)
    }
  }
}
