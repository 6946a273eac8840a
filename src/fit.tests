import math { pi }
import vectors { vec2 }
import ./fields { Cut, Division }
import ./figures { Figure, Symmetry }
import ./motif { Layer }
import ./samples

const ball = Egg(40.0, 40.0, 0.5)
const hen = Egg(58.0, 44.0, 0.56)
const spacing = Spacing { line_width: 1.0, gap: 0.5 }

fn motif_of(figure: Figure, least: Scale) -> Motif {
  layer = Layer("", 1, figure, Symmetry {})
  Motif("", least, [layer])
}

fn dot(width: F64, least: Scale = 1) -> Motif { motif_of(:dot(vec2(0.0, 0.0), width), least) }

fn belt_room() -> Room {
  belt = Division { top: 27.4, bottom: 35.45, cut: :panels, count: 4 }
  Room.of_field(ball, belt.fields()[0])
}

test "a motif keeps its size, shrinks or is dropped" {
  // The belt is 8.05 high, which leaves 6.05 inside the lines and the gaps.
  room = belt_room()
  expect room.fit(ball, dot(6.0), 0.0, spacing) == 100
  expect room.fit(ball, dot(10.0), 0.0, spacing) == 60
  expect room.fit(ball, dot(10.0, least: 60), 0.0, spacing) == 60
  expect room.fit(ball, dot(10.0, least: 61), 0.0, spacing) is none
}

test "a motif is fitted as it's turned" {
  petal = motif_of(:petal(vec2(0.0, -6.0), vec2(0.0, 6.0), 3.0), 1)
  expect belt_room().fit(ball, petal, 0.0, spacing) == 50
  expect belt_room().fit(ball, petal, 90.0, spacing) == 100
}

test "a dot whose edge goes right around the egg and back into the field doesn't fit" {
  expect belt_room().fit(ball, dot(80.0 * pi, least: 100), 0.0, spacing) is none
}

test "a cap holds a motif over the tip" {
  cap = Cap { tip: 0.0, ring: 9.05 }
  expect Room.of_cap(hen, cap).fit(hen, dot(20.0), 0.0, spacing) == 80
}

test "motifs shrink toward the tip, and the last is dropped" {
  wedge = Division { top: 0.0, bottom: 40.0, cut: :panels, count: 16 }.fields()[0]
  scales =
    wedge.rows(5).map(row => Room.of_field(hen, row).fit(hen, dot(5.5, least: 30), 0.0, spacing))
  expect scales is [none, some(small), some(larger), _, some(100)] and small < larger < 100
}

type Count = Int where 1 <= it <= 12
type Tenth = Int where 0 <= it <= 9
type Reach = Int where -15 <= it <= 15

test "a placed motif stays in its field, clear of the lines" (
  cut: Cut,
  count: Count,
  ends: (Tenth, Tenth),
  corners: [(Reach, Reach); 3],
  turn: u8,
) {
  tenth = hen.tip_to_tip() / 10.0
  (top, bottom) = (tenth * F64(min(ends.0, ends.1)), tenth * F64(max(ends.0, ends.1) + 1))
  division = Division { top, bottom, cut, count }
  field = division.fields()[0]
  triangle = motif_of(:polygon(corners.map(((x, y)) => vec2(F64(x), F64(y)))), 1)
  room = Room.of_field(hen, field)
  scale = room.fit(hen, triangle, F64(turn), spacing) else return

  var on_lines = List<Point>()
  for (from, to) in division.lines() {
    for step in 0..=100 { on_lines.push(hen.point_at(from.mix(to, F64(step) / 100.0))) }
  }

  // Between two points that were tried, up to half of the gap can be lost.
  clear = (spacing.line_width + spacing.gap) / 2.0
  for spot in room.place(hen, triangle.layers[0].outlines[0], F64(turn), scale) {
    point = hen.point_at(spot)
    expect samples.is_in(field, spot) and top + clear < spot.down < bottom - clear
    expect on_lines.all(other => (other - point).length() > clear)
  }
}

fn is_symmetric(field: Field) -> Bool {
  axis = field.middle().around
  field.corners.all(
    corner => field.corners.any(
      other => other.down.is_near(corner.down, 1e-6)
        and (other.around + corner.around).is_near(2.0 * axis, 1e-6)
    )
  )
}

// Tries spots on the way from each corner, and from the middle of each side, to the field's middle.
fn most_room_seen(egg: Egg, field: Field, border: [Point]) -> F64 {
  var most = 0.0
  for at, corner in field.corners {
    next = field.corners[(at + 1) % field.corners.size]
    for start in [corner, corner.mix(next, 0.5)] {
      for step in 1..=10 {
        spot = start.mix(field.middle(), F64(step) / 10.0)
        most = max(most, distance(egg.point_at(spot), border))
      }
    }
  }

  most
}

test "a motif is on the axis of a symmetric field, and has the most room in a pointed one" {
  egg = each(hen, Egg(60.0, 20.0, 0.7))
  (top, bottom) = each((0.0, 1.0), (0.0, 0.3), (0.4, 0.6), (0.8, 1.0))
  (whole, count) = (egg.tip_to_tip(), each(1, 2, 5))
  fields = Division { top: whole * top, bottom: whole * bottom, cut: each(Cut.all), count }.fields()
  row_count = each(1, 3)
  for field in fields[..fields.size / count].flat_map(field => field.rows(row_count)) {
    room = Room.of_field(egg, field)
    expect field.contains(room.center)
    if is_symmetric(field) {
      expect room.center.around.is_near(field.middle().around, 1e-9)
    }

    if field.corners.size == 3 or field.top() == 0.0 or field.bottom().is_near(whole, 1e-10) {
      expect distance(egg.point_at(room.center), room.border)
        > 0.97 * most_room_seen(egg, field, room.border)
    }
  }
}

test "a garland that goes most of the way around a belt keeps its size" {
  belt = Division { top: 30.0, bottom: 55.0, cut: :spaces, count: 1 }.fields()[0]
  garland = motif_of(:line([vec2(-60.0, 0.0), vec2(0.0, 3.0), vec2(60.0, 0.0)], 1.0), 80)
  expect Room.of_field(hen, belt).fit(hen, garland, 0.0, spacing) == 100
}

test "a shape can't jump the line at the back of a slim egg" {
  // The line is 31.4 from the front.
  slim = Egg(60.0, 20.0, 0.5)
  belt = Division { top: 10.0, bottom: slim.tip_to_tip() - 10.0, cut: :panels, count: 1 }
  stray = motif_of(:dot(vec2(32.9, 0.0), 0.5), 100)
  expect Room.of_field(slim, belt.fields()[0]).fit(slim, stray, 0.0, spacing) is none
}

type Width = Int where 20 <= it <= 60
type Few = Int where 1 <= it <= 3

test "a motif that lies along the equator is as large as its share of the girth allows" (
  width: Width,
  count: Few,
  x: i8,
) {
  egg = Egg(60.0, F64(width), 0.5)
  belt = Division { top: 10.0, bottom: egg.tip_to_tip() - 10.0, cut: :panels, count }.fields()[0]
  scale = Room.of_field(egg, belt).fit(egg, motif_of(:dot(vec2(F64(x), 0.0), 0.5), 1), 0.0, spacing)

  // Half of the line and the gap take 1 mm.
  most = min(100.0 * (pi * F64(width) / F64(2 * count) - 1.0) / (F64(x).abs() + 0.25), 100.0)
  expect scale is some(percent) and most - 1.1 < F64(percent) < most + 0.1
}

// If a shape had jumped a line, it would be outside its panel at some smaller size.
test "a shape ends up on the same side of every line as its motif's center" {
  egg = Egg(60.0, each(20.0, 45.0), each(0.5, 0.7))
  count = each(1, 2, 3)
  panel = Division { top: 0.0, bottom: egg.tip_to_tip() * each(0.2, 1.0), cut: :panels, count }
  room = Room.of_field(egg, panel.fields()[0])
  for reach in [15.0, 30.0, 60.0] {
    for degrees in 7..360 by 25 {
      middle = turned(vec2(0.0, reach), F64(degrees))
      scale = room.fit(egg, motif_of(:dot(middle, 0.5), 1), 0.0, spacing) else panic("1% fits")
      way = List.filled_by(scale, less => middle.scale(F64(less + 1) / 100.0))
      for point in egg.wrap(room.center, way) {
        expect point.x * middle.x > 0.0 and egg.spot_at(point).around.abs() < pi / F64(count)
      }
    }
  }
}

test "a motif is fitted with its fine shapes at stylus width" {
  // There's 3.025 of room above the middle. The dot's center is at 5, and its edge is 1 beyond.
  high = motif_of(:dot(vec2(0.0, 5.0), 2.0), 1)
  expect belt_room().fit(ball, high, 0.0, spacing) == 50
  expect belt_room().fit(ball, Motif { ..high, stylus: 1.0 }, 0.0, spacing) == 50
  expect belt_room().fit(ball, Motif { ..high, stylus: 2.0 }, 0.0, spacing) == 40
  expect belt_room().fit(ball, Motif { ..high, stylus: 2.0, least: 41 }, 0.0, spacing) is none
  expect belt_room().fit(ball, Motif { ..dot(10.0), stylus: 6.1 }, 0.0, spacing) is none
}

test "a copy has the size that trying all its outlines at every percent gives" (
  cut: Cut,
  count: Count,
  ends: (Tenth, Tenth),
  points: [(Reach, Reach); 2],
  turn: u8,
  has_stylus: Bool,
) {
  tenth = hen.tip_to_tip() / 10.0
  (top, bottom) = (tenth * F64(min(ends.0, ends.1)), tenth * F64(max(ends.0, ends.1) + 1))
  room = Room.of_field(hen, Division { top, bottom, cut, count }.fields()[0])
  dots = points.map(((x, y)) => Layer("", 1, :dot(vec2(F64(4 * x), F64(y)), 1.0), Symmetry {}))
  pair = Motif("", 1, dots, if has_stylus { 1.0 } else { 0.0 })

  var largest: Scale? = none
  for scale in 1..=100 {
    if room.holds_copy(hen, MotifCopy(pair, scale), F64(turn), spacing) { largest = scale }
  }

  expect room.fit(hen, pair, F64(turn), spacing) == largest
}
