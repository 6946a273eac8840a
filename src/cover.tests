// Motifs are written out and read as a design, and judged by plane geometry with true circles.
import random { Rng }
import vectors { vec2 }
import ./design
import ./egg { Flat }
import ./figures { turned }

// A shape has to be accepted if a circle this wide fits in what's left of it.
const limit = 0.05

// The position of the shape that's refused, if one is.
fn refused(shapes: [Text]) -> Int? {
  opening = "egg 58 by 44\nshell red #c00\nlines red width 1\nband to 100%\nmotif stack\n"
  _ = design.read(opening + shapes.join("\n")) catch e {
    expect e.message.starts_with("none of this shape would show")
    return e.line.map(number => number - 6)
  }

  none
}

fn shape(name: Str, points: [Flat], width: F64? = none) -> Text {
  text = "{name} red {points.map(point => "{point.x},{point.y}").join(" ")}"
  if width is some(mm) { "{text} width {mm}" } else { text }
}

// Small sizes are as likely as large ones.
fn any_size(edit rng: Rng, most: F64) -> F64 { 0.1 * (most / 0.1).pow(rng.float()) }

// Half of the angles and points are round numbers, so that edges are often level or in line.
fn any_angle(edit rng: Rng) -> F64 {
  if rng.chance(0.5) { 45.0 * F64(rng.between(-8, 8)) } else { 720.0 * rng.float() - 360.0 }
}

fn any_point(edit rng: Rng, most: F64) -> Flat {
  point = vec2(rng.float() - 0.5, rng.float() - 0.5).scale(2.0 * most)
  if rng.chance(0.5) { point.map(each => each.round()) } else { point }
}

fn step(degrees: F64, length: F64) -> Flat { turned(vec2(0.0, length), degrees) }

test "a round edge hides a dot of its own width, and not one that's past it by the limit" (
  seed: u32,
) {
  var rng = random.new(seed)
  (width, turn, heading) = (any_size(edit rng, 399.0), any_angle(edit rng), any_angle(edit rng))
  center = any_point(edit rng, 20.0)
  end = turned(center, turn)
  far = end + step(heading, any_size(edit rng, 300.0))
  covers = [
    shape("dot", [end], width),
    shape("line", [end, far], width),
    shape("line", [far, end], width),
    shape("line", [far, end, end + step(heading + 60.0, 5.0)], width),
  ]

  same = "{shape("dot", [center], width)} turn {turn}"
  wider = "{shape("dot", [center], width + 2.0 * limit)} turn {turn}"
  for cover in covers {
    expect refused([same, cover]) == 0
    expect refused(["{same} times 3", "{cover} mirrored times 6"]) == 0
    expect refused([wider, cover]) is none
    expect refused([shape("dot", [end - step(heading, limit)], width), cover]) is none
  }

  curl = shape("curl", [end, far], width)
  expect refused([same, curl]) == 0 and refused([wider, curl]) is none
}

test "shapes hide another between them, though their edges only just meet" (seed: u32) {
  var rng = random.new(seed)
  (width, heading) = (any_size(edit rng, 100.0), any_angle(edit rng))
  from = any_point(edit rng, 20.0)
  to = from + step(heading, 1.0 + any_size(edit rng, 100.0))
  joint = from.mix(to, 0.1 + 0.8 * rng.float())
  apex = joint + (to - from).perpendicular()
  stacks: List<List<Text>> = [
    [
      shape("line", [from, to], width),
      shape("line", [joint, from], width),
      shape("line", [joint, to], width),
    ],
    [
      shape("polygon", [from, to, apex]),
      shape("polygon", [from, joint, apex]),
      shape("polygon", [to, joint, apex]),
    ],
    [shape("petal", [from, to], width), shape("petal", [to, from], width)],
    [shape("curl", [from, to], width), shape("curl", [from, to], width)],
  ]

  for stack in stacks {
    expect refused(stack) == 0
    expect refused(stack[..stack.size - 1]) is none

    // A whole turn moves the shape only by rounding.
    expect refused(["{stack[0]} turn 360", stack[1..].join("\n")]) == 0
  }
}

test "a shape shows through a hole as wide as the limit, wherever that is" (seed: u32) {
  var rng = random.new(seed)
  (width, heading, hole) =
    (any_size(edit rng, 300.0), any_angle(edit rng), any_point(edit rng, 20.0))
  (sides, is_round) = (rng.between(3, 5), rng.chance(0.5))
  for clearance in [0.0, limit / 2.0] {
    var stack: List<Text> = [shape("dot", [hole], max(width / 2.0, 0.1))]
    for side in 0..sides {
      degrees = heading + 360.0 * F64(side) / F64(sides)
      (middle, along) = (hole + step(degrees, width / 2.0 + clearance), step(degrees + 90.0, width))
      stack.push(
        if is_round {
          shape("dot", [middle], width)
        } else {
          shape("line", [middle - along, middle + along], width)
        }
      )
    }

    expect refused(stack) == if clearance == 0.0 { 0 } else { none }
  }
}

test "a flat shape is refused at any turn, and covers nothing" (seed: u32) {
  var rng = random.new(seed)
  (point, along) = (any_point(edit rng, 5.0), step(any_angle(edit rng), any_size(edit rng, 100.0)))
  turn = "turn {any_angle(edit rng)}"
  flats = ["line", "petal", "curl"].map(name => shape(name, [point, point], 2.0))
  for flat in flats + [shape("polygon", [point, point + along, point - along])] {
    expect refused(["{shape("dot", [point], 0.1)} {turn}", "{flat} {turn}"]) == 1
  }
}

// A line, or a dot if its ends are the same.
data Stroke { from: Flat, to: Flat, width: F64 }

fn Stroke.random(edit rng: Rng, least_width: F64) -> Stroke {
  from = any_point(edit rng, 1.5)
  to = if rng.chance(0.5) { from } else { any_point(edit rng, 1.5) }
  Stroke { from, to, width: least_width + 1.5 * rng.float() }
}

fn Stroke.written(self) -> Text {
  if @from == @to { shape("dot", [@from], @width) } else { shape("line", [@from, @to], @width) }
}

// How far the point is outside the stroke, which is negative inside it.
fn Stroke.distance(self, point: Flat) -> F64 {
  along = @to - @from
  part = if @from == @to { 0.0 } else { (point - @from).dot(along) / along.length_squared() }
  (point - @from.mix(@to, part.clamp(0.0, 1.0))).length() - @width / 2.0
}

test "the bottom of a heap of dots and lines is judged as measuring it would" (seed: u32) {
  var rng = random.new(seed)
  bottom = Stroke.random(edit rng, 0.1)
  covers = List.filled_by(rng.between(2, 10), _ => Stroke.random(edit rng, 1.0))

  // Every point is within 0.04 of this grid, so `room` is at most that much too low.
  var room = -1.0
  for row in -50..=50 {
    for column in -50..=50 {
      point = vec2(F64(column), F64(row)).scale(0.05)
      var here = -bottom.distance(point)
      for cover in covers { here = min(here, cover.distance(point)) }
      room = max(room, here)
    }
  }

  is_refused = refused([bottom.written(), covers.map(cover => cover.written()).join("\n")]) == 0
  if room >= limit / 2.0 { expect not is_refused }
  if room < -0.04 { expect is_refused }
}

test "a crack where a fat curl's outline crosses itself doesn't make a shape show" {
  expect refused(["petal red -1,2 1,0 width 2 times 3", "curl red -1,2 0,0 width 2"]) == 0
}
