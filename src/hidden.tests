import random { Rng }
import vectors { vec2 }
import ./egg { Flat }
import ./figures { Figure, Symmetry, turned }
import ./motif { Scale }

const origin: Flat = vec2(0.0, 0.0)

fn stack(figures: [Figure]) -> Motif {
  layers = figures.map(figure => Layer("", 0, figure, Symmetry {}))
  Motif("stack", 50, layers)
}

test "a layer is hidden only if none of it shows" {
  expect find_hidden_layer(stack([:dot(origin, 5.0), :dot(origin, 4.9)])) is none
  expect find_hidden_layer(stack([:dot(origin, 4.9), :dot(origin, 5.0)])) == 0
  expect find_hidden_layer(stack([:dot(origin, 5.0), :dot(origin, 5.0)])) == 0

  flat = Figure.polygon([origin, vec2(1.0, 1.0), vec2(2.0, 2.0)])
  expect find_hidden_layer(stack([:dot(origin, 5.0), flat])) == 1
}

test "a layer shows even if its own edge is covered" {
  corners: List<Flat> = [origin, vec2(5.0, 0.0), vec2(0.0, 5.0)]
  expect find_hidden_layer(stack([:polygon(corners), :line(corners + [origin], 0.5)])) is none
}

test "lines at stylus width can cover a petal or a polygon between them" {
  (bottom, top, aside) = (vec2(0.0, -3.0), vec2(0.0, 3.0), vec2(0.4, 0.0))
  between = each(Figure.petal(bottom, top, 1.0), Figure.polygon([bottom, top, aside]))
  rails: List<Figure> = [
    :line([bottom - aside, top - aside], 0.4),
    :line([bottom + aside, top + aside], 0.4),
  ]
  under = Motif { ..stack([between] + rails), stylus: 0.4 }
  expect covered_layers(MotifCopy(under, 100)) == [] and covered_layers(MotifCopy(under, 57)) == []
  expect covered_layers(MotifCopy(under, 54)) == [0]
  expect covered_layers(MotifCopy(under, 50)) == [0] and covered_layers(MotifCopy(under, 20)) == [0]

  // However small it gets, it isn't lost if it's on top. The first rail is, at 0.008 mm from the
  // next.
  expect covered_layers(MotifCopy(Motif { ..stack(rails + [between]), stylus: 0.4 }, 1)) == [0]
}

// Lets a test describe a shrunk copy in its own millimeters, at any place and turn. `pen` is a
// drawn width that has to be kept at the stylus's.
data Shrunk { scale: Scale, stylus: F64, pen: F64, center: Flat, turn: F64 }

fn Shrunk.random(edit rng: Rng) -> Shrunk {
  scale = if rng.chance(0.3) { 99 } else { rng.between(1, 99) }
  stylus = 0.1 + 1.9 * rng.float()
  Shrunk {
    scale,
    stylus,
    pen: stylus * (100.0 / F64(scale)).pow(0.9 * rng.float()),
    center: vec2(rng.float(), rng.float()),
    turn: if rng.chance(0.5) { 90.0 * F64(rng.below(4)) } else { 360.0 * rng.float() },
  }
}

fn Shrunk.length(self, millimeters: F64) -> F64 { millimeters * 100.0 / F64(@scale) }

fn Shrunk.point(self, x: F64, y: F64) -> Flat {
  @center + turned(vec2(@length(x), @length(y)), @turn)
}

fn Shrunk.level(self, y: F64) -> List<Flat> { [@point(-1.0, y), @point(1.0, y)] }

fn Shrunk.left_out(self, figures: [Figure]) -> List<Size> {
  covered_layers(MotifCopy(Motif { ..stack(figures), stylus: @stylus }, @scale)).sorted()
}

test "a rim within 0.02 mm of a shape at stylus width is left out, and one of 0.05 stays" (
  seed: u32,
) {
  var rng = random.new(seed)
  shrunk = Shrunk.random(edit rng)
  (from, to) = (shrunk.point(0.0, 0.0), shrunk.point(0.0, 0.2 + 2.0 * rng.float()))
  for rim in [0.02 * rng.float(), 0.02, 0.05] {
    wider = shrunk.length(shrunk.stylus + 2.0 * rim)
    expected: List<Size> = if rim < 0.05 { [0] } else { [] }
    expect shrunk.left_out([:dot(from, wider), :dot(from, shrunk.pen)]) == expected
    expect shrunk.left_out([:line([from, to], wider), :line([from, to], shrunk.pen)]) == expected
    expect shrunk.left_out([:curl(from, to, wider), :curl(from, to, shrunk.pen)]) == expected

    // Both of these are at stylus width, and leave a crescent.
    expect shrunk.left_out([:dot(shrunk.point(0.0, rim), shrunk.pen), :dot(from, shrunk.pen)])
      == expected
  }
}

test "a slit or a hole among shapes at stylus width goes by the same limits" (seed: u32) {
  var rng = random.new(seed)
  shrunk = Shrunk.random(edit rng)
  width = shrunk.length(shrunk.stylus * (0.5 + 0.5 * rng.float()))
  under = Figure.petal(shrunk.point(-0.05, 0.0), shrunk.point(0.05, 0.0), width)
  for gap in [0.04, 0.05] {
    away = (shrunk.stylus + gap) / 2.0
    rails: List<Figure> = [away, -away].map(y => Figure.line(shrunk.level(y), shrunk.pen))
    posts: List<Figure> = [away, -away].map(x => Figure.dot(shrunk.point(x, 0.0), shrunk.pen))
    expect shrunk.left_out([under] + rails).has(0) == (gap < 0.05)
    expect shrunk.left_out([under] + rails + posts).has(0) == (gap < 0.05)
  }
}

test "a shape that's left out covers nothing, so thin rims can't add up to a lost one" (seed: u32) {
  var rng = random.new(seed)
  shrunk = Shrunk.random(edit rng)
  step = 0.01 + 0.01 * rng.float()
  dots = List.filled_by(8, at => Figure.dot(shrunk.point(step * F64(at), 0.0), shrunk.pen))
  left_out = shrunk.left_out(dots)

  var above = 7
  for at in reverse 0..7 {
    rim = step * F64(above - at)
    if left_out.has(at) {
      expect rim < 0.05
    } else {
      expect rim > 0.02
      above = at
    }
  }
}

test "a shape that's merely small isn't left out for one at stylus width elsewhere" (seed: u32) {
  var rng = random.new(seed)
  shrunk = Shrunk.random(edit rng)
  speck = Figure.petal(shrunk.center, shrunk.center + vec2(0.0, 0.2), 0.1)
  expect shrunk.left_out([speck, :dot(shrunk.point(3.0, 0.0), shrunk.pen)]) == []
}
