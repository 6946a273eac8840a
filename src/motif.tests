import ./model

const origin: Flat = vec2(0.0, 0.0)

fn paints(figure: Figure, x: F64, y: F64, symmetry: Symmetry = Symmetry {}) -> Bool {
  figure.repeated(symmetry).any(outline => model.winding(outline, vec2(x, y)) != 0)
}

fn stack(figures: [Figure]) -> Motif {
  layers = figures.map(figure => Layer("", 0, figure, Symmetry {}))
  Motif("stack", 50, layers)
}

test "dots, petals and lines are as wide as they say" {
  (bottom, top) = (vec2(0.0, -4.0), vec2(0.0, 4.0))
  figures: List<Figure> = [:dot(origin, 2.0), :petal(bottom, top, 2.0), :line([bottom, top], 2.0)]
  for figure in figures {
    expect paints(figure, 0.98, 0.0) and paints(figure, -0.98, 0.0)
    expect not paints(figure, 1.02, 0.0) and not paints(figure, -1.02, 0.0)
  }
}

test "a curl winds inward and clockwise" {
  curl = Figure.curl(vec2(0.0, 4.0), origin, 0.4)
  expect paints(curl, 0.0, 4.0) and paints(curl, 3.5, 0.0) and not paints(curl, -3.5, 0.0)
}

test "a figure is mirrored, then turned clockwise, then repeated" {
  dot = Figure.dot(vec2(1.0, 5.0), 1.0)
  sideways = Symmetry { is_mirrored: true, turn: 90.0 }
  expect paints(dot, 5.0, 1.0, sideways) and paints(dot, 5.0, -1.0, sideways)
  expect not paints(dot, -5.0, 1.0, sideways)
  expect paints(dot, -5.0, 1.0, Symmetry { ..sideways, times: 2 })
}

test "a layer is hidden only if none of it shows" {
  expect stack([:dot(origin, 5.0), :dot(origin, 4.9)]).find_hidden_layer() is none
  expect stack([:dot(origin, 4.9), :dot(origin, 5.0)]).find_hidden_layer() == 0
  expect stack([:dot(origin, 5.0), :dot(origin, 5.0)]).find_hidden_layer() == 0

  flat = Figure.polygon([origin, vec2(1.0, 1.0), vec2(2.0, 2.0)])
  expect stack([:dot(origin, 5.0), flat]).find_hidden_layer() == 1
}

test "a layer shows even if its own edge is covered" {
  corners: List<Flat> = [origin, vec2(5.0, 0.0), vec2(0.0, 5.0)]
  expect stack([:polygon(corners), :line(corners + [origin], 0.5)]).find_hidden_layer() is none
}

test "a width that shrinks to exactly the stylus's isn't too fine, however it's rounded" {
  for hundredths in 10..=40_000 {
    dot = Figure.dot(origin, F64(hundredths) / 100.0)
    for scale in 1..=100 {
      exact = F64(hundredths * scale) / 10_000.0
      expect not dot.is_too_fine(scale, exact) and dot.is_too_fine(scale, exact + 1e-11)
    }
  }
}

test "lines at stylus width can cover a petal or a polygon between them" {
  (bottom, top, aside) = (vec2(0.0, -3.0), vec2(0.0, 3.0), vec2(0.4, 0.0))
  between = each(Figure.petal(bottom, top, 1.0), Figure.polygon([bottom, top, aside]))
  rails: List<Figure> = [
    :line([bottom - aside, top - aside], 0.4),
    :line([bottom + aside, top + aside], 0.4),
  ]
  under = Motif { ..stack([between] + rails), stylus: 0.4 }
  expect under.covered_layers(100) == [] and under.covered_layers(54) == []
  expect under.covered_layers(50) == [0] and under.covered_layers(20) == [0]

  // However small it gets, it isn't lost if it's on top.
  expect Motif { ..stack(rails + [between]), stylus: 0.4 }.covered_layers(1) == []
}
