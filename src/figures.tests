import ./model

const origin: Flat = vec2(0.0, 0.0)

fn paints(figure: Figure, x: F64, y: F64, symmetry: Symmetry = Symmetry {}) -> Bool {
  figure.repeated(symmetry).any(outline => model.winding(outline, vec2(x, y)) != 0)
}

test "dots, petals and lines are as wide as they say" {
  (bottom, top) = (vec2(0.0, -4.0), vec2(0.0, 4.0))
  figures: List<Figure> = [:dot(origin, 2.0), :petal(bottom, top, 2.0), :line([bottom, top], 2.0)]
  for figure in figures {
    expect paints(figure, 0.98, 0.0) and paints(figure, -0.98, 0.0)
    expect not paints(figure, 1.02, 0.0) and not paints(figure, -1.02, 0.0)
  }
}

test "a curl winds inward and clockwise" {
  curl = Figure.curl(vec2(0.0, 4.0), origin, 0.4)
  expect paints(curl, 0.0, 4.0) and paints(curl, 3.5, 0.0) and not paints(curl, -3.5, 0.0)
}

test "a figure is mirrored, then turned clockwise, then repeated" {
  dot = Figure.dot(vec2(1.0, 5.0), 1.0)
  sideways = Symmetry { is_mirrored: true, turn: 90.0 }
  expect paints(dot, 5.0, 1.0, sideways) and paints(dot, 5.0, -1.0, sideways)
  expect not paints(dot, -5.0, 1.0, sideways)
  expect paints(dot, -5.0, 1.0, Symmetry { ..sideways, times: 2 })
}
