import ./fields { Cut, Division }
import ./figures { Figure, Symmetry }

const hen = Egg(58.0, 44.0, 0.56)

fn total_area(outlines: [List<Flat>]) -> F64 {
  var total = 0.0
  for outline in outlines {
    var area = 0.0
    for at, from in outline { area += from.cross(outline[(at + 1) % outline.size]) / 2.0 }
    total += area.abs()
  }

  total
}

fn dot_at(down: F64, around: F64) -> Region {
  region.of_drawing(
    hen,
    Spot { down, around },
    Figure.dot(vec2(0.0, 0.0), 4.0).repeated(Symmetry {})[0],
  )
}

test "the fields fill each view exactly" {
  (view, cut, count) = (each(View.all), each(Cut.all), each(1, 5))
  fields = Division { top: 0.0, bottom: hen.tip_to_tip(), cut, count }.fields()
  seen = fields.flat_map(field => view.project(hen, region.of_corners(hen, field.corners)))
  expect (total_area(seen) / total_area([view.silhouette(hen)])).is_near(1.0, 0.002)
}

test "a dot is seen whole from its own side, and not at all from the other" {
  (near, far, dot) = each(
    (View.front, View.back, dot_at(hen.down_to_widest(), 0.0)),
    (View.back, View.front, dot_at(hen.down_to_widest(), -pi)),
    (View.right, View.left, dot_at(hen.down_to_widest(), pi / 2.0)),
    (View.left, View.right, dot_at(hen.down_to_widest(), 1.5 * pi)),
    (View.top, View.bottom, dot_at(0.0, 0.0)),
    (View.bottom, View.top, dot_at(hen.tip_to_tip(), 0.0)),
  )
  expect total_area(near.project(hen, dot)).is_near(4.0 * pi, 0.25)
  expect far.project(hen, dot).is_empty()
}

test "no view is a mirror image" {
  (upper, lower) = (dot_at(20.0, 0.7), dot_at(60.0, 0.7))
  for quarter, side in [View.front, View.right, View.back, View.left] {
    dot = dot_at(20.0, 0.7 + F64(quarter) * pi / 2.0)
    expect side.project(hen, dot)[0].all(point => point.x > 0.0 and point.y < 0.0)
  }

  expect View.top.project(hen, upper)[0].all(point => point.x > 0.0 and point.y > 0.0)
  expect View.bottom.project(hen, lower)[0].all(point => point.x > 0.0 and point.y < 0.0)
}

test "a line that winds around the egg is seen on every turn" {
  coil = region.ribbon(
    hen,
    Spot { down: 20.0, around: 0.0 },
    Spot { down: 60.0, around: -4.0 * tau },
    1.0,
  )
  expect View.back.project(hen, coil).size == 4
}

test "a fine line stays straight as it reaches the tip" {
  line = region.ribbon(hen, Spot { down: 0.0, around: 0.0 }, Spot { down: 20.0, around: 0.0 }, 0.1)
  expect View.top.project(hen, line)[0].all(point => point.x.abs() < 0.051)
}
