import ./figures { Figure, Symmetry }

const ball = Egg(40.0, 40.0, 0.5)

// Archimedes: a patch of a ball has the area of its shadow on the cylinder around it.
fn area_on_ball(region: [Spot]) -> F64 {
  var area = 0.0
  for at, from in region {
    to = region[(at + 1) % region.size]
    area += 20.0 * (to.around - from.around) * (ball.point_at(from).z + ball.point_at(to).z) / 2.0
  }

  area.abs()
}

test "a dot has the same area at a tip, at the front and across the back" {
  center = Spot { down: ball.tip_to_tip() * each(0.0, 0.3, 0.5, 1.0), around: each(0.0, pi) }
  dot = Figure.dot(vec2(0.0, 0.0), 6.0).repeated(Symmetry {})[0]
  expect area_on_ball(of_drawing(ball, center, dot)).is_near(9.0 * pi, 0.3)
}

test "a line keeps its width all the way to the tips" {
  meridian =
    ribbon(ball, Spot { down: 0.0, around: pi }, Spot { down: ball.tip_to_tip(), around: pi }, 1.0)
  expect meridian.all(spot => ball.point_at(spot).x.abs() < 0.501)
  expect meridian.count(spot => ball.point_at(spot).x.abs() < 0.499) == 2
  expect area_on_ball(ring(ball, 10.0 * pi, 1.0)).is_near(40.0 * pi, 0.1)
}

test "clipping keeps just the part between the limits" {
  belt = ring(ball, 10.0 * pi, 1.0)
  expect area_on_ball(clipped(belt, 0.0, pi / 2.0, spot => spot.around)).is_near(10.0 * pi, 0.1)
  expect clipped(belt, 0.0, 5.0, spot => spot.down).is_empty()
}
