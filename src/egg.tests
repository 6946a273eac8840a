import vectors { vec2 }

type Percent = Int where 0 <= it <= 100
type Width = Int where 20 <= it <= 60
type Widest = Int where 30 <= it <= 70

test "an egg has the length, the width and the widest place that were given" (
  width: Width,
  widest: Widest,
  down: Percent,
) {
  egg = Egg(60.0, F64(width), F64(widest) / 100.0)
  expect egg.point_at(Spot { down: 0.0, around: 0.0 }).z.is_near(30.0, 1e-6)
  expect egg.point_at(Spot { down: egg.tip_to_tip(), around: 0.0 }).z.is_near(-30.0, 1e-6)

  belly = egg.point_at(Spot { down: egg.down_to_widest(), around: 0.0 })
  expect belly.y.is_near(F64(width) / 2.0, 1e-6)
  expect belly.z.is_near(30.0 - 0.6 * F64(widest), 1e-6)

  elsewhere = egg.point_at(Spot { down: egg.tip_to_tip() * F64(down) / 100.0, around: 0.0 })
  expect elsewhere.y <= belly.y + 1e-9
}

test "on a ball, a wrapped drawing follows great circles" {
  ball = Egg(40.0, 40.0, 0.5)
  quarter = 10.0 * pi
  expect ball.tip_to_tip().is_near(2.0 * quarter, 1e-4)

  ends = ball.wrap(Spot { down: quarter, around: 0.0 }, [vec2(quarter, 0.0), vec2(0.0, quarter)])
  expect (ends[0] - vec3(20.0, 0.0, 0.0)).length() < 0.05
  expect (ends[1] - vec3(0.0, 0.0, 20.0)).length() < 0.05
}

test "a wrapped point is on the shell, and no farther away than it was drawn" (
  width: Width,
  widest: Widest,
  down: Percent,
  x: i8,
  y: i8,
) {
  egg = Egg(60.0, F64(width), F64(widest) / 100.0)
  center = Spot { down: egg.tip_to_tip() * F64(down) / 100.0, around: 1.0 }
  drawn = vec2(F64(x), F64(y)).scale(0.2)
  point = egg.wrap(center, [drawn])[0]
  expect (egg.point_at(egg.spot_at(point)) - point).length() < 1e-3
  expect (point - egg.point_at(center)).length() <= drawn.length() + 1e-3
}

// The crowding report gives whole percents, so the wrapping mustn't lose half of one.
test "a length that's wrapped from a tip agrees with the tape measure, however sharp the tip" {
  egg = Egg(60.0, each(20.0, 30.0, 45.0, 60.0), each(0.3, 0.5, 0.7))
  for tip in [0.0, egg.tip_to_tip()] {
    for length in [0.5, 1.0, 2.0, 7.2, 30.0, 60.0] {
      end = egg.wrap(Spot { down: tip, around: 0.0 }, [vec2(0.0, length)])[0]
      expect 0.996 < (egg.spot_at(end).down - tip).abs() / length < 1.0001
    }
  }
}
