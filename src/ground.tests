import math { pi, tau }
import random
import ./design { Design }
import ./fields { Cut }
import ./layout { lay_out }
import ./model
import ./words { Mistake }

// The bands begin on line 4.
fn design_of(bands: Str, line_width: Str = "0.6") -> Design {
  design.read("egg 58 by 44\nshell white #fff\nlines white width {line_width}\n{bands}")
}

test "fields that the lines would cover are refused" {
  bands = each("band to 100% in 300 panels", "band to 0.1%\nband to 100%")
  expect lay_out(design_of(bands)) fails Mistake { line: some(4), .. }
}

test "a band isn't refused while each of its fields has some ground in view" {
  (width, bands) = each(
    ("3", "band to 3.5%\nband to 100%"),  // The cap is 5.6 across, and shows 2.6 of that.
    ("2", "band to 4%\nband to 50% in 56 panels\nband to 100%"),  // The panels widen to 2.4.
    ("100", "band to 100%"),  // There are no lines at all.
  )
  wanted = design_of(bands, width)
  expect lay_out(wanted).areas.count(area => area.kind is :ground) == wanted.bands.size
}

// Whether each kind of field in each band has a spot that's `radius` from all the lines.
fn has_clear_spots(wanted: Design, radius: F64) -> Bool {
  wanted.bands.all(band => {
    (division, kinds) = (band.division, model.fields_per_repeat(band.division.cut))
    var seen = Set<Int>()
    for at in 0..1000 {
      spot = Spot {
        down: division.top + (division.bottom - division.top) * (F64(at) + 0.5) / 1000.0,
        around: tau * (0.381966 * F64(at) % 1.0) / F64(division.count),
      }

      kind = model.cell_at(wanted, spot).place.field % kinds
      if not seen.has(kind) and not model.is_near_line(wanted, spot, radius) { seen.add(kind) }
    }

    seen.size == kinds
  })
}

test "as its lines widen, a band is first refused when a field is nearly or only just hidden" {
  division = each("", "in {each(3, 24)} {each(Cut.all).name}")
  bands = each(
    "band to 6% {division}\nband to 100%",
    "band to 8%\nband to 45% {division}\nband to 100%",
    "band to 50%\nband to 55% {division}\nband to 100%",
    "band to 90%\nband to 100% {division}",
  )
  wanted = design_of(bands)
  var width = 0.01  // The finest line that can be asked for hides some of these.
  while not wanted.bands.any(band => is_smothered(wanted.egg, band.division, width)) {
    width *= 1.1
  }

  half = width / 2.0
  expect has_clear_spots(wanted, 0.75 * half)

  // A field that has less than 0.05 mm left may be refused too.
  expect not has_clear_spots(wanted, max(1.05 * half, half + 0.025))
}

// The widest circle in the band's thinnest field is `thickness` across, up to the lines' centers.
fn expect_ground_limits(egg: Egg, division: Division, thickness: F64) {
  for left in [-0.01, 0.005, 0.0199, 0.05, 0.2] {
    if left >= thickness { continue }
    expect is_smothered(egg, division, thickness - left) == (left < 0.02)
  }
}

test "a belt or a cap is refused if under 0.02 mm is left, and not if 0.05 is" (seed: u32) {
  var rng = random.new(seed)
  length = 30.0 + 370.0 * rng.float().powi(3)
  egg = Egg(length, length / (1.0 + 2.0 * rng.float()), 0.3 + 0.4 * rng.float())
  (whole, height) = (egg.tip_to_tip(), 0.15 + egg.width / 20.0 * rng.float().powi(3))
  top = whole * (0.2 + 0.6 * rng.float())
  for cut in [Cut.spaces, :panels] {
    belt = Division { top, bottom: top + height, cut, count: rng.between(1, 8) }
    expect_ground_limits(egg, belt, height)
  }

  for (from, to) in [(0.0, height), (whole - height, whole)] {
    cap = Division { top: from, bottom: to, cut: :spaces, count: 1 }
    expect_ground_limits(egg, cap, 2.0 * height)
  }
}

test "a panel that runs to a tip has the same limits, however wide the lines are" (seed: u32) {
  var rng = random.new(seed)
  radius = 10.0 + 190.0 * rng.float().powi(3)
  ball = Egg(2.0 * radius, 2.0 * radius, 0.5)
  (whole, count) = (ball.tip_to_tip(), rng.between(3, if rng.chance(0.5) { 12 } else { 360 }))
  lune = Division { top: 0.0, bottom: whole, cut: :panels, count }
  expect_ground_limits(ball, lune, tau * radius / F64(count))

  // This circle touches both sides and the ring, by the law of sines on a sphere.
  (depth, sine) = (0.05 + 1.5 * rng.float(), (pi / F64(count)).sin())
  thickness = 2.0 * radius * (depth.sin() * sine).atan2(1.0 + depth.cos() * sine)
  expect_ground_limits(ball, Division { ..lune, bottom: radius * depth }, thickness)
  expect_ground_limits(ball, Division { ..lune, top: whole - radius * depth }, thickness)
}

// The diameter of the circle in a triangle, whose apex is `along` from one end of its base.
fn incircle(base: F64, height: F64, along: F64) -> F64 {
  2.0 * base * height / (base + height.hypot(along) + height.hypot(base - along))
}

test "every cut has the same limits, in a belt that's low enough to be flat" (seed: u32, cut: Cut) {
  var rng = random.new(seed)
  length = 30.0 + 370.0 * rng.float()
  egg = Egg(length, length / (1.0 + 2.0 * rng.float()), 0.5)
  count = rng.between(1, if rng.chance(0.5) { 4 } else { 360 })
  (span, height) = (pi * egg.width / F64(count), 0.3 + length / 50.0 * rng.float())
  low = incircle(span, height / 2.0, span / 2.0)
  thickness = match cut {
    :spaces => height
    :panels => min(span, height)
    :slants => span * height / span.hypot(height)
    :zigzags => incircle(span, height, span / 2.0)
    :diamonds => low
    :crosses => min(low, incircle(height, span / 2.0, height / 2.0))
    :stars => incircle(span / 2.0, height / 2.0, 0.0)
  }

  top = (egg.tip_to_tip() - height) / 2.0
  expect_ground_limits(egg, Division { top, bottom: top + height, cut, count }, thickness)
}
