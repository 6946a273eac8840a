// The egg's surface, which is Hügelschäffer's oval turned about its long axis. Lengths are in
// millimeters. In space, z runs up the axis, y toward the front and x to the right of the front.
import math { pi }
import vectors { Vec2, Vec3, vec3 }

pub type Flat = Vec2<F64>
pub type Point = Vec3<F64>

// A place on the shell: how far it is from the top tip by tape measure, and how many radians it is
// to the right of the front.
pub data Spot { down: F64, around: F64 }

pub fn Spot.mix(self, other: Spot, part: F64) -> Spot {
  Spot {
    down: @down + (other.down - @down) * part,
    around: @around + (other.around - @around) * part,
  }
}

// The profile is traced by a phase, which runs from 0 at the top tip to pi at the bottom one.
const phase_steps = 2048

pub type Egg {
  pub readonly length: F64,
  pub readonly width: F64,
  sag: F64,         // how far the widest part is below the middle
  tape: List<F64>,  // `down` at each step of the phase
}

// `widest` is the part of the length that's above the widest place.
pub fn Egg.new(length: F64, width: F64, widest: F64) -> Egg {
  var egg = Egg { length, width, sag: (widest - 0.5) * length, tape: [] }
  var down = 0.0, previous = egg.profile(0.0)
  for step in 0..=phase_steps {
    next = egg.profile(pi * F64(step) / F64(phase_steps))
    down += (next - previous).length()
    egg.tape.push(down)
    previous = next
  }

  egg
}

pub fn Egg.tip_to_tip(self) -> F64 { @tape[phase_steps] }

// This is exact, since a band that ends at 0% or 100% is given just that distance. One that ends
// anywhere else has a ring there, however near the tip that is.
pub fn Egg.is_tip(self, down: F64) -> Bool { down == 0.0 or down == @tip_to_tip() }

// This allows for rounding, which can leave the edge of a field's last row just short of the tip.
pub fn Egg.is_nearly_tip(self, down: F64) -> Bool {
  rounding = 1e-9
  down < rounding or down > @tip_to_tip() - rounding
}

pub fn Egg.down_to_widest(self) -> F64 { @spot_at(vec3(0.0, @width / 2.0, -@sag)).down }

pub fn Egg.point_at(self, spot: Spot) -> Point {
  front = @profile(@phase_at(spot.down))
  vec3(front.y * spot.around.sin(), front.y * spot.around.cos(), front.z)
}

pub fn Egg.spot_at(self, point: Point) -> Spot {
  sine = point.xy().length() * @taper(point.z).sqrt() / (@width / 2.0)
  steps = sine.atan2(point.z / (@length / 2.0)) / pi * F64(phase_steps)
  step = steps.floor().to_int_clamped(0, phase_steps - 1)
  down = @tape[step] + (@tape[step + 1] - @tape[step]) * (steps - F64(step))
  Spot { down, around: point.x.atan2(point.y) }
}

// The distance over the shell, taken as an arc of a circle. That's exact on a ball, and very close
// on any egg for points that are near each other.
pub fn Egg.distance_over(self, from: Point, to: Point) -> F64 {
  chord = to - from
  sine = min((@normal_at(to) - @normal_at(from)).dot(chord.normalize_or_zero()) / 2.0, 1.0)
  if sine > 0.0 { chord.length() * sine.asin() / sine } else { chord.length() }
}

// Lays a flat drawing on the shell, with its origin at `center` and its y axis toward the top tip.
// Each point keeps its direction from the origin, and its distance as measured over the shell.
pub fn Egg.wrap(self, center: Spot, drawing: [Flat]) -> List<Point> {
  origin = @point_at(center)
  right = vec3(center.around.cos(), -center.around.sin(), 0.0)
  up = right.cross(@gradient(origin)).normalize_or_zero()
  drawing.map(flat => @walk(origin, right.scale(flat.x) + up.scale(flat.y)))
}

// Goes straight ahead over the shell, by short strides that each drop back onto it.
fn Egg.walk(self, from: Point, offset: Point) -> Point {
  var point = from, heading = offset.normalize_or_zero(), left = offset.length()
  while left > 0.0 {
    stride = min(left, @longest_stride(point))
    point = @settle(@settle(point + heading.scale(stride)))
    normal = @normal_at(point)
    heading = (heading - normal.scale(heading.dot(normal))).normalize_or_zero()
    left -= stride
  }

  point
}

// A stride loses more of its length where the shell curves more tightly, as at a pointed tip.
fn Egg.longest_stride(self, point: Point) -> F64 {
  curve_radius = @gradient(point).length() / (2.0 * @taper(point.z))
  min(curve_radius, @width / 2.0) / 20.0
}

fn Egg.normal_at(self, point: Point) -> Point { @gradient(point).normalize_or_zero() }

// One step of Newton's method, toward the place where `excess` is zero.
fn Egg.settle(self, point: Point) -> Point {
  slope = @gradient(point)
  point - slope.scale(@excess(point) / slope.length_squared())
}

// The oval's equation: this is zero on the shell, and positive outside it.
fn Egg.excess(self, point: Point) -> F64 {
  point.xy().length_squared() * @taper(point.z)
    + (point.z * @width / @length).powi(2)
    - @width.powi(2) / 4.0
}

fn Egg.gradient(self, point: Point) -> Point {
  upward = 8.0 * @sag * point.xy().length_squared() + 2.0 * point.z * @width.powi(2)
  Vec3.of(point.xy().scale(2.0 * @taper(point.z)), upward / @length.powi(2))
}

// An ellipse's squared radius at this height, divided by the egg's.
fn Egg.taper(self, z: F64) -> F64 {
  1.0 + (8.0 * @sag * z + 4.0 * @sag.powi(2)) / @length.powi(2)
}

fn Egg.profile(self, phase: F64) -> Point {
  z = @length / 2.0 * phase.cos()
  vec3(0.0, @width / 2.0 * phase.sin() / @taper(z).sqrt(), z)
}

fn Egg.phase_at(self, down: F64) -> F64 {
  step = @tape[1..phase_steps].partition_point(mark => mark <= down)
  part = (down - @tape[step]) / (@tape[step + 1] - @tape[step])
  pi * (F64(step) + part) / F64(phase_steps)
}
