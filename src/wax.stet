// Decides when each area is waxed. At stage n the egg has the color `order[n]`. The decorator does
// that stage's steps, and then dips the egg in `order[n + 1]`.
import ./dyes { ColorId }

// One of the plan's numbered steps, which waxes the areas of `color`. The last one only melts the
// wax off, and has the final dye's color.
pub data Step { stage: Size, color: ColorId }

pub fn steps_for(order: [ColorId]) -> List<Step> {
  List.filled_by(order.size, stage => Step { stage, color: order[stage] })
}

// The bath that ends the step at this position, if one does.
pub fn bath_after(order: [ColorId], steps: [Step], now: Size) -> ColorId? {
  next = try steps.get(now + 1)
  if next.stage == steps[now].stage { none } else { order[next.stage] }
}

pub type Coat = bare | wax_now | waxed_earlier

// What's on an area that should end up `color`, during the step at position `now`.
pub fn coat(steps: [Step], color: ColorId, now: Int) -> Coat {
  if steps.last()?.color == color { return :bare }
  first = steps.find_where(step => step.color == color) else return :bare
  if now < first { :bare } else if now == first { :wax_now } else { :waxed_earlier }
}

spec fn is_waxed_before(steps: [Step], color: ColorId, now: Int) -> Bool {
  any earlier in 0..now { coat(steps, color, earlier) == :wax_now }
}

// Acts out the first `done` steps: a bath colors an area unless wax has been put on it.
spec fn color_after(order: [ColorId], steps: [Step], color: ColorId, done: Size) -> ColorId? {
  if done == 0 { return order.first() }
  before = color_after(order, steps, color, done - 1)
  if is_waxed_before(steps, color, done) { return before }
  bath_after(order, steps, done - 1) else before
}

pub proof fn is_waxed_once_in_its_own_color(steps: List<Step>, color: ColorId) {
  require steps.any(step => step.color == color), steps.last()?.color != color
  claim any now in 0..steps.size - 1 {
    steps[now].color == color
      and every other in 0..steps.size { (coat(steps, color, other) == :wax_now) == (other == now) }
  }
}

pub proof fn final_dye_is_never_waxed(steps: List<Step>, color: ColorId) {
  require steps.last()?.color == color
  claim every now in 0..steps.size { coat(steps, color, now) == :bare }
}

pub proof fn wax_stays_on(steps: List<Step>, color: ColorId, now: Size) {
  claim (coat(steps, color, now) == :waxed_earlier) == is_waxed_before(steps, color, now)
}

pub proof fn ends_in_its_own_color(order: List<ColorId>, color: ColorId) {
  require order.has(color)
  claim color_after(order, steps_for(order), color, order.size) == color
}

test "a color that comes twice is waxed the first time" {
  steps = steps_for([0, 3, 2, 3, 4])
  expect [0, 1, 2, 3].map(now => coat(steps, 3, now))
    == [:bare, :wax_now, :waxed_earlier, :waxed_earlier]
  expect [0, 1, 2, 3].all(now => coat(steps, 4, now) == :bare)
}
