// Decides when each area is dabbed and waxed. At stage n the egg has the color `order[n]`. The
// decorator does that stage's steps, and then dips the egg in `order[n + 1]`.
import ./dyes { ColorId, Table }

// One of the plan's numbered steps, which waxes the areas of `color`. If the egg has another color,
// they're dabbed first. The last step only melts the wax off, and has the final dye's color.
pub data Step { stage: Size, color: ColorId }

// The steps go through every stage in turn, and none dabs a dye that's in the order.
pub spec fn follow(order: [ColorId], steps: [Step]) -> Bool {
  steps.size > 0
    and climbs(steps)
    and (every step in steps {
      step.stage < order.size and (step.color == order[step.stage] or not order.has(step.color))
    })
    and steps[steps.size - 1].stage == order.size - 1
    and steps[steps.size - 1].color == order[order.size - 1]
}

// A step that dabs does so at the last stage whose color its dye covers.
pub spec fn is_timely(dyes: Table, order: [ColorId], step: Step) -> Bool {
  step.stage < order.size
    and (step.color == order[step.stage]
      or (dyes.pairs.has((step.color, order[step.stage]))
        and every later in step.stage + 1..order.size {
          not dyes.covers(step.color, order[later])
        }))
}

// The dabs of one stage come in the order of `wanted`.
pub fn steps_for(dyes: Table, order: [ColorId], wanted: [ColorId]) -> List<Step> {
  require order.size > 0
  claim follow(order, result)
  claim every step in result { is_timely(dyes, order, step) }
  claim every step in result { order.has(step.color) or wanted.has(step.color) }
  claim every color in wanted {
    if dyes.yields(order, color) { result.any(step => step.color == color) }
  }

  claim every color in wanted {
    if order.find(color) is some(stage) and order.last() != color {
      result.has(Step { stage, color })
    }
  }

  last = order.size - 1
  dabbed = wanted.filter(color => not order.has(color))
  var steps = List<Step>()
  for stage, egg in order {
    invariant climbs(steps),
      every step in steps {
        step.stage < stage
          and is_timely(dyes, order, step)
          and (step.color == order[step.stage] or not order.has(step.color))
      }

    invariant if stage < order.size {
      next_stage(steps) == stage
    } else {
      next_stage(steps) >= last
    }

    invariant every color in wanted {
      if order.find(color) is some(first) and first < stage and order.last() != color {
        steps.has(Step { stage: first, color })
      }
    }

    invariant every dye in dabbed {
      if base_of(dyes, order, dye) is some(base) and base < stage {
        steps.any(step => step.color == dye)
      }
    }

    dabs = dabbed.filter(dye => base_of(dyes, order, dye) == stage)

    // A bath has to end some step, even if there's nothing else to do.
    has_wax = wanted.has(egg) and order.find(egg) == stage and egg != order[last]
    if has_wax or (dabs.is_empty() and stage < last) { steps.push(Step { stage, color: egg }) }
    steps.append(dabs.map(dye => Step { stage, color: dye }))
  }

  steps + [Step { stage: last, color: order[last] }]
}

fn base_of(dyes: Table, order: [ColorId], dye: ColorId) -> Size? {
  order.find_last_where(under => dyes.covers(dye, under))
}

spec fn next_stage(steps: [Step]) -> Int {
  if steps.size == 0 { 0 } else { steps[steps.size - 1].stage + 1 }
}

spec fn climbs(steps: [Step]) -> Bool {
  (if steps.size > 0 { steps[0].stage == 0 })
    and every at in 1..steps.size { 0 <= steps[at].stage - steps[at - 1].stage <= 1 }
}

pub type Coat = bare | wax_now | waxed_earlier

// What's on an area that should end up `color`, during the step at position `now`.
pub fn coat(steps: [Step], color: ColorId, now: Int) -> Coat {
  if steps.last()?.color == color { return :bare }
  first = steps.find_where(step => step.color == color) else return :bare
  if now < first { :bare } else if now == first { :wax_now } else { :waxed_earlier }
}

spec fn is_waxed_before(steps: [Step], color: ColorId, now: Int) -> Bool {
  any earlier in 0..now { coat(steps, color, earlier) == :wax_now }
}

// Acts out the first `done` steps. A step's dab colors the areas that it lists, and its bath colors
// an area unless wax has been put on it.
pub spec fn color_after(order: [ColorId], steps: [Step], color: ColorId, done: Size) -> ColorId? {
  if done == 0 { return order.first() }
  step = try steps.get(done - 1)
  before = color_after(order, steps, color, done - 1)
  if coat(steps, color, done - 1) == :wax_now and order.get(step.stage) != step.color {
    return step.color
  }

  if is_waxed_before(steps, color, done) { return before }
  next = steps.get(done) else return before
  if next.stage == step.stage { before } else { order.get(next.stage) }
}

pub proof fn is_waxed_once_in_its_own_color(steps: List<Step>, color: ColorId) {
  require steps.any(step => step.color == color), steps.last()?.color != color
  claim any now in 0..steps.size - 1 {
    steps[now].color == color
      and every other in 0..steps.size { (coat(steps, color, other) == :wax_now) == (other == now) }
  }
}

pub proof fn final_dye_is_never_waxed(steps: List<Step>, color: ColorId) {
  require steps.last()?.color == color
  claim every now in 0..steps.size { coat(steps, color, now) == :bare }
}

pub proof fn wax_stays_on(steps: List<Step>, color: ColorId, now: Size) {
  claim (coat(steps, color, now) == :waxed_earlier) == is_waxed_before(steps, color, now)
}

pub proof fn ends_in_its_own_color(order: List<ColorId>, steps: List<Step>, color: ColorId) {
  require follow(order, steps), steps.any(step => step.color == color)
  claim color_after(order, steps, color, steps.size) == color

  is_sealed_or_bare(order, steps, color, steps.size)
}

proof fn is_sealed_or_bare(order: List<ColorId>, steps: List<Step>, color: ColorId, done: Size) {
  require follow(order, steps), done <= steps.size
  claim color_after(order, steps, color, done)
    == if is_waxed_before(steps, color, done) {
      color
    } else {
      order[steps[min(done, steps.size - 1)].stage]
    }

  if done > 0 { is_sealed_or_bare(order, steps, color, done - 1) }
}

test "a color that comes twice is waxed the first time" {
  steps = steps_for(Table { size: 5, pairs: Set() }, [0, 3, 2, 3, 4], [2, 3, 4])
  expect [0, 1, 2, 3].map(now => coat(steps, 3, now))
    == [:bare, :wax_now, :waxed_earlier, :waxed_earlier]
  expect [0, 1, 2, 3].all(now => coat(steps, 4, now) == :bare)
}

test "a dab waits for the last time that the egg has its base, when there's nothing left to wax" {
  dyes = Table { size: 5, pairs: Set.of([(1, 0), (1, 3)]) }
  expect steps_for(dyes, [0, 3, 2, 3, 4], [1, 2, 3, 4]).map(step => (step.stage, step.color))
    == [(0, 0), (1, 3), (2, 2), (3, 1), (4, 4)]
}
