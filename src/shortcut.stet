// Looks for the order with the fewest baths, and then the fewest dabs. That's as hard as finding a
// Hamiltonian path, so the search may give up, and it only ever improves on an order that's known
// already.
import ./dyes { ColorId, Table, shell }

// The budget is for states times colors, since that's how the memory grows. This is enough to try
// everything for a palette of 15 colors, which has 15 * 2^14 states.
const full_budget = 4_000_000

// The egg's color, the wanted colors that it hasn't had yet, and those of them that could have been
// dabbed on by now. Both lists follow from which colors it has had, so dabs add no states.
data State { color: ColorId, missing: List<ColorId>, dabs: List<ColorId> }
data Step { state: State, baths: Size, previous: Size? }

fn State.after(self, dyes: Table, color: ColorId) -> State {
  missing = @missing.filter(other => other != color)
  var dabs = List<ColorId>()
  for dye in dyes.dabbable {
    if missing.has(dye) and (@dabs.has(dye) or dyes.covers(dye, color)) { dabs.push(dye) }
  }

  State { color, missing, dabs }
}

fn State.is_finished(self) -> Bool { @dabs.size == @missing.size }

pub fn fewest_baths(dyes: Table, wanted: [ColorId], budget: Int = full_budget) -> List<ColorId>? {
  start = State { color: shell, missing: wanted, dabs: [] }.after(dyes, shell)
  var steps: List<Step> = [Step { state: start, baths: 0, previous: none }], seen = Set.of([start])
  var at: Size = 0
  while at < steps.size and steps.size * dyes.size <= budget {
    (state, baths) = (steps[at].state, steps[at].baths)
    if state.is_finished() { return colors_up_to(steps, fewest_dabs(steps, at)) }
    for dye in 0..dyes.size {
      if not dyes.covers(dye, state.color) { continue }
      next = state.after(dyes, dye)
      if not seen.has(next) {
        seen.add(next)
        steps.push(Step { state: next, baths: baths + 1, previous: at })
      }
    }

    at += 1
  }

  none
}

// The search is breadth first, so every step with as few baths as the first to finish is known.
fn fewest_dabs(steps: [Step], first: Size) -> Size {
  var best = first
  for at in first..steps.size {
    step = steps[at]
    if step.baths > steps[first].baths { break }
    if step.state.is_finished() and step.state.dabs.size < steps[best].state.dabs.size { best = at }
  }

  best
}

fn colors_up_to(steps: [Step], last: Size) -> List<ColorId> {
  var colors = List<ColorId>(), next: Size? = last
  while next is some(at) {
    colors.push(steps[at].state.color)
    next = steps[at].previous
  }

  colors.reversed()
}

test "the search gives up when its budget is spent" {
  dyes = Table { size: 3, pairs: Set.of([(1, 0), (2, 0), (2, 1)]) }
  expect fewest_baths(dyes, [2, 1]) == [0, 1, 2]
  expect fewest_baths(dyes, [2, 1], budget: 2) is none
}

test "a dab saves a bath where it can, and a bath saves a dab where that costs nothing" {
  dabbable: Set<ColorId> = Set.of([2])
  spare = Table { size: 4, pairs: Set.of([(2, 0), (3, 0), (3, 2)]), dabbable }
  expect fewest_baths(spare, [2, 3]) == [0, 3]

  // Color 3 needs either 1 or 2 before it.
  needed = Table { size: 4, pairs: Set.of([(1, 0), (2, 0), (3, 1), (3, 2)]), dabbable }
  expect fewest_baths(needed, [2, 3]) == [0, 2, 3]
}

test "a bath may be there just for a dab to go on, and a dab never goes on a dab" {
  dyes = Table { size: 3, pairs: Set.of([(1, 0), (2, 1)]), dabbable: Set.of([1, 2]) }
  expect fewest_baths(dyes, [2]) == [0, 1]
  expect fewest_baths(dyes, [1, 2]) == [0, 1]
}
