// Looks for the order with the fewest baths. That's as hard as finding a Hamiltonian path, so the
// search may give up, and it only ever improves on an order that's known already.
import ./dyes { ColorId, Table, shell }

// The budget is for states times colors, since that's how the memory grows. This is enough to try
// everything for a palette of 15 colors, which has 15 * 2^14 states.
const full_budget = 4_000_000

// The egg's color, and the wanted colors that it hasn't had yet.
data State { color: ColorId, missing: List<ColorId> }
data Step { state: State, previous: Size? }

pub fn fewest_baths(dyes: Table, wanted: [ColorId], budget: Int = full_budget) -> List<ColorId>? {
  start = State { color: shell, missing: wanted.filter(color => color != shell) }
  var steps: List<Step> = [Step { state: start, previous: none }], seen = Set.of([start])
  var at: Size = 0
  while at < steps.size and steps.size * dyes.size <= budget {
    state = steps[at].state
    if state.missing.is_empty() { return colors_up_to(steps, at) }
    for dye in 0..dyes.size {
      if not dyes.covers(dye, state.color) { continue }
      next = State { color: dye, missing: state.missing.filter(color => color != dye) }
      if not seen.has(next) {
        seen.add(next)
        steps.push(Step { state: next, previous: at })
      }
    }

    at += 1
  }

  none
}

fn colors_up_to(steps: [Step], last: Size) -> List<ColorId> {
  var colors = List<ColorId>(), next: Size? = last
  while next is some(at) {
    colors.push(steps[at].state.color)
    next = steps[at].previous
  }

  colors.reversed()
}

test "the search gives up when its budget is spent" {
  dyes = Table { size: 3, pairs: Set.of([(1, 0), (2, 0), (2, 1)]) }
  expect fewest_baths(dyes, [2, 1]) == [0, 1, 2]
  expect fewest_baths(dyes, [2, 1], budget: 2) is none
}
