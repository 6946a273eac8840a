// Looks for the order with the fewest baths, and then the fewest dabs. That's as hard as finding a
// Hamiltonian path, so the search may give up, and it only ever improves on an order that's known
// already.
import ./dyes { ColorId, Table, shell }

// The budget is for nodes times colors, since that's how the memory grows. This is enough to try
// everything for a palette of 15 colors, which has 15 * 2^14 nodes.
const full_budget = 4_000_000

// The egg's color, the wanted colors that it hasn't had yet, and those of them that have had a
// base, and so could be dabbed. Both lists follow from which colors it has had, so dabs add no
// nodes.
data Progress { color: ColorId, missing: List<ColorId>, with_base: List<ColorId> }

// A point of the search, and the position of the one that it was reached from.
data Node { progress: Progress, baths: Size, previous: Size? }

fn Progress.after_bath(self, dyes: Table, color: ColorId) -> Progress {
  missing = @missing.filter(other => other != color)
  var with_base = List<ColorId>()
  for dye in dyes.dabbable {
    if missing.has(dye) and (@with_base.has(dye) or dyes.covers(dye, color)) { with_base.push(dye) }
  }

  Progress { color, missing, with_base }
}

fn Progress.is_finished(self) -> Bool { @with_base.size == @missing.size }

pub fn fewest_baths(dyes: Table, wanted: [ColorId], budget: Int = full_budget) -> List<ColorId>? {
  start = Progress { color: shell, missing: wanted, with_base: [] }.after_bath(dyes, shell)
  var nodes: List<Node> = [Node { progress: start, baths: 0, previous: none }]
  var seen = Set.of([start])
  var at: Size = 0
  while at < nodes.size and nodes.size * dyes.size <= budget {
    (progress, baths) = (nodes[at].progress, nodes[at].baths)
    if progress.is_finished() { return colors_up_to(nodes, fewest_dabs(nodes, at)) }
    for dye in 0..dyes.size {
      if not dyes.covers(dye, progress.color) { continue }
      next = progress.after_bath(dyes, dye)
      if not seen.has(next) {
        seen.add(next)
        nodes.push(Node { progress: next, baths: baths + 1, previous: at })
      }
    }

    at += 1
  }

  none
}

// The search is breadth first, so every node with as few baths as the first to finish is known.
fn fewest_dabs(nodes: [Node], first: Size) -> Size {
  var best = first
  for at in first..nodes.size {
    node = nodes[at]
    if node.baths > nodes[first].baths { break }
    if node.progress.is_finished()
        and node.progress.with_base.size < nodes[best].progress.with_base.size {
      best = at
    }
  }

  best
}

fn colors_up_to(nodes: [Node], last: Size) -> List<ColorId> {
  var colors = List<ColorId>(), next: Size? = last
  while next is some(at) {
    colors.push(nodes[at].progress.color)
    next = nodes[at].previous
  }

  colors.reversed()
}

test "the search gives up when its budget is spent" {
  dyes = Table { size: 3, pairs: Set.of([(1, 0), (2, 0), (2, 1)]) }
  expect fewest_baths(dyes, [2, 1]) == [0, 1, 2]
  expect fewest_baths(dyes, [2, 1], budget: 2) is none
}

test "a dab saves a bath where it can, and a bath saves a dab where that costs nothing" {
  dabbable: Set<ColorId> = Set.of([2])
  spare = Table { size: 4, pairs: Set.of([(2, 0), (3, 0), (3, 2)]), dabbable }
  expect fewest_baths(spare, [2, 3]) == [0, 3]

  // Color 3 needs either 1 or 2 before it.
  needed = Table { size: 4, pairs: Set.of([(1, 0), (2, 0), (3, 1), (3, 2)]), dabbable }
  expect fewest_baths(needed, [2, 3]) == [0, 2, 3]
}

test "a bath may be there just for a dab to go on, and a dab never goes on a dab" {
  dyes = Table { size: 3, pairs: Set.of([(1, 0), (2, 1)]), dabbable: Set.of([1, 2]) }
  expect fewest_baths(dyes, [2]) == [0, 1]
  expect fewest_baths(dyes, [1, 2]) == [0, 1]
}
