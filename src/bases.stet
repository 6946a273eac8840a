// Looks for baths that give each dabbed dye a base, which is a color for it to go on. Unlike the
// search for the fewest baths, this never gives up. It needn't: a design has at most six such dyes,
// so there are at most 64 states for each color.
import ./dyes { ColorId, Table, shell }

// The egg's color, and the dyes to dab that haven't had a base yet.
data State { color: ColorId, without_base: List<ColorId> }

fn State.after(self, dyes: Table, color: ColorId) -> State {
  State { color, without_base: @without_base.filter(dab => not dyes.gives(color, dab)) }
}

// These colors begin with the shell's, and every bath is a usable one that the table allows.
pub spec fn is_walk(dyes: Table, usable: [ColorId], colors: [ColorId]) -> Bool {
  colors.size > 0
    and colors[0] == shell
    and dyes.allows(colors)
    and every bath in 1..colors.size { usable.has(colors[bath]) }
}

pub spec fn yields_all(dyes: Table, colors: [ColorId], to_dab: [ColorId]) -> Bool {
  every dab in to_dab { dyes.yields(colors, dab) }
}

pub fn find(dyes: Table, usable: [ColorId], to_dab: [ColorId]) -> List<ColorId>? {
  claim match result {
    some(colors) => is_walk(dyes, usable, colors) and yields_all(dyes, colors, to_dab)
    none => every colors: List<ColorId> {
      not (is_walk(dyes, usable, colors) and yields_all(dyes, colors, to_dab))
    }
  }

  start = State { color: shell, without_base: to_dab }.after(dyes, shell)
  spec first = start
  var states = Set.of([start]), walks: List<List<ColorId>> = [[shell]]
  var at: Size = 0
  while at < states.size {
    invariant at <= states.size and states.has(first) and walks.size == states.size
    invariant every nth, walk in walks { ends_in(dyes, usable, to_dab, walk, states.key_at(nth)) }
    invariant every nth in 0..at { is_dead_end(dyes, usable, states, states.key_at(nth)) }

    state = copy states.key_at(at)
    if state.without_base.is_empty() { return walks[at] }
    for tried, dye in usable {
      invariant at < states.size and states.has(first) and walks.size == states.size
      invariant every nth, walk in walks { ends_in(dyes, usable, to_dab, walk, states.key_at(nth)) }
      invariant every nth in 0..at { is_dead_end(dyes, usable, states, states.key_at(nth)) }
      invariant states.key_at(at) == state and is_dead_end(dyes, usable[..tried], states, state)

      if dyes.covers(dye, state.color) and states.add(state.after(dyes, dye)) {
        walks.push(walks[at] + [dye])
      }
    }

    at += 1
  }

  prove every state in states { is_dead_end(dyes, usable, states, state) }
  prove every colors: List<ColorId> {
    not (is_walk(dyes, usable, colors) and yields_all(dyes, colors, to_dab))
  } by {
    if is_walk(dyes, usable, colors) { some_dab_is_left(dyes, usable, states, first, colors, 0) }
  }

  none
}

spec fn ends_in(
  dyes: Table,
  usable: [ColorId],
  to_dab: [ColorId],
  walk: [ColorId],
  state: State,
) -> Bool {
  is_walk(dyes, usable, walk)
    and walk[walk.size - 1] == state.color
    and every dab in to_dab { state.without_base.has(dab) or dyes.yields(walk, dab) }
}

// The state has dabs left, and no bath leads from it to one that's not in `states`.
spec fn is_dead_end(dyes: Table, usable: [ColorId], states: Set<State>, state: State) -> Bool {
  not state.without_base.is_empty() and every dye in usable {
    if dyes.covers(dye, state.color) { states.has(state.after(dyes, dye)) }
  }
}

// A walk that has come to one of these dead ends never gets out of them.
proof fn some_dab_is_left(
  dyes: Table,
  usable: [ColorId],
  states: Set<State>,
  state: State,
  colors: [ColorId],
  at: Size,
) {
  require every each in states { is_dead_end(dyes, usable, states, each) }
  require is_walk(dyes, usable, colors), at < colors.size
  require states.has(state), state.color == colors[at]
  claim any dab in state.without_base {
    every later in at + 1..colors.size { not dyes.gives(colors[later], dab) }
  }

  if at + 1 < colors.size {
    some_dab_is_left(dyes, usable, states, state.after(dyes, colors[at + 1]), colors, at + 1)
  }
}

test "the bases lie along one walk, which keeps to the usable dyes" {
  // Color 4 goes on 1 or 2, and color 5 on 3, which only follows 2.
  pairs: Set<(ColorId, ColorId)> = Set.of([(1, 0), (2, 0), (3, 2), (4, 1), (4, 2), (5, 3)])
  dyes = Table { size: 6, pairs, dabbable: Set.of([4, 5]) }
  expect find(dyes, [1, 2, 3], []) == [0]
  expect find(dyes, [1, 2, 3], [4]) == [0, 1]
  expect find(dyes, [1, 2, 3], [4, 5]) == [0, 2, 3]
  expect find(dyes, [1, 3, 4, 5], [4, 5]) is none
}
