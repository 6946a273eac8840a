// Looks for baths that give each dabbed dye a base, which is a color for it to go on. Unlike the
// search for the fewest baths, this never gives up. It needn't: a design has at most six such dyes,
// so there are at most 64 states for each color.
import ./dyes { ColorId, Table, shell }

// The egg's color, and the dabs that haven't had a base yet.
data State { color: ColorId, left: List<ColorId> }

fn State.after(self, dyes: Table, color: ColorId) -> State {
  State { color, left: @left.filter(dab => not dyes.gives(color, dab)) }
}

// These colors begin with the shell's, and every bath is a usable one that the table allows.
pub spec fn is_walk(dyes: Table, usable: [ColorId], colors: [ColorId]) -> Bool {
  colors.size > 0
    and colors[0] == shell
    and dyes.allows(colors)
    and every bath in 1..colors.size { usable.has(colors[bath]) }
}

pub spec fn yields_all(dyes: Table, colors: [ColorId], dabs: [ColorId]) -> Bool {
  every dab in dabs { dyes.yields(colors, dab) }
}

pub fn find(dyes: Table, usable: [ColorId], dabs: [ColorId]) -> List<ColorId>? {
  claim match result {
    some(colors) => is_walk(dyes, usable, colors) and yields_all(dyes, colors, dabs)
    none => every colors: List<ColorId> {
      not (is_walk(dyes, usable, colors) and yields_all(dyes, colors, dabs))
    }
  }

  start = State { color: shell, left: dabs }.after(dyes, shell)
  var states = Set.of([start]), walks: List<List<ColorId>> = [[shell]]
  var at: Size = 0
  while at < states.size {
    state = copy states.key_at(at)
    if state.left.is_empty() { return walks[at] }
    for dye in usable {
      if dyes.covers(dye, state.color) and states.add(state.after(dyes, dye)) {
        walks.push(walks[at] + [dye])
      }
    }

    at += 1
  }

  none
}

test "the bases lie along one walk, which keeps to the usable dyes" {
  // Color 4 goes on 1 or 2, and color 5 on 3, which only follows 2.
  pairs: Set<(ColorId, ColorId)> = Set.of([(1, 0), (2, 0), (3, 2), (4, 1), (4, 2), (5, 3)])
  dyes = Table { size: 6, pairs, dabbable: Set.of([4, 5]) }
  expect find(dyes, [1, 2, 3], []) == [0]
  expect find(dyes, [1, 2, 3], [4]) == [0, 1]
  expect find(dyes, [1, 2, 3], [4, 5]) == [0, 2, 3]
  expect find(dyes, [1, 3, 4, 5], [4, 5]) is none
}
