const yellow: ColorId = 1
const green: ColorId = 2
const orange: ColorId = 3
const red: ColorId = 4

fn table_of(pairs: [(ColorId, ColorId)]) -> Table { Table { size: 5, pairs: Set.of(pairs) } }

test "an egg that keeps its shell's color needs no bath" {
  expect find(table_of([]), []) == [shell]
  expect find(table_of([]), [shell]) == [shell]
}

test "a dye that no area keeps can lead from one color to the next" {
  dyes = table_of([(green, shell), (orange, green), (red, orange)])
  expect find(dyes, [red, green]) == [shell, green, orange, red]
}

test "a dye is used twice if nothing else works" {
  dyes = table_of([(orange, shell), (green, orange), (orange, green), (red, orange)])
  expect find(dyes, [red, green]) == [shell, orange, green, orange, red]
}

test "every conflict is named, and no other color" {
  dyes = table_of([(yellow, shell), (green, yellow), (red, yellow)])
  expect find(dyes, [yellow, green, orange, red]) fails NoOrder {
    conflicts: [:unreachable(3), :clash(2, 4)],
  }
}
