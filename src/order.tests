const yellow: ColorId = 1
const green: ColorId = 2
const orange: ColorId = 3
const red: ColorId = 4

fn table_of(pairs: [(ColorId, ColorId)]) -> Table { Table { size: 5, pairs: Set.of(pairs) } }

test "an egg that keeps its shell's color needs no bath" {
  expect find(table_of([]), []) == [shell]
  expect find(table_of([]), [shell]) == [shell]
}

test "a dye that no area keeps can lead from one color to the next" {
  dyes = table_of([(green, shell), (orange, green), (red, orange)])
  expect find(dyes, [red, green]) == [shell, green, orange, red]
}

test "a dye is used twice if nothing else works" {
  dyes = table_of([(orange, shell), (green, orange), (orange, green), (red, orange)])
  expect find(dyes, [red, green]) == [shell, orange, green, orange, red]
}

test "every conflict is named, and no other color" {
  dyes = table_of([(yellow, shell), (green, yellow), (red, yellow)])
  expect find(dyes, [yellow, green, orange, red]) fails NoOrder {
    conflicts: [:unreachable(3), :clash(2, 4)],
  }
}

test "among equally short orders, the dye that's listed first comes first" {
  dyes = table_of([(red, shell), (green, shell), (red, green), (green, red)])
  expect find(dyes, [red, green]) == [shell, green, red]
}

// Tries every order, shortest first. With four colors, none needs more than six baths.
fn try_everything(pairs: [(ColorId, ColorId)], wanted: [ColorId]) -> List<ColorId>? {
  var orders: List<List<ColorId>> = [[0]]
  for _ in 0..=6 {
    var longer = List<List<ColorId>>()
    for order in orders {
      if wanted.all(color => order.has(color)) { return order }
      for (dye, under) in pairs {
        if order.last() == under { longer.push(order + [dye]) }
      }
    }

    orders = longer
  }

  none
}

const possible: List<(ColorId, ColorId)> = [
  (1, 0),
  (1, 2),
  (1, 3),
  (2, 0),
  (2, 1),
  (2, 3),
  (3, 0),
  (3, 1),
  (3, 2),
]

test "agrees with trying everything, for every table of three dyes" {
  for pairs in subsets(possible) {
    dyes = Table { size: 4, pairs: Set.of(pairs) }
    for wanted in subsets([shell, yellow, green, orange]) {
      match try_everything(pairs, wanted) {
        some(best) => expect find(dyes, wanted) == best
        none => expect find(dyes, wanted) fails NoOrder { .. }
      }
    }
  }
}

fn subsets<T: Copy>(items: [T]) -> List<List<T>> {
  var all: List<List<T>> = [[]]
  for item in items { all += all.map(subset => subset + [item]) }
  all
}

test "a table that's too large to search still gets an order" {
  set_time_limit(120s)
  var pairs = Set<(ColorId, ColorId)>(), wanted = List<ColorId>()
  for dye in 1..=20 {
    wanted.push(dye)
    for under in 0..=20 { pairs.add((dye, under)) }
  }

  expect find(Table { size: 21, pairs }, wanted) == [shell] + wanted
}

// The claims don't rule out a panic, and `find` only comes this way on a large palette.
test "the fallback finds an order whenever there is one, for every table of three dyes" {
  for pairs in subsets(possible) {
    dyes = Table { size: 4, pairs: Set.of(pairs) }
    atlas = atlas_of(dyes)
    for wanted in subsets([shell, yellow, green, orange]) {
      if try_everything(pairs, wanted) is none { continue }
      order = join_routes(dyes, atlas, line_up(dyes, atlas, wanted))
      expect order[0] == shell and wanted.all(color => order.has(color))
      for at in 1..order.size { expect pairs.has((order[at], order[at - 1])) }
    }
  }
}
