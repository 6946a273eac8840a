import random

const yellow: ColorId = 1
const green: ColorId = 2
const orange: ColorId = 3
const red: ColorId = 4

fn table_of(pairs: [(ColorId, ColorId)]) -> Table { Table { size: 5, pairs: Set.of(pairs) } }

test "an egg that keeps its shell's color needs no bath" {
  expect find(table_of([]), []).colors == [shell]
  expect find(table_of([]), [shell]).colors == [shell]
}

test "a dye that no area keeps can lead from one color to the next" {
  dyes = table_of([(green, shell), (orange, green), (red, orange)])
  expect find(dyes, [red, green]).colors == [shell, green, orange, red]
}

test "a dye is used twice if nothing else works" {
  dyes = table_of([(orange, shell), (green, orange), (orange, green), (red, orange)])
  expect find(dyes, [red, green]).colors == [shell, orange, green, orange, red]
}

test "every conflict is named, and no other color" {
  dyes = table_of([(yellow, shell), (green, yellow), (red, yellow)])
  expect find(dyes, [yellow, green, orange, red]) fails NoOrder {
    conflicts: [:unreachable(3), :clash(2, 4)],
  }
}

test "among equally short orders, the dye that's listed first comes first" {
  dyes = table_of([(red, shell), (green, shell), (red, green), (green, red)])
  expect find(dyes, [red, green]).colors == [shell, green, red]
}

// Tries every order, shortest first. With four colors, none needs more than six baths.
fn try_everything(pairs: [(ColorId, ColorId)], wanted: [ColorId]) -> List<ColorId>? {
  var orders: List<List<ColorId>> = [[0]]
  for _ in 0..=6 {
    var longer = List<List<ColorId>>()
    for order in orders {
      if wanted.all(color => order.has(color)) { return order }
      for (dye, under) in pairs {
        if order.last() == under { longer.push(order + [dye]) }
      }
    }

    orders = longer
  }

  none
}

const possible: List<(ColorId, ColorId)> = [
  (1, 0),
  (1, 2),
  (1, 3),
  (2, 0),
  (2, 1),
  (2, 3),
  (3, 0),
  (3, 1),
  (3, 2),
]

test "agrees with trying everything, for every table of three dyes" {
  for pairs in subsets(possible) {
    dyes = Table { size: 4, pairs: Set.of(pairs) }
    for wanted in subsets([shell, yellow, green, orange]) {
      match try_everything(pairs, wanted) {
        some(best) => expect find(dyes, wanted).colors == best
        none => expect find(dyes, wanted) fails NoOrder { .. }
      }
    }
  }
}

fn subsets<T: Copy>(items: [T]) -> List<List<T>> {
  var all: List<List<T>> = [[]]
  for item in items { all += all.map(subset => subset + [item]) }
  all
}

test "a table that's too large to search still gets an order" {
  set_time_limit(120s)
  var pairs = Set<(ColorId, ColorId)>(), wanted = List<ColorId>()
  for dye in 1..=20 {
    wanted.push(dye)
    for under in 0..=20 { pairs.add((dye, under)) }
  }

  expect find(Table { size: 21, pairs }, wanted).colors == [shell] + wanted
}

// The claims don't rule out a panic, and `find` only returns this order on a large palette.
test "the fallback finds an order whenever there is one, for every table of three dyes" {
  for pairs in subsets(possible) {
    dyes = Table { size: 4, pairs: Set.of(pairs) }
    atlas = atlas_of(dyes)
    for wanted in subsets([shell, yellow, green, orange]) {
      fallback = order_for(dyes, atlas, wanted)
      expect (fallback is none) == (try_everything(pairs, wanted) is none)
      order = fallback else continue
      expect order[0] == shell and wanted.all(color => order.has(color))
      for at in 1..order.size { expect pairs.has((order[at], order[at - 1])) }
    }
  }
}

// What follows is a slow model of orders with dabs, which mustn't call the code that it checks. An
// order gives a color if it has it, or if that color may be dabbed and covers one that it has.
fn is_met(dyes: Table, wanted: [ColorId], order: [ColorId]) -> Bool {
  wanted.all(
    color => order.has(color)
      or (dyes.dabbable.has(color) and order.any(under => dyes.pairs.has((color, under))))
  )
}

// Lists orders by their length, and then dye by dye. It skips one that has had the same colors as
// an earlier one and ends in the same color, since whatever follows it could follow that one.
fn every_order(dyes: Table) -> List<List<ColorId>> {
  var orders: List<List<ColorId>> = [[0]], seen = Set<(ColorId, List<ColorId>)>()
  var at: Size = 0
  while at < orders.size {
    for dye in 1..dyes.size {
      if not dyes.pairs.has((dye, orders[at][orders[at].size - 1])) { continue }
      longer = orders[at] + [dye]
      if seen.add((dye, Set.of(longer).keys().sorted())) { orders.push(longer) }
    }

    at += 1
  }

  orders
}

fn expect_as_the_model_says(dyes: Table, wanted: [ColorId]) {
  orders = every_order(dyes)
  best = orders
    .filter(order => is_met(dyes, wanted, order))
    .min_by(order => (order.size, wanted.count(color => not order.has(color))))
  if best is some(order) {
    expect find(dyes, wanted) == Order { colors: order, is_surely_shortest: true }

    // `find` only returns this order on a large palette.
    fallback = order_for(dyes, atlas_of(dyes), wanted) else panic("there's an order")
    expect fallback[0] == shell and is_met(dyes, wanted, fallback)
    for at in 1..fallback.size { expect dyes.pairs.has((fallback[at], fallback[at - 1])) }
    if needs_every_bath(dyes, wanted, fallback) { expect fallback.sorted() == order.sorted() }
    return
  }

  var small = List<Conflict>()
  for at, one in wanted {
    if not can_have(dyes, orders, [one]) {
      small.push(:unreachable(one))
      continue
    }

    for other in wanted[..at] {
      if can_have(dyes, orders, [other]) and not can_have(dyes, orders, [other, one]) {
        small.push(:clash(other, one))
      }
    }
  }

  named = conflicts_of(dyes, wanted)
  if not small.is_empty() {
    expect named == small
    return
  }

  [:group(group)] = named else panic("expected one group")
  expect group == wanted.filter(color => group.has(color)) and not can_have(dyes, orders, group)
  for member in group {
    expect can_have(dyes, orders, group.filter(color => color != member))
  }
}

fn can_have(dyes: Table, orders: [List<ColorId>], colors: [ColorId]) -> Bool {
  orders.any(order => is_met(dyes, colors, order))
}

fn conflicts_of(dyes: Table, wanted: [ColorId]) -> List<Conflict> {
  _ = find(dyes, wanted) catch e { return e.conflicts }
  []
}

test "agrees with the model, for every table of three dyes and every choice of dabs" {
  set_time_limit(120s)
  for pairs in subsets(possible) {
    for dabbable in subsets([yellow, green, orange]) {
      dyes = Table { size: 4, pairs: Set.of(pairs), dabbable: Set.of(dabbable) }
      for wanted in subsets([yellow, green, orange]) { expect_as_the_model_says(dyes, wanted) }
    }
  }
}

test "agrees with the model on larger tables" (seed: u32) {
  var rng = random.new(seed)
  for _ in 0..10 {
    var dyes = Table { size: 8, pairs: Set() }, wanted: List<ColorId> = [shell]
    for dye in 1..8 {
      for under in 0..8 {
        if rng.below(if under < dye { 5 } else { 16 }) < 2 { dyes.pairs.add((dye, under)) }
      }

      if rng.below(2) == 0 { wanted.push(dye) }
      if rng.below(2) == 0 { dyes.dabbable.add(dye) }
    }

    expect_as_the_model_says(dyes, wanted)
  }
}

// Dyes 1 to 6 branch out from the shell, and the four dabs go on some of them. That often leaves a
// group at fault, and no pair.
test "agrees with the model where dabs compete for branches" (seed: u32) {
  var rng = random.new(seed)
  for _ in 0..10 {
    var dyes = Table { size: 11, pairs: Set(), dabbable: Set.of([7, 8, 9, 10]) }
    for dye in 1..=6 { dyes.pairs.add((dye, rng.below(dye / 2 + 1))) }
    for dab in 7..=10 {
      for _ in 0..4 { dyes.pairs.add((dab, rng.below(6) + 1)) }
    }

    expect_as_the_model_says(dyes, [rng.below(7), 7, 8, 9, 10])
  }
}

test "a group at fault may have a color that needs its bath, and leaves out the innocent" {
  // After 1, the egg can be 2 or 3, for dab 5 or for dab 6. Only 4 takes both, and 7 takes any.
  baths: List<(ColorId, ColorId)> = [(1, 0), (2, 1), (3, 1), (4, 0)]
  pairs = Set.of(baths + [(5, 2), (5, 4), (6, 3), (6, 4), (7, 0)])
  dyes = Table { size: 8, pairs, dabbable: Set.of([5, 6, 7]) }
  expect conflicts_of(dyes, [0, 1, 5, 6, 7]) == [:group([1, 5, 6])]
  expect find(dyes, [0, 5, 6, 7]).colors == [0, 4]
}
