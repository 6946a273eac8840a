// Finds an order of baths that gives the egg each wanted color in turn, or says why there's none.
// An order lists every color that the egg has, so it begins with the shell's. A dabbable color
// needn't be in it, so long as it covers one that is.
import ./bases
import ./dyes { ColorId, Routes, Table, later_color_has_route, shell }
import ./shortcut

pub type Conflict =
  | unreachable(ColorId)     // No baths lead from the shell to this color.
  | clash(ColorId, ColorId)  // Neither color can come at any time after the other.
  | group(List<ColorId>)     // These can't be had together, though they could without any one.

pub data NoOrder { conflicts: List<Conflict> }

pub spec fn is_order(dyes: Table, wanted: [ColorId], order: [ColorId]) -> Bool {
  order.size > 0
    and order[0] == shell
    and dyes.allows(order)
    and every color in wanted { dyes.yields(order, color) }
}

// The conflict names wanted colors, and no order would work even if they were the only ones. A
// group has no member to spare.
pub spec fn is_real(dyes: Table, wanted: [ColorId], conflict: Conflict) -> Bool {
  match conflict {
    :unreachable(color) => wanted.has(color)
      and every order: List<ColorId> { not is_order(dyes, [color], order) }
    :clash(one, other) => wanted.has(one)
      and wanted.has(other)
      and every order: List<ColorId> { not is_order(dyes, [one, other], order) }
    :group(colors) => (every color in colors { wanted.has(color) })
      and (every order: List<ColorId> { not is_order(dyes, colors, order) })
      and every member in colors { works_without(dyes, colors, member) }
  }
}

pub spec fn works_without(dyes: Table, colors: [ColorId], member: ColorId) -> Bool {
  any order: List<ColorId> {
    is_order(dyes, [], order)
      and every color in colors { color == member or dyes.yields(order, color) }
  }
}

// If `is_surely_shortest`, no order has fewer baths, or as few and fewer dabs.
pub data Order { colors: List<ColorId>, is_surely_shortest: Bool }

pub fn find(dyes: Table, wanted: [ColorId]) -> Order {
  require dyes.size > 0, every color in wanted { color < dyes.size }
  claim if succeeds { is_order(dyes, wanted, result.colors) }
  claim if fails NoOrder { conflicts } {
    conflicts.size > 0 and every conflict in conflicts { is_real(dyes, wanted, conflict) }
  }

  atlas = atlas_of(dyes)
  conflicts = conflicts_among(dyes, atlas, wanted)
  if not conflicts.is_empty() { fail NoOrder { conflicts } }
  long = order_for(dyes, atlas, wanted)
    else fail NoOrder { conflicts: [:group(group_at_fault(dyes, atlas, wanted))] }
  if shortcut.fewest_baths(dyes, wanted) is some(short) and works(dyes, wanted, short) {
    return Order { colors: short, is_surely_shortest: true }
  }

  Order { colors: long, is_surely_shortest: needs_every_bath(dyes, wanted, long) }
}

// Whether each bath is of a different color, which no order could do without.
fn needs_every_bath(dyes: Table, wanted: [ColorId], order: [ColorId]) -> Bool {
  for at in 1..order.size {
    color = order[at]
    if not wanted.has(color) or dyes.dabbable.has(color) or order[..at].has(color) { return false }
  }

  true
}

fn works(dyes: Table, wanted: [ColorId], order: [ColorId]) -> Bool {
  claim result == is_order(dyes, wanted, order)

  if order.is_empty() or order[0] != shell { return false }
  for at in 1..order.size {
    if not dyes.covers(order[at], order[at - 1]) { return false }
  }

  wanted.all(color => order.any(egg => dyes.gives(egg, color)))
}

// An atlas holds the routes from every color.
spec fn is_atlas(dyes: Table, atlas: [Routes]) -> Bool {
  atlas.size == dyes.size
    and dyes.size > 0
    and every from in 0..dyes.size { dyes.are_all_routes(atlas[from], from) }
}

spec fn leads(atlas: [Routes], from: ColorId, to: ColorId) -> Bool {
  from < atlas.size and to < atlas[from].size and atlas[from][to] is not none
}

spec fn are_compatible(atlas: [Routes], wanted: [ColorId]) -> Bool {
  every one in wanted {
    leads(atlas, shell, one)
      and every other in wanted { leads(atlas, one, other) or leads(atlas, other, one) }
  }
}

fn atlas_of(dyes: Table) -> List<Routes> {
  require dyes.size > 0
  claim is_atlas(dyes, result)

  var atlas = List<Routes>()
  for from in 0..dyes.size { atlas.push(dyes.routes_from(from)) }

  atlas
}

// Finds the single colors and the pairs that no order gives.
fn conflicts_among(dyes: Table, atlas: [Routes], wanted: [ColorId]) -> List<Conflict> {
  proved require is_atlas(dyes, atlas), every color in wanted { color < dyes.size }
  claim every conflict in result { is_real(dyes, wanted, conflict) }

  var conflicts = List<Conflict>()
  for at, one in wanted {
    // A dab can't save this one. If it had a color to go on, it could be a bath after that color.
    if atlas[shell][one] is none {
      proof no_order_reaches(dyes, atlas, one)
      conflicts.push(:unreachable(one))
      continue
    }

    for other in wanted[..at] {
      // A color that can't be reached at all has been named already.
      if atlas[shell][other] is not none
          and not goes_with(atlas, one, [other])
          and stops_for(dyes, atlas, [other, one]) is none {
        conflicts.push(:clash(other, one))
      }
    }
  }

  conflicts
}

// Whether a bath of this color can be reached, and can come before or after each of the others.
fn goes_with(atlas: [Routes], color: ColorId, others: [ColorId]) -> Bool {
  atlas[shell][color] is not none
    and others.all(other => atlas[color][other] is not none or atlas[other][color] is not none)
}

// Chooses colors for an order to pass through: those that need a bath, and a base for each of the
// rest.
fn stops_for(dyes: Table, atlas: [Routes], wanted: [ColorId]) -> List<ColorId>? {
  proved require is_atlas(dyes, atlas), every color in wanted { color < dyes.size }
  claim match result {
    some(stops) => are_compatible(atlas, stops) and bases.yields_all(dyes, stops, wanted)
    none => every order: List<ColorId> { not is_order(dyes, wanted, order) }
  }

  baths = wanted.filter(color => not dyes.dabbable.has(color))
  prove every order: List<ColorId> {
    if is_order(dyes, wanted, order) {
      are_compatible(atlas, order) and every color in baths { order.has(color) }
    }
  } by {
    order_is_compatible(dyes, atlas, order)
  }

  if not baths.all(color => goes_with(atlas, color, baths)) { return none }

  to_dab = wanted.filter(color => not baths.any(egg => dyes.gives(egg, color)))
  all: List<ColorId> = List.filled_by(dyes.size, color => color)
  usable = all.filter(color => goes_with(atlas, color, baths))
  prove every color in 0..dyes.size {
    all[color] == color and if goes_with(atlas, color, baths) { usable.has(color) }
  }

  prove every order: List<ColorId> {
    if is_order(dyes, wanted, order) {
      bases.is_walk(dyes, usable, order) and bases.yields_all(dyes, order, to_dab)
    }
  }

  walk = try bases.find(dyes, usable, to_dab)
  proof order_is_compatible(dyes, atlas, walk)
  prove every egg in walk { goes_with(atlas, egg, baths) }
  baths + walk.filter(egg => to_dab.any(dab => dyes.gives(egg, dab)))
}

// Finds an order whenever there is one, though it may have more baths than it needs.
fn order_for(dyes: Table, atlas: [Routes], wanted: [ColorId]) -> List<ColorId>? {
  proved require is_atlas(dyes, atlas), every color in wanted { color < dyes.size }
  claim match result {
    some(order) => is_order(dyes, wanted, order)
    none => every order: List<ColorId> { not is_order(dyes, wanted, order) }
  }

  stops = try stops_for(dyes, atlas, wanted)
  join_routes(dyes, atlas, line_up(dyes, atlas, stops))
}

// Leaves out each color in turn, and takes it back only if the others could then be had.
fn group_at_fault(dyes: Table, atlas: [Routes], wanted: [ColorId]) -> List<ColorId> {
  proved require is_atlas(dyes, atlas), every color in wanted { color < dyes.size }
  proved require every order: List<ColorId> { not is_order(dyes, wanted, order) }
  claim is_real(dyes, wanted, :group(result))

  var group = copy wanted
  for at, color in wanted {
    invariant every member in group { wanted.has(member) }
    invariant every order: List<ColorId> { not is_order(dyes, group, order) }
    invariant every member in wanted[..at] {
      if group.has(member) { works_without(dyes, group, member) }
    }

    others = group.filter(other => other != color)
    if order_for(dyes, atlas, others) is none { group = others }
  }

  group
}

proof fn order_follows_routes(
  dyes: Table,
  atlas: [Routes],
  order: [ColorId],
  one: ColorId,
  other: ColorId,
) {
  require is_atlas(dyes, atlas), one < dyes.size, other < dyes.size
  claim if dyes.allows(order) and order.has(one) and order.has(other) {
    leads(atlas, one, other) or (order[0] != one and leads(atlas, other, one))
  }

  if dyes.allows(order) and order.find(one) is some(i) and order.find(other) is some(j) {
    if i <= j {
      later_color_has_route(dyes, atlas[one], order, i, j)
    } else {
      later_color_has_route(dyes, atlas[other], order, j, i)
    }
  }
}

proof fn no_order_reaches(dyes: Table, atlas: [Routes], color: ColorId) {
  require is_atlas(dyes, atlas), color < dyes.size, not leads(atlas, shell, color)
  claim every order: List<ColorId> { not is_order(dyes, [color], order) } by {
    if is_order(dyes, [color], order)
        and order.find_where(egg => dyes.gives(egg, color)) is some(at) {
      later_color_has_route(dyes, atlas[shell], order, 0, at)
    }
  }
}

// Any two colors of one order go with each other.
proof fn order_is_compatible(dyes: Table, atlas: [Routes], order: [ColorId]) {
  require is_atlas(dyes, atlas)
  claim if is_order(dyes, [], order) { are_compatible(atlas, order) }

  if is_order(dyes, [], order) {
    prove every one in order { leads(atlas, shell, one) } by {
      order_follows_routes(dyes, atlas, order, shell, one)
    }

    // Whichever of the two comes first leads to the other.
    prove every one in order {
      every other in order { leads(atlas, one, other) or leads(atlas, other, one) }
    } by {
      order_follows_routes(dyes, atlas, order, one, other)
    }
  }
}

spec fn is_lined_up(atlas: [Routes], stops: [ColorId]) -> Bool {
  stops.size > 0
    and stops[0] == shell
    and every i in 1..stops.size { leads(atlas, stops[i - 1], stops[i]) }
}

// Puts each color after the last one that leads to it. The next one doesn't lead to it, so it must
// lead to that one.
fn line_up(dyes: Table, atlas: [Routes], wanted: [ColorId]) -> List<ColorId> {
  proved require is_atlas(dyes, atlas), are_compatible(atlas, wanted)
  claim is_lined_up(atlas, result), every color in wanted { result.has(color) }

  var stops: List<ColorId> = [shell]
  for color in wanted {
    invariant every stop in stops { stop == shell or wanted.has(stop) }

    var place = stops.size
    while atlas[stops[place - 1]][color] is none {
      invariant place == stops.size or leads(atlas, color, stops[place])

      place -= 1
    }

    stops.insert(place, color)
  }

  stops
}

fn join_routes(dyes: Table, atlas: [Routes], stops: [ColorId]) -> List<ColorId> {
  proved require is_atlas(dyes, atlas), is_lined_up(atlas, stops)
  claim is_order(dyes, [], result), every stop in stops { result.has(stop) }

  var order: List<ColorId> = [shell]
  for at in 1..stops.size {
    invariant is_order(dyes, [], order) and order[order.size - 1] == stops[at - 1]

    route = atlas[stops[at - 1]][stops[at]] else panic("each stop leads to the next")
    order.extend(route[1..])
  }

  order
}
