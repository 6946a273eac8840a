// The decorator's table of which dyes cover which colors, and the routes that it allows from one
// color to another.

// A color is its position in the design's palette.
pub type ColorId = Size

// The color of the egg before any bath.
pub const shell: ColorId = 0

// `pairs` holds (dye, the color that it can cover). The colors are those in `0..size`, and
// `dabbable` has those that may be dabbed on in place of a bath.
pub data Table { size: Size, pairs: Set<(ColorId, ColorId)>, dabbable: Set<ColorId> = Set() }

pub fn Table.covers(self, dye: ColorId, under: ColorId) -> Bool {
  dye < @size and under < @size and @pairs.has((dye, under))
}

// Whether an area can be given this color while the whole egg is `egg`, by wax alone or by a dab.
pub fn Table.gives(self, egg: ColorId, color: ColorId) -> Bool {
  egg == color or (@dabbable.has(color) and @covers(color, egg))
}

// Whether an area can end up this color on an egg that takes these. Like `allows`, this reads the
// table for itself.
pub spec fn Table.yields(self, colors: [ColorId], color: ColorId) -> Bool {
  any egg in colors {
    egg == color
      or (@dabbable.has(color) and color < @size and egg < @size and @pairs.has((color, egg)))
  }
}

// Whether an egg can take these colors, one after another. This mustn't call `covers`, or a slip
// there would change the claims along with the search.
pub spec fn Table.allows(self, colors: [ColorId]) -> Bool {
  every i in 1..colors.size {
    colors[i] < @size and colors[i - 1] < @size and @pairs.has((colors[i], colors[i - 1]))
  }
}

pub spec fn Table.is_route(self, colors: [ColorId], from: ColorId, to: ColorId) -> Bool {
  colors.size > 0 and colors[0] == from and colors[colors.size - 1] == to and @allows(colors)
}

// For each color, the colors that the egg takes on its way there, including both ends.
pub type Routes = List<List<ColorId>?>

// Every route is allowed, and no further bath leads to a color that has none.
pub spec fn Table.are_all_routes(self, routes: Routes, from: ColorId) -> Bool {
  routes.size == @size
    and from < @size
    and routes[from] is not none
    and (every to in 0..@size {
      if routes[to] is some(route) { @is_route(route, from, to) }
    })
    and every under in 0..@size {
      every dye in 0..@size {
        if routes[under] is not none and @covers(dye, under) { routes[dye] is not none }
      }
    }
}

// Searches breadth first, so that each route has as few baths as it can.
pub fn Table.routes_from(self, from: ColorId) -> Routes {
  require from < @size
  claim @are_all_routes(result, from)

  var routes: Routes = List.filled(@size, none), queue: List<ColorId> = [from]
  routes[from] = [from]
  while not queue.is_empty() {
    // A color stays in the queue until every dye that covers it has a route.
    invariant every color in 0..@size {
      every dye in 0..@size {
        if routes[color] is not none and @covers(dye, color) {
          routes[dye] is not none or queue.has(color)
        }
      }
    }

    under = queue[0]
    if @unreached_cover(routes, under) is some(dye) {
      route = routes[under] else panic("a queued color has a route")
      routes[dye] = route + [dye]
      queue.push(dye)
    } else {
      _ = queue.remove(0)
    }
  }

  routes
}

fn Table.unreached_cover(self, routes: Routes, under: ColorId) -> ColorId? {
  require routes.size == @size
  claim match result {
    some(dye) => @covers(dye, under) and routes[dye] is none
    none => every dye in 0..@size {
      if @covers(dye, under) { routes[dye] is not none }
    }
  }

  for dye in 0..@size {
    if routes[dye] is none and @covers(dye, under) { return dye }
  }

  none
}

// However many baths come between two colors, the later one has a route from the earlier.
pub proof fn later_color_has_route(
  dyes: Table,
  routes: Routes,
  colors: [ColorId],
  early: Int,
  late: Int,
) {
  require 0 <= early <= late < colors.size
  require dyes.allows(colors), dyes.are_all_routes(routes, colors[early])
  claim colors[late] < dyes.size and routes[colors[late]] is not none

  if early < late { later_color_has_route(dyes, routes, colors, early, late - 1) }
}

test "a route takes the fewest baths, and only goes the way that the table does" {
  dyes = Table { size: 5, pairs: Set.of([(1, 0), (2, 1), (3, 2), (3, 1), (1, 4)]) }
  expect dyes.routes_from(0) == [[0], [0, 1], [0, 1, 2], [0, 1, 3], none]
  expect dyes.routes_from(3) == [none, none, none, [3], none]
}
