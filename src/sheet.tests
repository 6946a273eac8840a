import math { tau }
import vectors { vec2 }
import ./egg { Spot }
import ./fields { Cut }
import ./model
import ./samples { Figure, Sample }
import ./svg_reader { Drawing, between, cameras }
import ./words

fn Sample.svg(self) -> Text { draw(@design, @plan()) }

test "a decorator who goes only by the sheet gets the colors that she chose" {
  shown =
    Sample.seeds(each("white", "green", "black"), each("green", "orange"), each("white", "black"))
  rows = shown.svg().split_text("id=\"stage-").map(part => "{part}")[1..]
  for at, area in shown.plan().areas {
    for view in View.all {
      marker = "href='#{view.name}-{at}' fill='"
      var has = shown.design.palette.swatches[0], last_bath = has.name, times_waxed = 0
      for text in rows[..rows.size - 1] {
        paint = between(text, marker, "'")
        if text.contains(">wax now<") and paint == between(text, "height='16' fill='", "'") {
          times_waxed += 1
        } else {
          expect paint == "{has.color}"
        }

        last_bath = between(text, "dye the egg ", ".")
        if times_waxed == 0 {
          has = shown.design.palette.swatches.first_where(swatch => swatch.name == last_bath)
            else panic("no such dye")
        }
      }

      expect has == shown.design.palette.swatches[area.color]
      expect times_waxed == if has.name == last_bath { 0 } else { 1 }
      expect between(rows[rows.size - 1], marker, "'") == "{has.color}"
    }
  }
}

test "lines are penciled in until they're waxed" {
  shown = Sample.seeds("orange", "green", "black")
  expect shown.svg().count("#front-pencil") == 2
  expect shown.svg().count(">pencil only<") == 2
}

test "a color's name can't break the SVG" {
  shown = Sample.seeds("white", "black", "<bleach&>")
  expect shown.svg().contains("dye the egg &lt;bleach&amp;&gt;.")
}

test "a ground is one path, and each copy of a motif is its own" {
  shown = Sample.seeds("white", "green", "white")
  svg = shown.svg()
  expect between(svg, "id='right-0'", "</g>").count("<path") == 1
  expect between(svg, "id='right-1'", "</g>").count("<path") == 2
}

// A spot, with the area and the color that the design puts there.
data Probe { spot: Spot, area: Text, color: Text }

// Points of a motif, and its top shape at each. The second is where two shapes overlap.
table marks(figure: Figure) -> List<(F64, F64, Str, Str)> {
  :flag => [(1.2, 3.3, "shape 1 (polygon)", "gold"), (2.5, 6.5, "shape 2 (dot)", "green")]
  :hook => [(1.4, 3.2, "shape 1 (polygon)", "green"), (0.3, 0.6, "shape 2 (line)", "white"), (-6.0, -1.7, "shape 2 (line)", "white"), (1.0, -4.0, "shape 3 (petal)", "gold")]
}

fn motif_probes(shown: Sample) -> List<Probe> {
  egg = shown.design.egg
  shown.copies().flat_map(placed => {
    pose = shown.pose_of(placed)
    size = samples.unit_of(egg.length) * pose.percent / 100.0
    (sine, cosine) = (pose.turn.to_radians().sin(), pose.turn.to_radians().cos())
    marks(placed.figure).map(((x, y, shape, color)) => {
      flat = vec2(x * cosine + y * sine, y * cosine - x * sine).scale(size)
      area = "band {placed.band + 1}, {placed.figure.name}, {shape}"
      Probe { spot: egg.spot_at(egg.wrap(pose.center, [flat])[0]), area, color }
    })
  })
}

// Returns none if the spot is too near the edge of an area to tell.
fn probe_at(wanted: Design, spot: Spot) -> Probe? {
  (half, doubt) = (wanted.spacing.line_width / 2.0, wanted.egg.length / 500.0)
  if model.is_near_line(wanted, spot, half - doubt) {
    return Probe { spot, area: "dividing lines", color: wanted.palette.name(wanted.line_color) }
  }

  cell = model.cell_at(wanted, spot)
  if model.is_near_line(wanted, spot, half * 1.02 + doubt)
      or model.cells_around(wanted, spot, doubt).any(other => other != cell) {
    return none
  }

  grounds = wanted.bands[cell.band].grounds
  color = wanted.palette.name(grounds[cell.place.field % grounds.size])
  Probe { spot, area: "band {cell.band + 1}, {color} ground", color }
}

// Spreads spots over the egg by the golden angle, and keeps those that no motif reaches.
fn ground_and_line_probes(shown: Sample, count: Size) -> List<Probe> {
  egg = shown.design.egg
  discs = shown.copies().map(placed => {
    center = egg.point_at(placed.center)
    var reach = 0.0
    for spot in placed.regions.join([]) {
      reach = max(reach, (egg.point_at(spot) - center).length())
    }

    (center, reach + egg.length / 100.0)
  })

  spots = List.filled_by(count, at => Spot {
    down: egg.tip_to_tip() * (F64(at) + 0.5) / F64(count),
    around: tau * 0.381966 * F64(at + 1),
  })

  spots
    .filter(spot => discs.all(((center, reach)) => (egg.point_at(spot) - center).length() > reach))
    .filter_map(spot => probe_at(shown.design, spot))
}

data PrintedStep { heading: Text, areas: List<Text> }

fn steps_in(instructions: Str) -> List<PrintedStep> {
  var steps = List<PrintedStep>()
  for line in (instructions.cut_text("\n\n").1 else panic("the steps follow a gap")).lines() {
    match line.strip_prefix("   - ") {
      some(area) => steps[steps.size - 1].areas.push(area)
      none => steps.push(PrintedStep { heading: line, areas: [] })
    }
  }

  steps
}

// Follows the printed steps at each probe, and looks there in every picture that shows it.
fn expect_pictures_match_steps(shown: Sample, probes: [Probe]) {
  wanted = shown.design
  plan = shown.plan()
  steps = steps_in(report.instructions(plan, wanted.palette))
  drawing = Drawing.read(draw(wanted, plan))
  expect drawing.rows.map(each => each.heading) == steps.map(step => step.heading)

  paints = Map.of(wanted.palette.swatches, swatch => (swatch.name, "{swatch.color}"))
  ids = Map.of(paints.keys(), name => (name, paints.keys().find(name) else panic("it's a key")))
  for probe in probes {
    var color = "white", is_waxed = false, expected = List<Text>()
    for now, step in steps {
      keys = drawing.rows[now].legend
      if step.areas.has(probe.area) {
        var label = "wax now"
        if step.heading.contains(". Dab ") {
          dye = between(step.heading, ". Dab ", " on these and wax them")
          expect probe.area.contains(", shape ")
          expect wanted.palette.dyes.pairs.has((ids[dye], ids[color]))
          label = "dab {dye}, then wax"
          expect keys[label][1..] == [paints[dye]] and not keys.has("wax now")
          color = dye
        } else {
          is_before_dab =
            steps[now + 1].heading.contains(". Dab ") and not step.heading.contains("dye the egg ")
          expect step.heading.contains(
            "Wax what stays {color}{if is_before_dab { "." } else { "," }}"
          )
        }

        expect not is_waxed and not paints.values().has(keys[label][0])
        expected.push(keys[label][0])
        is_waxed = true
      } else {
        expect now == steps.size - 1
          or keys[if is_waxed { "already under wax" } else { "leave bare" }].has(paints[color])
        expected.push(paints[color])
      }

      if not is_waxed and step.heading.contains("dye the egg ") {
        color = between(step.heading, "dye the egg ", ".")
      }
    }

    expect color == probe.color
    for column, camera in cameras {
      point = camera.sees(wanted.egg, probe.spot) else continue
      here = drawing.groups_at(point)
      for now, each in drawing.rows {
        seen = each.pictures[column]
        top = seen.layers.last_where(
          layer => here.has(layer.group) and not is_pencil(layer.group, probe)
        )
        expect seen.caption == camera.caption and top?.paint == expected[now]
      }
    }
  }
}

// Pencil may run along the dividing lines, and nowhere else.
fn is_pencil(group: Str, probe: Probe) -> Bool {
  group.ends_with("-pencil") and probe.area == "dividing lines"
}

test "every picture shows wax just where the printed steps put it" (seed: u32, cut: Cut) {
  shown = Sample.random(seed, cut)
  expect_pictures_match_steps(shown, motif_probes(shown) + ground_and_line_probes(shown, 150))
}

test "each area of a busy egg is drawn in its own place, over those that it should cover" {
  shown = Sample.mixed(each(Cut.all))
  probes = motif_probes(shown) + ground_and_line_probes(shown, 600)
  expect Set.of(probes.map(probe => probe.area))
    == Set.of(shown.layout.areas.map(area => area.name))
  expect_pictures_match_steps(shown, probes)
}

test "wide lines are drawn at their width, right to the tips" {
  text = samples.opening(each((58, 44, 56), (60, 20, 70)), "black width 2.5")
  shown = Sample.of(
    text + "band to 100% in {each(1, 3)} {each("panels", "slants", "zigzags")}\nground red"
  )
  expect_pictures_match_steps(shown, ground_and_line_probes(shown, 1500))
}

test "no line, as it's drawn, lies over the edge of a motif" (seed: u32, cut: Cut) {
  shown = Sample.random(seed, cut)
  lines = shown.layout.areas.find_where(area => area.name == "dividing lines") else return
  drawing = Drawing.read(shown.svg())
  for camera in cameras {
    shapes = drawing.groups["{camera.caption}-{lines}"]
    for spot in shown.copies().flat_map(placed => placed.regions.join([])) {
      point = camera.sees(shown.design.egg, spot) else continue
      expect not shapes.any(shape => shape.covers(point))
    }
  }
}

test "the pictures are in reading order, and none covers another or runs off the sheet" {
  ball = Sample.of(
    samples.opening((40, 40, 50), "gold width 1") + "band to 100% in 2 panels\nground red"
  )
  drawing = Drawing.read(ball.svg())
  radius = F64(egg_length) / 2.0
  var bottom = 0.0
  for each in drawing.rows {
    var right = 0.0
    for seen in each.pictures {
      expect seen.center.x - radius > right and seen.center.y == each.pictures[0].center.y
      right = seen.center.x + radius
    }

    expect each.pictures[0].center.y - radius > bottom
    bottom = each.pictures[0].center.y + radius
    expect right < drawing.size.x and bottom < drawing.size.y
  }
}

// Each area is stroked in its own paint, so an edge with no fill beside it shows as a stray line.
fn expect_no_stray_lines(shape: Str, bands: Str) {
  shown = Sample.of(samples.opening((58, 44, 56), "white width 1") + "motif mark\n{shape}\n{bands}")
  drawing = Drawing.read(shown.svg())
  for camera in cameras {
    rim = drawing.groups["{camera.caption}-rim"][0]
    for at in 0..shown.layout.areas.size {
      for drawn in drawing.groups["{camera.caption}-{at}"] {
        expect drawn.stray_points().filter(point => rim.covers(point.scale(1.05))) == []
      }
    }
  }
}

test "a hook that covers a tip has no stray line to that tip" {
  hook = "polygon gold 12,12 12,-2 -2,-2 -2,2 8,2 8,12"
  expect_no_stray_lines(hook, "band to 40%\nmotifs mark\nband to 100%")
}

type Shift = Int where -6 <= it <= 6

test "every edge that's drawn borders its own area" (x: Shift, y: Shift, turn: u8, cut: Cut) {
  horseshoe = [(9, 9), (9, -9), (-9, -9), (-9, 9), (-2, 9), (-2, -2), (2, -2), (2, 9)]
  corners = horseshoe.map(corner => "{corner.0 + x},{corner.1 + y}").join(" ")
  bands =
    "band to 30%\nmotifs mark\nband to 70% in 2 {cut.name}\nmotifs mark\nband to 100%\nmotifs mark"
  for shape in ["polygon gold {corners}", "curl gold 0,14 {x},{y} width 4"] {
    expect_no_stray_lines("{shape} turn {turn}", bands)
  }
}

test "an egg with no dividing lines has no key for pencil" {
  plain = Sample.of(samples.opening((58, 44, 56), "black width 1") + "band to 100%\nground red")
  svg = plain.svg()
  expect svg.count(">pencil only<") == 0
}

test "a row's legend has just the paints that its pictures use" {
  bands = each("band to 100%", "band to 30%\nband to 100%") + each("", " in 3 {each(Cut.all).name}")
  lines = "{each("white", "gold", "black")} width 1"
  shown = Sample.of(samples.opening((58, 44, 56), lines) + "{bands}\nground red\nmotifs flag")
  expect_legends_match_pictures(shown)
}

fn expect_legends_match_pictures(shown: Sample) {
  drawing = Drawing.read(shown.svg())
  for each in drawing.rows[..drawing.rows.size - 1] {
    layers = each.pictures.flat_map(seen => seen.layers)
    used =
      layers.filter(layer => not drawing.groups[layer.group].is_empty()).map(layer => layer.paint)

    // A dab's key ends with its dye, which the pictures don't show until the next row.
    keys = each.legend.map((label, paints) => {
      paints.first_items(paints.size - Int(label.starts_with("dab "))).map(paint => "{paint}")
    })

    expect Set.of(keys.join([])) == Set.of(used)
  }
}

// Gold and green are dabbed before the only bath, after it, on either side of it, with no bath at
// all, and on a bath that no area keeps.
const dab_choices: List<(Str, Str, Str, Str)> = [
  ("white", "white", "red", "gold on white, green on white"),
  ("white red", "red", "red", "gold on red, green on red"),
  ("red", "white", "red white", "green on white, gold on red"),
  ("white", "white", "white", "gold on white, green on white"),
  ("red", "red", "white", "gold on red, green on red"),
]

test "the pictures and their legends follow the dabs, wherever those come" {
  (under_gold, under_green, ground, dabs) = each(dab_choices)
  opening = samples.opening((58, 44, 56), "{each("white", ground.cut(' ').0)} width 1")
    .replace("#f2b61d covers white", "#f2b61d covers {under_gold}")
    .replace("#3f9b4b covers white gold", "#3f9b4b covers {under_green}")
  shown = Sample.of(
    "{opening}dab green gold\nband to 100% in 4 panels\nground {ground}\nmotifs flag hook"
  )
  plan = shown.plan()
  expect report.instructions(plan, shown.design.palette).lines()[1] == "Dabs: {dabs}"
  expect_pictures_match_steps(shown, motif_probes(shown) + ground_and_line_probes(shown, 150))
  expect_legends_match_pictures(shown)
}

test "every picture shows dabs just where the printed steps put them" (seed: u32, cut: Cut) {
  var shown = Sample.random(seed, cut)
  shown.design.palette.read_dabs(words.lines_of("dab gold green")[0])
  expect_pictures_match_steps(shown, motif_probes(shown) + ground_and_line_probes(shown, 50))
}

test "a shrunk copy is drawn like one that was drawn small, with its fine shapes at stylus width" {
  shrunk = """
    stylus 0.4
    motif sun least 40%
      dot gold 0,0 width 20
      line white 2,-4 2,0 4,2 width 0.6 mirrored
      curl green 0,8 0,5 width 0.4 turn 10 times 3
      dot green 0,2 width 0.7
      dot white 0,-2 width 1.4
      petal white 6,0 6,4 width 0.3
      polygon white -6,0 -6.2,4 -6.4,0
    """
  small = """
    motif sun least 100%
      dot gold 0,0 width 10
      line white 1,-2 1,0 2,1 width 0.4 mirrored
      curl green 0,4 0,2.5 width 0.4 turn 10 times 3
      dot green 0,1 width 0.4
      dot white 0,-1 width 0.7
      petal white 3,0 3,2 width 0.15
      polygon white -3,0 -3.1,2 -3.2,0
    """
  expect sheet_of_suns(shrunk) == sheet_of_suns(small)
  expect sheet_of_suns(shrunk.trim_prefix("stylus 0.4")) != sheet_of_suns(small)
}

// There's room for a sun that's 10 across.
fn sheet_of_suns(sun: Str) -> Text {
  opening = samples.opening((44, 44, 50), "white width 0.6")
  shown = Sample.of("{opening}{sun}\nband to 100% in 12 panels\nground black\nmotifs sun")
  shown.svg()
}
