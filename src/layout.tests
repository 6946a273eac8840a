import vectors { vec2 }
import ./fields { Cut }
import ./figures { turned }
import ./model { Cell }
import ./samples { Sample }
import ./view { View }

const opening = """
  egg 58 by 44
  shell white #fff
  dye red #c00 covers white
  dye blue #00c covers white
  lines white width 0.6
  motif spot least 40%
    dot blue 0,0 width 6
  """

fn design_of(bands: Str) -> Design { design.read("{opening}\n{bands}") }

test "fields take grounds and motifs in rotation" {
  layout = lay_out(design_of("band to 100% in 6 panels\nground red white white\nmotifs spot -"))
  expect layout.areas.map(area => "{area.name}: {area.color} x{area.regions.size}") == [
    "band 1, red ground: 1 x2",
    "band 1, white ground: 0 x4",
    "band 1, spot, shape 1 (dot): 2 x3",
    "dividing lines: 0 x8",  // with a dot at each tip
  ]
  expect layout.crowded.is_empty()
}

test "a motif in an undivided band at either tip sits on that tip" {
  capped = design_of("band to 50%\nmotifs spot\nband to 100%\nmotifs spot")
  areas = lay_out(capped).areas
  expect areas[1].regions[0].all(spot => spot.down < 3.01)
  expect areas[3].regions[0].all(spot => spot.down > capped.egg.tip_to_tip() - 3.01)
}

test "a motif that's dropped everywhere leaves no area" {
  layout = lay_out(design_of("band to 5% in 8 panels\nmotifs spot\nband to 100%"))
  expect layout.areas.all(area => area.color == 0)
  expect layout.crowded
    == Map.of_pairs([(Crowding { band: 1, row: none, motif: "spot", scale: none }, 8)])
}

test "dots keep clear of the lines and each other, and each one that's changed is reported" {
  cut = each("spaces", "panels", "slants", "zigzags", "diamonds", "crosses", "stars")
  crowded = design_of("band to 40% in 3 {cut}\nmotifs spot\nrows 3\nband to 100%")
  (egg, layout) = (crowded.egg, lay_out(crowded))
  dots = layout.areas[1].regions.map(spots => spots.map(spot => egg.point_at(spot)))
  line_edges = layout.areas[2].regions.flat_map(spots => spots.map(spot => egg.point_at(spot)))

  // A dot's 32 points are evenly spaced, so 0 and 16 are opposite.
  discs = dots.map(dot => (dot[0].mix(dot[16], 0.5), (dot[0] - dot[16]).length() / 2.0))
  for at, (center, radius) in discs {
    expect 1.19 < radius < 3.0
    expect line_edges.all(point => (point - center).length() > radius + 0.3)
    expect discs[..at].all(other => (other.0 - center).length() > radius + other.1 + 0.8)
  }

  var dropped = 0, shrunk = 0
  for crowding, count in layout.crowded {
    if crowding.scale is none { dropped += count } else { shrunk += count }
  }

  expect discs.size + dropped == 3 * crowded.bands[0].division.fields().size

  // Points 8 and 24 are a dot's top and bottom, so this measures over the shell.
  expect layout.areas[1].regions.count(dot => not (dot[24].down - dot[8].down).is_near(6.0, 0.02))
    == shrunk
}

fn room_of(cell: Cell) -> (Size, Int, Int) { (cell.band, cell.place.field, cell.place.row) }

fn expect_motifs_apart(sample: Sample) {
  wanted = sample.design

  // Between two points that the fit tried, up to half of the gap can be lost.
  clear = (wanted.spacing.line_width + wanted.spacing.gap) / 2.0
  var taken = Set<(Size, Int, Int)>()
  for placed in sample.copies() {
    room = room_of(model.cell_at(wanted, placed.center))
    expect room.0 == placed.band and not taken.has(room)
    taken.add(room)
    for spots in placed.regions {
      // An outline may begin on any lap, but it would have to cross a border to reach another.
      home = model.cell_at(wanted, spots[0])
      expect room_of(home) == room
      for spot in spots {
        expect model.cells_around(wanted, spot, clear).all(cell => cell == home)
      }
    }
  }
}

test "each copy has a row of a field to itself, and keeps clear of its borders" (
  seed: u32,
  cut: Cut,
) {
  expect_motifs_apart(Sample.random(seed, cut))
}

test "two lopsided motifs at three turns keep apart in every cut" {
  sample = Sample.mixed(each(Cut.all))
  expect sample.copies().size >= 10
  expect_motifs_apart(sample)
}

test "a motif that goes more than halfway around a pointed tip stays in its field" {
  bands = "band to 65%\nband to 100% in 1 slants\nmotifs flag\nrows 3\nturns 120"
  expect_motifs_apart(Sample.of(samples.opening((60, 20, 30), "white width 0.48 gap 0.1") + bands))
}

test "motifs keep off the finest lines on the largest eggs" {
  egg = each((400, 400, 50), (400, 134, 70))
  bands = "band to 8% in 3 {each("panels", "slants", "zigzags")}\nmotifs flag hook\nturns 0 130 250\nband to 100%"
  sample = Sample.of(
    samples.opening(egg, "white width 0.1 gap 0.1").replace("least 20%", "least 1%") + bands
  )
  expect sample.copies().size >= 2
  expect_motifs_apart(sample)
}

fn expect_motifs_dealt(sample: Sample) {
  for placed in sample.copies() {
    (band, pose) = (sample.design.bands[placed.band], sample.pose_of(placed))
    field = model.cell_at(sample.design, placed.center).place.field
    expect band.motifs[field % band.motifs.size]?.name == placed.figure.name

    circles_off = (pose.turn - band.turns[field % band.turns.size]) / 360.0
    expect circles_off.is_near(circles_off.round(), 0.5 / 360.0) and not pose.is_mirrored
  }
}

test "each copy is the motif that its field was dealt, at its turn" (seed: u32, cut: Cut) {
  expect_motifs_dealt(Sample.random(seed, cut))
}

test "like fields share a fitting only if they have the same motif and turn" {
  expect_motifs_dealt(Sample.mixed(each(Cut.all)))
}

test "wide lines leave no bare holes where they meet at a tip" {
  wide = design.read("{opening.replace("0.6", "5")}\nband to 100% in 3 panels")
  end = each(View.top, View.bottom)
  shapes = dividing_lines(wide, 5.0).flat_map(line => end.project(wide.egg, line))
  for radius in [0.3, 1.0, 2.4] {
    for degrees in 0..360 by 10 {
      point = turned(vec2(0.0, radius), F64(degrees))
      expect shapes.any(corners => model.winding(corners, point) != 0)
    }
  }
}

test "the one motif of an undivided egg faces the front" {
  dot = lay_out(design_of("band to 100%\nmotifs spot")).areas[1].regions[0]

  // Point 8 is the dot's top.
  expect dot[8].around.to_degrees().is_near(0.0, 0.01)
}

test "a list's last entry changes the egg, or the list is refused for having too many" {
  (keyword, usual, last) = each(
    ("ground", "red", "blue"),
    ("motifs", "-", "pip"),
    ("motifs", "pip", "-"),
    ("turns", "0", "90"),
  )
  division = each("", "in {each(1, 3)} {each(Cut.all).name}")
  band = "motif pip least 1%\ndot blue 0,1 width 1\nband to 20%\nband to 80% {division}"
  rest = "rows {each(1, 2)}\n{if keyword == "turns" { "motifs pip" } else { "" }}\nband to 100%"
  fields = model.field_count(design_of("{band}\n{rest}").bands[1].division)

  entries = each(1, max(fields - 1, 1), fields, fields + 1, 2 * fields)
  list = "{band}\n{keyword} {"{usual} ".repeat(entries - 1)}"
  wanted = design_of("{list}{last}\n{rest}") catch e {
    expect entries > fields and e.line == 12
    expect e.message.words().filter_map(word => word.to_int()) == [entries, fields]
    return
  }

  expect lay_out(wanted).areas != lay_out(design_of("{list}{usual}\n{rest}")).areas
}

test "copies that are kept at stylus width still keep clear of their borders" (
  seed: u32,
  cut: Cut,
) {
  expect_motifs_apart(Sample.random(seed, cut).with_stylus())
}

// Whether the area has all of a circle on the shell.
fn has_circle(egg: Egg, area: Area, center: Spot, width: F64) -> Bool {
  rim = egg.wrap(center, List.filled_by(24, at => turned(vec2(0.0, width / 2.0), 15.0 * F64(at))))
  patches = area.regions.map(spots => spots.map(spot => vec2(spot.around, spot.down)))
  rim
    .map(point => egg.spot_at(point))
    .all(spot => patches.any(corners => model.winding(corners, vec2(spot.around, spot.down)) != 0))
}

test "on the shell, a shrunk line, curl or dot is as wide as the stylus or as its share" {
  // Each shape goes through 0,0. A curl is drawn in straight steps, and its eighth ends there.
  shape = each("line red -3,-2 3,2", "dot red 0,0", "curl red -3.297,4.883 -3.297,0.883")
  (width, panels) = (each(0.6, 0.9, 1.5), each(4, 8, 12, 20, 40))
  wanted = design_of(
    "stylus 0.6\nmotif sun least 1%\ndot blue 0,0 width 20\n{shape} width {width}\n"
      + "band to 100% in {panels} panels\nmotifs sun"
  )
  layout = lay_out(wanted)
  percent = layout.crowded.keys().first()?.scale else 100
  expected = max(width * F64(percent) / 100.0, 0.6)

  downs = layout.areas[1].regions[0].map(spot => spot.down).sorted_by(down => down)
  center = Spot { down: (downs[0] + downs[downs.size - 1]) / 2.0, around: 0.0 }
  expect has_circle(wanted.egg, layout.areas[2], center, 0.98 * expected)
  expect not has_circle(wanted.egg, layout.areas[2], center, 1.03 * expected)
}

test "a shape that's covered in only the first rows stays under the later shapes in the others" {
  eye = "stylus 0.6\nmotif eye least 1%\ndot blue 0,0 width 8\ndot red 0,0 width 1\ndot white 0,0 width 0.6"
  layout = lay_out(design_of("{eye}\nband to 50% in 8 panels\nmotifs eye\nrows 4\nband to 100%"))
  expect layout.crowded.keys().filter(key => (key.scale else 0) <= 60).map(key => key.row) == [1]
  shapes = layout.areas.filter(area => area.kind is :shape)
  expect shapes.map(area => "{area.name} x{area.regions.size}") == [
    "band 1, eye, shape 1 (dot) x32",
    "band 1, eye, shape 2 (dot) x24",
    "band 1, eye, shape 3 (dot) x32",
  ]
}

type Panels = Int where 4 <= it <= 40

test "of nested dots, just those that come out wider than the next are laid out" (
  steps: [u8; 4],
  panels: Panels,
) {
  var tenths: List<Int> = [6]
  for step in steps { tenths.insert(0, tenths[0] + 1 + Int(step % 8)) }
  tenths.insert(0, 200)
  dots = tenths.map(width => "dot red 0,0 width {F64(width) / 10.0}\n").join("")
  layout = lay_out(
    design_of("stylus 0.6\nmotif eye least 1%\n{dots}band to 100% in {panels} panels\nmotifs eye")
  )
  percent = layout.crowded.keys().first()?.scale else 100
  microns = tenths.map(width => max(width * percent, 600)) + [0]
  for at in 0..tenths.size {
    is_laid = layout.areas.any(area => area.name == "band 1, eye, shape {at + 1} (dot)")

    // Beside a dot at stylus width, a rim of 0.02 to 0.05 mm may go either way. Elsewhere, so may
    // one that would be under 0.05 mm at full size.
    extra = microns[at] - microns[at + 1]
    is_near_stylus = percent < 100 and at < tenths.size - 1 and microns[at] < 700
    if extra == 0 or (is_near_stylus and microns[at] <= 640) { expect not is_laid }
    if extra >= percent and not is_near_stylus { expect is_laid }
  }
}
