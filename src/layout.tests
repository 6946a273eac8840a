const opening = """
  egg 58 by 44
  shell white #fff
  dye red #c00 covers white
  dye blue #00c covers white
  lines white width 0.6
  motif spot least 40%
    dot blue 0,0 width 6
  """

fn design_of(bands: Str) -> Design { design.read("{opening}\n{bands}") }

test "fields take grounds and motifs in rotation" {
  layout = lay_out(design_of("band to 100% in 6 panels\nground red white white\nmotifs spot -"))
  expect layout.areas.map(area => "{area.name}: {area.color} x{area.regions.size}") == [
    "band 1, red ground: 1 x2",
    "band 1, white ground: 0 x4",
    "band 1, spot, shape 1 (dot): 2 x3",
    "dividing lines: 0 x6",
  ]
  expect layout.crowded.is_empty()
}

test "a motif in an undivided band at either tip sits on that tip" {
  capped = design_of("band to 50%\nmotifs spot\nband to 100%\nmotifs spot")
  areas = lay_out(capped).areas
  expect areas[1].regions[0].all(spot => spot.down < 3.01)
  expect areas[3].regions[0].all(spot => spot.down > capped.egg.tip_to_tip() - 3.01)
}

test "a motif that's dropped everywhere leaves no area" {
  layout = lay_out(design_of("band to 5% in 8 panels\nmotifs spot\nband to 100%"))
  expect layout.areas.all(area => area.color == 0)
  expect layout.crowded
    == Map.of_pairs([(Crowding { band: 1, row: none, motif: "spot", scale: none }, 8)])
}

test "fields that the lines would cover are refused" {
  bands = each("band to 100% in 300 panels", "band to 0.1%\nband to 100%")
  expect lay_out(design_of(bands)) fails Mistake { line: some(8), .. }
}

test "dots keep clear of the lines and each other, and each one that's changed is reported" {
  cut = each("spaces", "panels", "slants", "zigzags", "diamonds", "crosses", "stars")
  crowded = design_of("band to 40% in 3 {cut}\nmotifs spot\nrows 3\nband to 100%")
  (egg, layout) = (crowded.egg, lay_out(crowded))
  dots = layout.areas[1].regions.map(spots => spots.map(spot => egg.point_at(spot)))
  line_edges = layout.areas[2].regions.flat_map(spots => spots.map(spot => egg.point_at(spot)))

  // A dot's 32 points are evenly spaced, so 0 and 16 are opposite.
  discs = dots.map(dot => (dot[0].mix(dot[16], 0.5), (dot[0] - dot[16]).length() / 2.0))
  for at, (center, radius) in discs {
    expect 1.19 < radius < 3.0
    expect line_edges.all(point => (point - center).length() > radius + 0.3)
    expect discs[..at].all(other => (other.0 - center).length() > radius + other.1 + 0.8)
  }

  var dropped = 0, shrunk = 0
  for crowding, count in layout.crowded {
    if crowding.scale is none { dropped += count } else { shrunk += count }
  }

  expect discs.size + dropped == 3 * crowded.bands[0].division.fields().size

  // Points 8 and 24 are a dot's top and bottom, so this measures over the shell.
  expect layout.areas[1].regions.count(dot => not (dot[24].down - dot[8].down).is_near(6.0, 0.02))
    == shrunk
}
