// Reads a design file. README.md describes its lines.
import ./dyes { ColorId, shell }
import ./egg { Egg }
import ./fields { Cut, Division }
import ./figures { Figure, Symmetry }
import ./fit { Spacing }
import ./hidden { find_hidden_layer }
import ./motif { Layer, Motif }
import ./palette { Palette }
import ./words { Line, Mistake }

// One repeat for each degree is finer than any stylus.
const max_repeats = 360

// The band's fields take their ground, their motif and its turn from these lists, in rotation.
pub data Band {
  line: Int,
  division: Division,
  grounds: List<ColorId> = [shell],
  motifs: List<Motif?> = [none],
  turns: List<F64> = [0.0],
  rows: Size = 1,
}

// Field n gets entry n of each list, so then no entry goes unused.
spec fn Band.has_a_field_for_each_entry(self) -> Bool {
  count = @division.field_count()
  @grounds.size <= count and @motifs.size <= count and @turns.size <= count
}

// The bands run from the top tip to the bottom one, and leave nothing out.
pub data Design {
  egg: Egg,
  palette: Palette,
  line_color: ColorId,
  spacing: Spacing,
  bands: List<Band>,
}

pub fn Design.has_lines(self) -> Bool {
  @bands.size > 1 or @bands.any(band => band.division.cut.has_lines())
}

type Heading = egg | shell | dye | lines | motif | band | dab | stylus

// A line that begins with a heading, and those that belong to it.
data Block { heading: Heading, head: Line, body: List<Line> }

pub fn read(text: Str) -> Design {
  claim if succeeds {
    every band in result.bands { band.has_a_field_for_each_entry() }
  }

  blocks = blocks_of(text)
  egg = read_egg(only(blocks, :egg))
  dye_lines = blocks.filter(block => block.heading is :dye).map(block => block.head)
  var palette = Palette.read(only(blocks, :shell), dye_lines)
  if at_most_one(blocks, :dab) is some(line) { palette.read_dabs(line) }
  stylus = if at_most_one(blocks, :stylus) is some(line) { read_stylus(line) } else { 0.0 }
  (line_color, spacing) = read_lines(only(blocks, :lines), palette, stylus)
  bands = read_bands(blocks, egg, palette, read_motifs(blocks, palette, stylus))
  Design { egg, palette, line_color, spacing, bands }
}

fn blocks_of(text: Str) -> List<Block> {
  var blocks = List<Block>()
  for line in words.lines_of(text) {
    if Heading.from_name(line.keyword) is some(heading) {
      blocks.push(Block { heading, head: line, body: [] })
    } else if blocks.last()?.heading is some(:motif | :band) {
      blocks[blocks.size - 1].body.push(line)
    } else {
      fail line.mistake(none_of(Heading.all.map(heading => heading.name), line.keyword))
    }
  }

  blocks
}

fn none_of(choices: [Str], found: Str) -> Text {
  "expected one of {choices.join(", ")}, but found '{found}'"
}

fn only(blocks: [Block], heading: Heading) -> Line {
  at_most_one(blocks, heading)
    else fail Mistake { line: none, message: "the design has no '{heading.name}' line" }
}

fn at_most_one(blocks: [Block], heading: Heading) -> Line? {
  found = blocks.filter(block => block.heading == heading)
  if found.size > 1 {
    fail found[1].head.mistake("there's already a line for '{heading.name}'")
  }

  found.first()?.head
}

// egg LENGTH by WIDTH [widest N%]
fn read_egg(take line: Line) -> Egg {
  length = line.measure(:length)
  line.demand("by")
  width = line.measure(:length)
  widest = if line.accept("widest") { line.measure(:widest) } else { 55.0 }
  line.finish()

  // A third of the length may have been rounded up.
  if not (length / 3.0 - 1e-9 <= width <= length) {
    fail line.mistake("an egg's width is from a third of its length to all of it")
  }

  Egg(length, width, widest / 100.0)
}

// stylus MM
fn read_stylus(take line: Line) -> F64 {
  width = line.measure(:length)
  line.finish()
  width
}

// lines COLOR width MM [gap MM]
fn read_lines(take line: Line, palette: Palette, stylus: F64) -> (ColorId, Spacing) {
  color = read_color(edit line, palette)
  line_width = read_pen_width(edit line, stylus)
  gap = if line.accept("gap") { line.measure(:length) } else { 0.4 }
  line.finish()
  (color, Spacing { line_width, gap })
}

fn read_color(edit line: Line, palette: Palette) -> ColorId {
  name = line.word("a color's name")
  palette.find(name, line)
}

fn read_width(edit line: Line) -> F64 {
  line.demand("width")
  line.measure(:length)
}

// The width of something that's laid in one stroke of the stylus.
fn read_pen_width(edit line: Line, stylus: F64) -> F64 {
  width = read_width(edit line)
  if width < stylus {
    fail line.mistake("a width of {width} is finer than the stylus, which lays {stylus}")
  }

  width
}

// motif NAME [least N%]
fn read_motifs(blocks: [Block], palette: Palette, stylus: F64) -> List<Motif> {
  var motifs = List<Motif>()
  for block in blocks.filter(block => block.heading is :motif) {
    var head = copy block.head
    name = head.word("a name")
    least = if head.accept("least") { head.whole(100, "%") } else { 50 }
    head.finish()
    if name == "-" {
      fail head.mistake("'-' stands for no motif, so it can't be one's name")
    }

    if motifs.any(other => other.name == name) {
      fail head.mistake("there's already a motif named '{name}'")
    }

    if block.body.is_empty() { fail head.mistake("this motif has no shapes") }

    layers = block.body.map(line => read_layer(line, palette, stylus))
    motif = Motif(name, least, layers, stylus)
    if find_hidden_layer(motif) is some(at) {
      fail block.body[at].mistake(
        "none of this shape would show: it's flat, or later shapes cover it"
      )
    }

    motifs.push(motif)
  }

  motifs
}

table Shape | takes: Str {
  polygon   | "three or more points"
  line      | "two or more points"
  dot       | "one point"
  petal     | "two points"
  curl      | "two points"
}

// SHAPE COLOR X,Y... [width MM] [mirrored] [turn DEGREES] [times N]
fn read_layer(take line: Line, palette: Palette, stylus: F64) -> Layer {
  shape = Shape.from_name(line.keyword)
    else fail line.mistake(none_of(Shape.all.map(each => each.name), line.keyword))
  color = read_color(edit line, palette)
  points = line.points()
  figure: Figure = match shape {
    :polygon if points.size >= 3 => :polygon(points)
    :line if points.size >= 2 => :line(points, read_pen_width(edit line, stylus))
    :dot if points.size == 1 => :dot(points[0], read_pen_width(edit line, stylus))
    :petal if points.size == 2 => :petal(points[0], points[1], read_width(edit line))
    :curl if points.size == 2 => :curl(points[0], points[1], read_pen_width(edit line, stylus))
    else => fail line.mistake("a {shape.name} takes {shape.takes}, written like 3,-1.5")
  }

  is_mirrored = line.accept("mirrored")
  turn = if line.accept("turn") { line.measure(:angle) } else { 0.0 }
  times = if line.accept("times") { line.whole(max_repeats) } else { 1 }
  line.finish()
  Layer(shape.name, color, figure, Symmetry { is_mirrored, turn, times })
}

// band to N% [in N CUT]
fn read_bands(blocks: [Block], egg: Egg, palette: Palette, motifs: [Motif]) -> List<Band> {
  claim if succeeds {
    every band in result { band.has_a_field_for_each_entry() }
  }

  var bands = List<Band>(), start = 0.0
  for block in blocks.filter(block => block.heading is :band) {
    var head = copy block.head
    head.demand("to")
    end = head.measure(:band_end)
    if end <= start {
      fail head.mistake("this band has to end below {start}%, where it begins")
    }

    (count, cut) = read_cut(edit head)
    head.finish()

    (top, bottom) = (egg.tip_to_tip() * (start / 100.0), egg.tip_to_tip() * (end / 100.0))
    var band = Band { line: head.number, division: Division { top, bottom, cut, count } }
    for at, line in block.body {
      invariant band.has_a_field_for_each_entry()

      if block.body[..at].any(earlier => earlier.keyword == line.keyword) {
        fail line.mistake("this band already has a line for '{line.keyword}'")
      }

      band.read_setting(line, palette, motifs)
    }

    bands.push(band)
    start = end
  }

  if start < 100.0 {
    fail Mistake { line: bands.last()?.line, message: "the bands have to go on to 100%" }
  }

  bands
}

fn read_cut(edit line: Line) -> (Int, Cut) {
  if not line.accept("in") { return (1, :spaces) }
  count = line.whole(max_repeats)
  name = line.word("a cut, such as panels")
  cut = Cut.from_name(name) else fail line.mistake(none_of(Cut.all.map(each => each.name), name))
  (count, cut)
}

fn Band.read_setting(edit self, take line: Line, palette: Palette, motifs: [Motif]) {
  claim if succeeds { @has_a_field_for_each_entry() }

  match line.keyword {
    "ground" => @grounds = line.words("a color's name").map(name => palette.find(name, line))
    "motifs" => @motifs = line.words("a motif's name").map(name => find_motif(motifs, name, line))
    "rows" => @rows = line.whole(max_repeats)
    "turns" => {
      @turns = [line.measure(:angle)]
      while not line.is_finished() { @turns.push(line.measure(:angle)) }
    }
    else => fail line.mistake(none_of(["ground", "motifs", "rows", "turns"], line.keyword))
  }

  line.finish()

  // The earlier lists have passed this test, so one that's too long is this line's.
  entries = max(@grounds.size, max(@motifs.size, @turns.size))
  count = @division.field_count()
  if entries > count {
    noun = if count == 1 { "field" } else { "fields" }
    fail line.mistake(
      "'{line.keyword}' has {entries} entries, but this band has only {count} {noun}"
    )
  }
}

fn find_motif(motifs: [Motif], name: Str, line: Line) -> Motif? {
  if name == "-" { return none }
  found = motifs.first_where(motif => motif.name == name)
    else fail line.mistake("there's no motif named '{name}'")
  found
}
