const sample = """
  egg 58 by 44 widest 56%
  shell white #fff
  dye red #c00 covers white
  lines white width 0.6 gap 0.3
  motif seed least 40%
    petal white 0,1 0,4 width 2 mirrored turn 10 times 3
  band to 25%
  band to 100% in 6 zigzags
    ground red white
    motifs seed -
    turns 0 180
    rows 2
  """

test "a design is read" {
  design = read(sample)
  expect design.egg == Egg(58.0, 44.0, 0.56)
  expect design.spacing == Spacing { line_width: 0.6, gap: 0.3 }

  [cap, band] = design.bands else panic("expected two bands")
  whole = design.egg.tip_to_tip()
  expect cap == Band {
    line: 7,
    division: Division { top: 0.0, bottom: whole / 4.0, cut: :spaces, count: 1 },
  }

  expect band.division == Division { top: whole / 4.0, bottom: whole, cut: :zigzags, count: 6 }
  expect band.grounds == [1, 0] and band.turns == [0.0, 180.0] and band.rows == 2
  expect band.motifs is [some(seed), none]
    and seed.least == 40
    and seed.layers[0].outlines.size == 6
}

fn complaint(before: Str, after: Str) -> Text {
  _ = read(sample.replace(before, after)) catch e { return "{e.line else 0}: {e.message}" }
  "none"
}

test "a mistake is reported with its line" {
  expect complaint("egg 58", "// 58") == "0: the design has no 'egg' line"
  expect complaint("58 by 44", "44 by 58")
    == "1: an egg's width is from a third of its length to all of it"
  expect complaint("56%", "56") == "1: expected the widest place, from 30% to 70%, but found '56'"
  expect complaint("#c00", "#c008") == "3: expected a color such as #c81e1e, but found '#c008'"
  expect complaint("dye red", "dye white") == "3: there's already a color named 'white'"
  expect complaint("dye red", "shell red") == "3: there's already a line for 'shell'"
  expect complaint("covers white", "covers pink") == "3: there's no color named 'pink'"
  expect complaint("0,1 0,4", "0,1") == "6: a petal takes two points, written like 3,-1.5"
  expect complaint("0,1 0,4", "0,1 0,1").starts_with("6: none of this shape would show")
  expect complaint("to 25%", "to 100%") == "8: this band has to end below 100%, where it begins"
  expect complaint("to 100%", "to 90%") == "8: the bands have to go on to 100%"
  expect complaint("in 6", "in 0") == "8: expected a whole number from 1 to 360, but found '0'"
  expect complaint("zigzags", "waves").starts_with("8: expected one of spaces, panels,")
  expect complaint("seed -", "weed") == "10: there's no motif named 'weed'"
  expect complaint("rows 2", "ground red") == "12: this band already has a line for 'ground'"
  expect complaint("rows 2", "rows 2 3") == "12: didn't expect '3'"
}

test "an egg of 58.2 by 19.4 is read" { expect complaint("58 by 44", "58.2 by 19.4") == "none" }

test "the slimmest egg is a third as wide as it's long, at every size" {
  for tenths in 2..=1333 {
    length = (F64(3 * tenths) / 10.0).to_fixed(1)
    for (short, is_allowed) in [(0.0, true), (0.001, false)] {
      width = (F64(tenths) / 10.0 - short).to_fixed(3)
      expect (complaint("58 by 44", "{length} by {width}") == "none") == is_allowed
    }
  }
}

test "the band with the most fields takes an entry for each, and no more" {
  stars = "band to 25% in 360 stars\nturns {"0 ".repeat(2880)}"
  expect complaint("band to 25%", stars) == "none"
  expect complaint("band to 25%", stars + "0")
    == "8: 'turns' has 2881 entries, but this band has only 2880 fields"
}

test "a dab line can be anywhere that a dye line can, even before its dyes" {
  next = each("egg 58", "dye red", "motif seed", "band to 25%", "band to 100%")
  expect read(sample.replace(next, "dab red\n{next}")).palette.dyes.dabbable.keys() == [1]
  expect read("{sample}\ndab red").palette.dyes.dabbable.keys() == [1]
  expect read(sample).palette.dyes.dabbable.is_empty()
}

test "a dab line names one to six dyes, once each, and there's only one such line" {
  six = "a b c d e f".words().map(name => "dye {name} #000 covers white\n").join("")
  expect complaint("lines", "{six}dab a b c d e f\nlines") == "none"
  expect complaint("lines", "{six}dab a b c d e f red\nlines")
    == "10: at most 6 dyes can be dabbed, but this line has 7"
  expect complaint("lines", "dab\nlines") == "4: expected a dye's name, but the line ends"
  expect complaint("lines", "dab red pink\nlines") == "4: there's no color named 'pink'"
  expect complaint("lines", "dab white\nlines") == "4: 'white' is the shell's color, and not a dye"
  expect complaint("lines", "dab red red\nlines") == "4: 'red' is on this line twice"
  expect complaint("lines", "dab red\ndab red\nlines") == "5: there's already a line for 'dab'"
}

test "a stylus line has one length, and there's only one such line" {
  expect complaint("lines", "stylus 0.1\nlines") == "none"
  expect complaint("lines", "stylus\nlines")
    == "4: expected a length in millimeters, but the line ends"
  for bad in ["fine", "0.09", "401", "0", "-1", "nan", "0.4mm"] {
    expect complaint("lines", "stylus {bad}\nlines")
      == "4: expected a length in millimeters, from 0.1 to 400, but found '{bad}'"
  }

  expect complaint("lines", "stylus 0.4 mm\nlines") == "4: didn't expect 'mm'"
  expect complaint("lines", "stylus 0.4\nstylus 0.4\nlines")
    == "5: there's already a line for 'stylus'"
}

test "a stylus line counts anywhere that a dye line can be" {
  next = each("egg 58", "dye red", "motif seed", "band to 25%", "band to 100%", "// end")
  text = "{sample}\n// end".replace(next, "stylus 0.61\n{next}")
  at = text.lines().find_where(line => line.starts_with("lines")) else panic("it has that line")
  expect read(text) fails Mistake { .. }
  _ = read(text) catch e { expect e.line == at + 1 }
  expect read(text.replace("0.61", "0.6")).spacing.line_width == 0.6
}

test "a line, a curl or a dot can't be finer than the stylus, even in a motif that isn't used" {
  (shape, is_refused) = each(
    ("line red 0,0 0,3", true),
    ("curl red 0,3 0,0", true),
    ("dot red 0,0", true),
    ("petal red 0,0 0,3", false),
  )
  refusal = "5: a width of 0.39 is finer than the stylus, which lays 0.4"
  expect complaint("lines", "motif spare\n{shape} width 0.39\nstylus 0.4\nlines")
    == if is_refused { refusal } else { "none" }
  expect complaint("lines", "motif spare\n{shape} width 0.40\nstylus 0.4\nlines") == "none"
}
