import random
import ./fields { Cut }
import ./model
import ./motif { Motif }
import ./samples { Sample }

// Goes through every row of every field, and measures the motif that's there.
fn crowding_seen(sample: Sample) -> List<Text> {
  var drawn = Map<(Size, Int, Int), Int>(), counts = Map<(Text, Text), Int>()
  for placed in sample.copies() {
    place = model.cell_at(sample.design, placed.center).place
    percent = sample.pose_of(placed).percent

    // Both the wrapping and the measuring go by short straight steps, and so fall a little short.
    expect -0.4 < percent - percent.round() < 0.01
    drawn[(placed.band, place.field, place.row)] =
      percent.round().to_int() else panic("it's finite")
  }

  for index, band in sample.design.bands {
    for field in 0..model.field_count(band.division) {
      motif = band.motifs[field % band.motifs.size] else continue
      for row in 0..band.rows {
        label = "band {index + 1}{if band.rows > 1 { ", row {row + 1}" } else { "" }}, {motif.name}"
        match drawn.get((index, field, row)) {
          some(100) => {}
          some(percent) => {
            expect motif.least <= percent < 100
            counts.increment((label, "shrunk to {percent}%{ending_for(motif, percent)}"))
          }
          none => counts.increment((label, "dropped"))
        }
      }
    }
  }

  counts.map(((label, fate), count) => "   - {label}: {count} {fate}")
}

// A sample's stylus is as wide as the hook's line, and 62.5% as wide as the flag's dot.
fn ending_for(drawn: Motif, percent: Int) -> Str {
  is_kept = drawn.stylus > 0.0 and (drawn.name == "hook" or percent <= 62)
  if is_kept { ", fine shapes kept at stylus width" } else { "" }
}

fn expect_crowding_told(sample: Sample) {
  told =
    crowding(sample.layout.crowded).trim_prefix("\nCrowded motifs:\n").lines().map(line => "{line}")
  expect told.sorted() == crowding_seen(sample).sorted()
}

test "the percent and the count that are reported for a row are what's drawn there" (
  seed: u32,
  cut: Cut,
) {
  expect_crowding_told(Sample.random(seed, cut))
}

test "copies in one row that shrink by different amounts are each reported" {
  expect_crowding_told(Sample.mixed(each(Cut.all)))
}

test "just the copies that have a shape at stylus width are reported so" (seed: u32, cut: Cut) {
  expect_crowding_told(Sample.random(seed, cut).with_stylus())
}

// The grounds can be had with a bath each, in a shuffled order, and the rest of the table is
// random. Spare dyes are of no use, but make the search give up sooner.
test "a plan has the fewest baths and dabs, or says that it may not" (seed: u32, has_dab: Bool) {
  var rng = random.new(seed)
  (used, spare) = if rng.chance(0.3) { (rng.between(1, 9), 3) } else { (rng.between(10, 18), 300) }
  names: List<Text> = List.filled_by(used, at => "d{at}")
  var chain = copy names
  rng.shuffle(edit chain)
  chain.insert(0, "white")

  var text = "egg 58 by 44\nshell white #fff\nlines white width 0.6\n"
  for name in names {
    place = chain.find(name) else panic("it's in the chain")
    others = chain.filter(_ => rng.chance(0.5))
    text.add("dye {name} #c00 covers {chain[place - 1]} bleach {others.join(" ")}\n")
  }

  for name in ["bleach", "green"] { text.add("dye {name} #eee covers {names.join(" ")}\n") }
  for at in 0..spare { text.add("dye spare{at} #000 covers spare{at}\n") }
  text.add("dab green\nmotif bud\ndot green 0,0 width 1\n")
  text.add("band to 100% in 18 panels\nground {names.join(" ")}\n")
  if has_dab { text.add("motifs bud") }

  sample = Sample.of(text)
  palette = sample.design.palette
  printed = instructions(sample.plan(), palette)
  head = printed.cut_text("\n\n").0.lines()
  is_warned = head.last() == "This order may not be the shortest."
  expect is_warned == (head[0].count(" > ") > used)
  expect head.size == 1 + Int(has_dab) + Int(is_warned)
  if used + spare + 2 <= 14 { expect not is_warned }
}
