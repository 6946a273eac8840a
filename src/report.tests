import ./fields { Cut }
import ./model
import ./motif { Motif }
import ./samples { Sample }

// Goes through every row of every field, and measures the motif that's there.
fn crowding_seen(sample: Sample) -> List<Text> {
  var drawn = Map<(Size, Int, Int), Int>(), counts = Map<(Text, Text), Int>()
  for placed in sample.copies() {
    place = model.cell_at(sample.design, placed.center).place
    percent = sample.pose_of(placed).percent

    // Both the wrapping and the measuring go by short straight steps, and so fall a little short.
    expect -0.4 < percent - percent.round() < 0.01
    drawn[(placed.band, place.field, place.row)] =
      percent.round().to_int() else panic("it's finite")
  }

  for index, band in sample.design.bands {
    for field in 0..model.field_count(band.division) {
      motif = band.motifs[field % band.motifs.size] else continue
      for row in 0..band.rows {
        label = "band {index + 1}{if band.rows > 1 { ", row {row + 1}" } else { "" }}, {motif.name}"
        match drawn.get((index, field, row)) {
          some(100) => {}
          some(percent) => {
            expect motif.least <= percent < 100
            counts.increment((label, "shrunk to {percent}%{ending_for(motif, percent)}"))
          }
          none => counts.increment((label, "dropped"))
        }
      }
    }
  }

  counts.map(((label, fate), count) => "   - {label}: {count} {fate}")
}

// A sample's stylus is as wide as the hook's line, and 62.5% as wide as the flag's dot.
fn ending_for(drawn: Motif, percent: Int) -> Str {
  is_kept = drawn.stylus > 0.0 and (drawn.name == "hook" or percent <= 62)
  if is_kept { ", fine shapes kept at stylus width" } else { "" }
}

fn expect_crowding_told(sample: Sample) {
  told =
    crowding(sample.layout.crowded).trim_prefix("\nCrowded motifs:\n").lines().map(line => "{line}")
  expect told.sorted() == crowding_seen(sample).sorted()
}

test "the percent and the count that are reported for a row are what's drawn there" (
  seed: u32,
  cut: Cut,
) {
  expect_crowding_told(Sample.random(seed, cut))
}

test "copies in one row that shrink by different amounts are each reported" {
  expect_crowding_told(Sample.mixed(each(Cut.all)))
}

test "just the copies that have a shape at stylus width are reported so" (seed: u32, cut: Cut) {
  expect_crowding_told(Sample.random(seed, cut).with_stylus())
}
