const sample = """
  egg 58 by 44
  shell white #ffffff
  dye green #00aa00 covers white
  dye orange #ff8800 covers green
  dye black #111111 covers orange
  dye <bleach&> #eeeedd covers black
  lines LINES width 0.6
  motif seed
    dot SEED 0,0 width 5
  band to 100% in 2 panels
    ground GROUND white
    motifs seed
  """

fn planned(lines: Str, seed: Str, ground: Str) -> (Design, Plan) {
  wanted =
    design.read(sample.replace("LINES", lines).replace("SEED", seed).replace("GROUND", ground))
  plan = Plan(wanted.palette.dyes, layout.lay_out(wanted).areas)
  (wanted, plan)
}

fn between(text: Str, before: Str, after: Str) -> Text {
  (text.cut_text(before).1 else panic("the sheet lacks a part")).cut_text(after).0
}

test "a decorator who goes only by the sheet gets the colors that she chose" {
  (wanted, plan) =
    planned(each("white", "green", "black"), each("green", "orange"), each("white", "black"))
  rows = draw(wanted, plan).split_text("id=\"stage-").map(part => "{part}")[1..]
  for at, area in plan.areas {
    for view in View.all {
      marker = "href='#{view.name}-{at}' fill='"
      var has = wanted.palette.swatches[0], last_bath = has.name, times_waxed = 0
      for text in rows[..rows.size - 1] {
        shown = between(text, marker, "'")
        if text.contains(">wax now<") and shown == between(text, "height='16' fill='", "'") {
          times_waxed += 1
        } else {
          expect shown == "{has.color}"
        }

        last_bath = between(text, "dye the egg ", ".")
        if times_waxed == 0 {
          has = wanted.palette.swatches.first_where(swatch => swatch.name == last_bath)
            else panic("no such dye")
        }
      }

      expect has == wanted.palette.swatches[area.color]
      expect times_waxed == if has.name == last_bath { 0 } else { 1 }
      expect between(rows[rows.size - 1], marker, "'") == "{has.color}"
    }
  }
}

test "wax on a dark egg is drawn in a bright color" {
  (wanted, plan) = planned("white", "black", "<bleach&>")
  expect wax_color(wanted, plan, 0) == soot
  expect markers.has(wax_color(wanted, plan, 3))
}

test "lines are penciled in until they're waxed" {
  (wanted, plan) = planned("orange", "green", "black")
  expect draw(wanted, plan).count("#front-pencil") == 2
  expect draw(wanted, plan).count(">pencil only<") == 2
}

test "pencil is dark on a light egg, and light on a dark one" {
  (wanted, plan) = planned("<bleach&>", "green", "black")
  expect pencil_color(wanted, plan, 0) == pencils[0] and pencil_color(wanted, plan, 3) == pencils[1]
}

test "a color's name can't break the SVG" {
  (wanted, plan) = planned("white", "black", "<bleach&>")
  expect draw(wanted, plan).contains("dye the egg &lt;bleach&amp;&gt;.")
}

test "a ground is one path, and each copy of a motif is its own" {
  (wanted, plan) = planned("white", "green", "white")
  svg = draw(wanted, plan)
  expect between(svg, "id='right-0'", "</g>").count("<path") == 1
  expect between(svg, "id='right-1'", "</g>").count("<path") == 2
}
