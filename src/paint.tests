import ./samples { Sample }

test "pencil is dark on a light egg, and light on a dark one" {
  shown = Sample.seeds("<bleach&>", "green", "black")
  expect pencil_color(shown.design, shown.plan(), 0) == pencils[0]
    and pencil_color(shown.design, shown.plan(), 3) == pencils[1]
}

test "wax on a dark egg is drawn in a bright color" {
  shown = Sample.seeds("white", "black", "<bleach&>")
  expect wax_color(shown.design, shown.plan(), 0) == soot
  expect markers.has(wax_color(shown.design, shown.plan(), 3))
}

// An egg that takes these colors in turn, with a panel of each, and then one more bath.
fn striped(paints: [Color]) -> Sample {
  var text = "egg 58 by 44\nshell c0 {paints[0]}\nlines c0 width 0.5\n", names = "c0"
  for at, paint in paints[1..] + [rgb(0, 0, 0)] {
    text.add("dye c{at + 1} {paint} covers c{at}\n")
    names.add(" c{at + 1}")
  }

  Sample.of("{text}band to 100% in {paints.size + 1} spaces\nground {names}")
}

test "new wax stands out on a brown egg that has been lime, turquoise, pink and blue" {
  paints = [
    rgb(255, 255, 255),
    rgb(127, 255, 0),
    rgb(0, 229, 255),
    rgb(255, 0, 204),
    rgb(41, 41, 255),
    rgb(43, 29, 18),
  ]
  shown = striped(paints)
  expect contrast(wax_color(shown.design, shown.plan(), 5), paints) > 0.1
}

test "new wax stands out from the egg and the pencil, even if each bath is the last wax's color" (
  start: [(u8, u8, u8); 3],
) {
  var paints = start.map(((red, green, blue)) => rgb(red, green, blue))
  while paints.size <= 20 {
    shown = striped(paints)
    new_wax = wax_color(shown.design, shown.plan(), paints.size - 1)
    expect contrast(new_wax, paints + pencils) > 0.1
    paints.push(new_wax)
  }
}

test "new wax stands out from the dabs, even if each is the last wax's color" {
  var dyes = "", dots = "", names = "", paints: List<Color> = [rgb(255, 255, 255)], next = soot
  for at in 1..=6 {
    dyes.add("dye d{at} {next} covers white\n")
    dots.add("dot d{at} 0,{at} width 0.5\n")
    names.add(" d{at}")
    paints.push(next)
    shown = Sample.of(
      "egg 58 by 44\nshell white #fff\ndye red #c00 covers white\n{dyes}dab{names}\n"
        + "dye black #000 covers red\nlines red width 1\nmotif dots\n{dots}"
        + "band to 100% in 2 panels\nground black\nmotifs dots"
    )

    // The last dab is followed by the wax on the red lines.
    plan = shown.plan()
    next = wax_color(shown.design, plan, at - 1)
    expect plan.is_dab(at - 1) and contrast(next, paints) > 0.1
    expect contrast(wax_color(shown.design, plan, at), paints) > 0.1
  }
}
