// How the command plans dabs, and what it says when they can't save a design.
import server/scenarios { CommandResult }
import ../main { expect_run, hen, rivals_under_black, run_eggs, with_design }

test "leaves are dabbed after the wax that holds them in, and need no bath" with scenarios {
  text = """
    {hen}
    dye yellow #f7c520 covers white
    dye green #3f9b4b covers white yellow
    dye red #c4211d covers white yellow
    dab green
    lines white width 0.6
    motif buds
      dot green 0,-2 width 1.5
      dot yellow 0,0 width 1.5
      dot green 0,2 width 1.5
    band to 100% in 4 panels
      ground red
      motifs buds
    """
  stdout = """
    Dye order: white > yellow > red
    Dabs: green on yellow

    1. Wax what stays white, then dye the egg yellow.
       - dividing lines
    2. Wax what stays yellow.
       - band 1, buds, shape 2 (dot)
    3. Dab green on these and wax them, then dye the egg red.
       - band 1, buds, shape 1 (dot)
       - band 1, buds, shape 3 (dot)
    4. Melt the wax off. Whatever was left bare is red.

    """
  expect_run(text, CommandResult { stdout })
}

test "dabs follow the dye lines, and a step with nothing to wax is left out" with scenarios {
  text = """
    {hen}
    dye yellow #f7c520 covers white
    dye green #3f9b4b covers yellow
    dye blue #2a8fc4 covers yellow
    dye pink #f08cb4 covers white
    dye red #c4211d covers white yellow
    dab pink blue green
    lines white width 0.6
    motif buds
      dot blue 0,-2 width 1.5
      dot green 0,0 width 1.5
      dot pink 0,2 width 1.5
    band to 100% in 4 panels
      ground red
      motifs buds
    """
  stdout = """
    Dye order: white > yellow > red
    Dabs: pink on white, green on yellow, blue on yellow

    1. Wax what stays white.
       - dividing lines
    2. Dab pink on these and wax them, then dye the egg yellow.
       - band 1, buds, shape 3 (dot)
    3. Dab green on these and wax them.
       - band 1, buds, shape 2 (dot)
    4. Dab blue on these and wax them, then dye the egg red.
       - band 1, buds, shape 1 (dot)
    5. Melt the wax off. Whatever was left bare is red.

    """
  expect_run(text, CommandResult { stdout })
}

test "a color that a ground or the lines have gets its bath, though it's on the dab line"
    with scenarios {
  text = """
    {hen}
    dye yellow #f7c520 covers white
    dye green #3f9b4b covers white yellow
    dye blue #2a8fc4 covers white yellow
    dye black #1c1618 covers white yellow green blue
    dab yellow green blue
    lines yellow width 0.6
    motif buds
      dot green 0,-2 width 1.5
      dot blue 0,0 width 1.5
      dot yellow 0,2 width 1.5
    band to 100% in 4 panels
      ground black green
      motifs buds
    """
  stdout = """
    Dye order: white > yellow > green > black
    Dabs: blue on yellow

    1. Add no wax, then dye the egg yellow.
    2. Wax what stays yellow.
       - band 1, buds, shape 3 (dot)
       - dividing lines
    3. Dab blue on these and wax them, then dye the egg green.
       - band 1, buds, shape 2 (dot)
    4. Wax what stays green, then dye the egg black.
       - band 1, green ground
       - band 1, buds, shape 1 (dot)
    5. Melt the wax off. Whatever was left bare is black.

    """
  expect_run(text, CommandResult { stdout })
}

test "a dye on the dab line is a bath if that costs no more baths" with scenarios {
  text = """
    {hen}
    dye orange #f0801c covers white
    dye green #3f9b4b covers white
    dye black #1c1618 covers orange green
    dab green
    lines white width 0.6
    motif buds
      dot green 0,0 width 1.5
    band to 100% in 4 panels
      ground black
      motifs buds
    """
  stdout = """
    Dye order: white > green > black

    1. Wax what stays white, then dye the egg green.
       - dividing lines
    2. Wax what stays green, then dye the egg black.
       - band 1, buds, shape 1 (dot)
    3. Melt the wax off. Whatever was left bare is black.

    """
  expect_run(text, CommandResult { stdout })
}

test "a dab never goes on a dab, and may follow the final bath" with scenarios {
  text = """
    {hen}
    dye green #3f9b4b covers white
    dye blue #2a8fc4 covers green
    dab green blue
    lines white width 0.6
    motif buds
      dot green 0,-1 width 1.5
      dot blue 0,1 width 1.5
    band to 100% in 4 panels
      ground white
      motifs buds
    """
  stdout = """
    Dye order: white > green
    Dabs: blue on green

    1. Wax what stays white, then dye the egg green.
       - band 1, white ground
       - dividing lines
    2. Dab blue on these and wax them.
       - band 1, buds, shape 2 (dot)
    3. Melt the wax off. Whatever was left bare is green.

    """
  expect_run(text, CommandResult { stdout })
}

test "an egg with dabs and no bath is melted, and a dropped motif needs no dab" with scenarios {
  text = """
    {hen}
    dye green #3f9b4b covers white
    dye blue #2a8fc4 covers white
    dab green blue
    lines white width 0.6
    motif buds
      dot green 0,0 width 1.5
    motif moon least 100%
      dot blue 0,0 width 50
    band to 100% in 4 panels
      ground white
      motifs buds moon
    """
  stdout = """
    Dye order: white
    Dabs: green on white

    1. Dab green on these and wax them.
       - band 1, buds, shape 1 (dot)
    2. Melt the wax off. Whatever was left bare is white.

    Crowded motifs:
       - band 1, moon: 2 dropped

    """
  expect_run(text, CommandResult { stdout })
}

// The motif is a green dot, which may be dabbed.
fn pin_design(line_color: Str, cut: Str, grounds: Str) -> Text {
  """
    {hen}
    {rivals_under_black}
    lines {line_color} width 0.6
    dab green
    motif pin
      dot green 0,0 width 2
    band to 100% in 2 {cut}
      ground {grounds}
      motifs pin
    """
}

test "the lines' color can be dabbed only on an egg that has no lines" with scenarios {
  (cut, start) = each(
    ("spaces", "Dye order: white\nDabs: green on white\n\n"),
    ("panels", "Dye order: white > green\n\n"),
  )
  with_design(pin_design("green", cut, "white"), () => {
    expect run_eggs().stdout.starts_with(start)
  })
}

test "a pair is named only if dabbing can't save it" with scenarios {
  with_design(pin_design("white", "panels", "red"), () => {
    expect run_eggs().stdout.starts_with("Dye order: white > red\nDabs: green on white\n")
  })

  stderr = "eggs: no dye order works: neither green nor red can come after the other\n"
  expect_run(pin_design("white", "panels", "red green"), CommandResult { exit_code: 1, stderr })
}

test "names a group of colors that can't be had together" with scenarios {
  text = """
    {hen}
    dye yellow #f7c520 covers white
    dye orange #f0801c covers white
    dye red #c4211d covers white
    dye green #3f9b4b covers yellow orange
    dye blue #2a8fc4 covers orange red
    dye pink #f08cb4 covers yellow red
    dye violet #6a3d9a covers white
    dab green blue pink violet
    lines white width 0.6
    motif buds
      dot pink 0,-3 width 1.5
      dot violet 0,-1 width 1.5
      dot blue 0,1 width 1.5
      dot green 0,3 width 1.5
    band to 100% in 4 panels
      ground white
      motifs buds
    """
  stderr = "eggs: no dye order works: no order gives all of green, blue and pink\n"
  expect_run(text, CommandResult { exit_code: 1, stderr })
}

test "the shell's color can't be dabbed" with scenarios {
  text = """
    {hen}
    dye green #3f9b4b covers white
    dye red #c4211d covers white
    dab green white
    lines white width 0.6
    motif buds
      dot green 0,0 width 1.5
    band to 100% in 4 panels
      ground red
      motifs buds
    """
  stderr = "eggs: line 5: 'white' is the shell's color, and not a dye\n"
  expect_run(text, CommandResult { exit_code: 2, stderr })
}
