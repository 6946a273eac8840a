// What the command does with a `stylus` line.
import server/scenarios { CommandResult }
import ../main { ball, expect_run, rivals_on_yellow }

test "a curl that's drawn finer than the stylus is refused" with scenarios {
  text = """
    {ball}
    {rivals_on_yellow}
    stylus 0.4
    lines white width 0.6
    motif horn least 40%
      dot yellow 0,0 width 20
      curl white 0,5 0,0 width 0.39
    band to 100% in 4 panels
      ground red
      motifs horn
    """
  stderr = "eggs: line 10: a width of 0.39 is finer than the stylus, which lays 0.4\n"
  expect_run(text, CommandResult { exit_code: 2, stderr })
}

test "dividing lines that are finer than the stylus are refused" with scenarios {
  text = """
    {ball}
    {rivals_on_yellow}
    lines white width 0.6
    stylus 0.7
    motif sun least 40%
      dot yellow 0,0 width 20
      line white 0,-3 0,3 width 1
    band to 100% in 4 panels
      ground red
      motifs sun
    """
  stderr = "eggs: line 6: a width of 0.6 is finer than the stylus, which lays 0.7\n"
  expect_run(text, CommandResult { exit_code: 2, stderr })
}

test "a second stylus line is refused" with scenarios {
  text = """
    {ball}
    {rivals_on_yellow}
    stylus 0.4
    lines white width 0.6
    stylus 0.5
    motif sun least 40%
      dot yellow 0,0 width 20
      line white 0,-3 0,3 width 0.6
    band to 100% in 4 panels
      ground red
      motifs sun
    """
  stderr = "eggs: line 8: there's already a line for 'stylus'\n"
  expect_run(text, CommandResult { exit_code: 2, stderr })
}

test "says which shrunk copies have fine shapes kept at stylus width" with scenarios {
  text = """
    {ball}
    {rivals_on_yellow}
    stylus 0.4
    lines white width 0.6
    motif sun least 40%
      dot yellow 0,0 width 20
      line white 0,-3 0,3 width 0.6
    motif moon least 40%
      dot yellow 0,0 width 14
      line white 0,-3 0,3 width 0.6
    band to 100% in 12 panels
      ground red
      motifs sun moon
    """
  stdout = """
    Dye order: white > yellow > red

    1. Wax what stays white, then dye the egg yellow.
       - band 1, sun, shape 2 (line)
       - band 1, moon, shape 2 (line)
       - dividing lines
    2. Wax what stays yellow, then dye the egg red.
       - band 1, sun, shape 1 (dot)
       - band 1, moon, shape 1 (dot)
    3. Melt the wax off. Whatever was left bare is red.

    Crowded motifs:
       - band 1, sun: 6 shrunk to 50%, fine shapes kept at stylus width
       - band 1, moon: 6 shrunk to 72%

    """
  expect_run(text, CommandResult { stdout })
}

test "curls and dots are kept at stylus width, and petals and polygons aren't" with scenarios {
  text = """
    {ball}
    {rivals_on_yellow}
    lines white width 0.6
    motif horn least 40%
      dot yellow 0,0 width 20
      curl white 0,5 0,0 width 0.6
    motif eye least 40%
      dot yellow 0,0 width 20
      dot white 0,0 width 0.7
    motif leaf least 40%
      dot yellow 0,0 width 20
      petal white 0,-3 0,3 width 0.3
    motif ray least 40%
      dot yellow 0,0 width 20
      polygon white -0.15,0 0,4 0.15,0
    band to 100% in 12 panels
      ground red
      motifs horn eye leaf ray
    stylus 0.4
    """
  stdout = """
    Dye order: white > yellow > red

    1. Wax what stays white, then dye the egg yellow.
       - band 1, horn, shape 2 (curl)
       - band 1, eye, shape 2 (dot)
       - band 1, leaf, shape 2 (petal)
       - band 1, ray, shape 2 (polygon)
       - dividing lines
    2. Wax what stays yellow, then dye the egg red.
       - band 1, horn, shape 1 (dot)
       - band 1, eye, shape 1 (dot)
       - band 1, leaf, shape 1 (dot)
       - band 1, ray, shape 1 (dot)
    3. Melt the wax off. Whatever was left bare is red.

    Crowded motifs:
       - band 1, horn: 3 shrunk to 50%, fine shapes kept at stylus width
       - band 1, eye: 3 shrunk to 50%, fine shapes kept at stylus width
       - band 1, leaf: 3 shrunk to 50%
       - band 1, ray: 3 shrunk to 50%

    """
  expect_run(text, CommandResult { stdout })
}

test "a shape that shrinks to exactly the stylus's width isn't reported as kept" with scenarios {
  text = """
    {ball}
    {rivals_on_yellow}
    stylus 0.6
    lines white width 0.6
    motif even least 40%
      dot yellow 0,0 width 20
      line white 0,-3 0,3 width 1.2
    motif under least 40%
      dot yellow 0,0 width 20
      line white 0,-3 0,3 width 1.19
    motif small least 40%
      dot yellow 0,0 width 6
      line white 0,-1 0,1 width 0.6
    band to 100% in 12 panels
      ground red
      motifs even under small
    """
  stdout = """
    Dye order: white > yellow > red

    1. Wax what stays white, then dye the egg yellow.
       - band 1, even, shape 2 (line)
       - band 1, under, shape 2 (line)
       - band 1, small, shape 2 (line)
       - dividing lines
    2. Wax what stays yellow, then dye the egg red.
       - band 1, even, shape 1 (dot)
       - band 1, under, shape 1 (dot)
       - band 1, small, shape 1 (dot)
    3. Melt the wax off. Whatever was left bare is red.

    Crowded motifs:
       - band 1, even: 4 shrunk to 50%
       - band 1, under: 4 shrunk to 50%, fine shapes kept at stylus width

    """
  expect_run(text, CommandResult { stdout })
}

test "a dabbed line is kept at stylus width, and a dropped copy is only reported as dropped"
    with scenarios {
  text = """
    {ball}
    {rivals_on_yellow}
    dab green
    stylus 0.5
    lines white width 0.6
    motif sun least 40%
      dot yellow 0,0 width 20
      line green 0,-3 0,3 width 0.6
    motif moon least 90%
      dot yellow 0,0 width 20
      line white 0,-3 0,3 width 0.6
    band to 100% in 8 panels
      ground red
      motifs sun moon
    """
  stdout = """
    Dye order: white > yellow > red
    Dabs: green on yellow

    1. Wax what stays white, then dye the egg yellow.
       - dividing lines
    2. Wax what stays yellow.
       - band 1, sun, shape 1 (dot)
    3. Dab green on these and wax them, then dye the egg red.
       - band 1, sun, shape 2 (line)
    4. Melt the wax off. Whatever was left bare is red.

    Crowded motifs:
       - band 1, sun: 4 shrunk to 79%, fine shapes kept at stylus width
       - band 1, moon: 4 dropped

    """
  expect_run(text, CommandResult { stdout })
}

test "with no stylus line, a line thins with its motif" with scenarios {
  text = """
    {ball}
    {rivals_on_yellow}
    lines white width 0.6
    motif sun least 40%
      dot yellow 0,0 width 20
      line white 0,-3 0,3 width 0.1
    band to 100% in 12 panels
      ground red
      motifs sun
    """
  stdout = """
    Dye order: white > yellow > red

    1. Wax what stays white, then dye the egg yellow.
       - band 1, sun, shape 2 (line)
       - dividing lines
    2. Wax what stays yellow, then dye the egg red.
       - band 1, sun, shape 1 (dot)
    3. Melt the wax off. Whatever was left bare is red.

    Crowded motifs:
       - band 1, sun: 12 shrunk to 50%

    """
  expect_run(text, CommandResult { stdout })
}
