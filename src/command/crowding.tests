// Motifs that the command shrinks or drops.
import server/scenarios { CommandResult }
import ../main { ball, expect_run, hen, run_eggs, sample, with_design }

test "a motif on a tip is shrunk or dropped to suit its cap" with scenarios {
  text = """
    {ball}
    dye red #c4211d covers white
    lines white width 0.6 gap 1
    motif sun
      dot white 0,0 width 40
    band to 20%
      ground red
      motifs sun
    band to 85%
      ground red
    band to 100%
      ground red
      motifs sun
    """
  stdout = """
    Dye order: white > red

    1. Wax what stays white, then dye the egg red.
       - band 1, sun, shape 1 (dot)
       - dividing lines
    2. Melt the wax off. Whatever was left bare is red.

    Crowded motifs:
       - band 1, sun: 1 shrunk to 62%
       - band 3, sun: 1 dropped

    """
  expect_run(text, CommandResult { stdout })
}

test "each row has its own entry, which counts just the copies that were shrunk" with scenarios {
  text = """
    {ball}
    dye red #c4211d covers white
    lines white width 0.6
    motif leaf
      petal white 0,-3.5 0,3.5 width 2
    band to 35%
    band to 65% in 4 spaces
      ground red
      motifs leaf
      turns 0 90
      rows 3
    band to 100%
    """
  stdout = """
    Dye order: white > red

    1. Wax what stays white, then dye the egg red.
       - band 1, white ground
       - band 2, leaf, shape 1 (petal)
       - band 3, white ground
       - dividing lines
    2. Melt the wax off. Whatever was left bare is red.

    Crowded motifs:
       - band 2, row 1, leaf: 2 shrunk to 78%
       - band 2, row 2, leaf: 2 shrunk to 78%
       - band 2, row 3, leaf: 2 shrunk to 78%

    """
  expect_run(text, CommandResult { stdout })
}

test "a garland that follows its band is as large as fits, whatever its least" with scenarios {
  text = """
    {hen}
    dye red #c00 covers white
    lines white width 0.6
    motif garland {each("least 70%", "", "least 20%")}
      petal red 9,6 11,8 width 1 mirrored
      dot red 0,0 width 1
    band to 8%
    band to 13%
      motifs garland
    band to 100%
    """
  stdout = """
    Dye order: white > red

    1. Wax what stays white, then dye the egg red.
       - band 1, white ground
       - band 2, white ground
       - band 3, white ground
       - dividing lines
    2. Melt the wax off. Whatever was left bare is red.

    Crowded motifs:
       - band 2, garland: 1 shrunk to 93%

    """
  expect_run(text, CommandResult { stdout })
}

test "a seed that fits is kept, though at its least it would be too wide" with scenarios {
  text = """
    {hen}
    dye red #c00 covers white
    lines white width 0.6
    stylus 0.6
    motif seed least {each(30, 20)}%
      dot red 0,-3 width 1
    band to 20% in 36 panels
      motifs seed
      rows 2
    band to 100%
    """
  stdout = """
    Dye order: white > red

    1. Wax what stays white, then dye the egg red.
       - band 1, white ground
       - band 2, white ground
       - dividing lines
    2. Melt the wax off. Whatever was left bare is red.

    Crowded motifs:
       - band 1, row 1, seed: 36 dropped
       - band 1, row 2, seed: 36 shrunk to 80%

    """
  expect_run(text, CommandResult { stdout })
}

test "a color that only dropped motifs have needs no bath" with scenarios {
  with_design(sample.replace("dot green 0,0 width 5", "dot blue 0,0 width 50"), () => {
    expect run_eggs().stdout.starts_with("Dye order: white > red\n")
  })
}

test "an egg whose only color is in dropped motifs needs nothing" with scenarios {
  text = """
    egg 58 by 44
    shell brown tan
    dye red #c4211d covers brown
    lines brown width 0.6
    motif moon least 100%
      dot red 0,0 width 40
    band to 100% in 8 panels
      motifs moon
    """
  stdout = """
    Dye order: brown

    The egg stays brown, so it needs no wax and no dye.

    Crowded motifs:
       - band 1, moon: 8 dropped

    """
  expect_run(text, CommandResult { stdout })
}
