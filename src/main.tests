// These tests run the real main on a simulated machine.
import server/scenarios { CommandResult, read_file, run_command }

// A test writes out its whole design, and may use these for some of the lines. Each is a run of
// whole lines, with no newline at the end.
const hen = "egg 58 by 44\nshell white #fbf6ea"
const ball = "egg 44 by 44 widest 50%\nshell white #fbf6ea"

// In both of these tables, neither of green and red covers the other.
const rivals_on_yellow = """
  dye yellow #f7c520 covers white
  dye green #3f9b4b covers white yellow
  dye red #c4211d covers white yellow
  """

const rivals_under_black = """
  dye green #3f9b4b covers white
  dye red #b81d24 covers white
  dye black #111111 covers white green red
  """

fn with_design(text: Str, scene: fn()) {
  scenarios.run(main, autostart: false, files: [("in.egg", text)], scene)
}

fn run_eggs() -> CommandResult { run_command("in.egg out.svg") }

// Runs the design with no sheet, and then over an old one. A run that succeeds has to save its
// sheet both times, and any other has to leave the file as it was.
fn expect_run(text: Str, expected: CommandResult) {
  with_design(text, () => {
    old_sheets: List<Text?> = [none, "old"]
    for old_sheet in old_sheets {
      if old_sheet is some(contents) { scenarios.write_file("out.svg", contents) }
      expect run_eggs() == expected
      if expected.exit_code == 0 {
        expect read_file("out.svg") is some(svg) and svg.contains("</svg>")
      } else {
        expect read_file("out.svg") == old_sheet
      }
    }
  })
}

const sample = """
  egg 58 by 44
  shell white #ffffff
  dye green #00aa00 covers white
  dye orange #ff8800 covers green
  dye red #cc0000 covers white orange
  dye blue #0000cc covers blue
  lines white width 0.6
  motif seed least 50%
    dot green 0,0 width 5
  band to 30% in 12 panels
    ground red
    motifs seed
    rows 3
  band to 100%
    ground red
  """

test "prints the steps, and the motifs that were crowded" with scenarios {
  stdout = """
    Dye order: white > green > orange > red

    1. Wax what stays white, then dye the egg green.
       - dividing lines
    2. Wax what stays green, then dye the egg orange.
       - band 1, seed, shape 1 (dot)
    3. Add no wax, then dye the egg red.
    4. Melt the wax off. Whatever was left bare is red.

    Crowded motifs:
       - band 1, row 1, seed: 12 dropped
       - band 1, row 2, seed: 12 shrunk to 85%

    """
  expect_run(sample, CommandResult { stdout })
}

test "saves the sheet of the plan that it prints, in place of an old one" with scenarios {
  wanted = design.read(sample)
  plan = Plan(wanted.palette.dyes, layout.lay_out(wanted).areas)
  with_design(sample, () => {
    scenarios.write_file("out.svg", "old")
    expect run_eggs().stdout.starts_with(report.instructions(plan, wanted.palette))
    expect read_file("out.svg") == sheet.draw(wanted, plan)
  })
}

test "names two colors that can't share an egg" with scenarios {
  stderr = "eggs: no dye order works: neither green nor red can come after the other\n"
  expect_run(sample.replace("white orange", "white"), CommandResult { exit_code: 1, stderr })
}

test "names a color that can't be reached" with scenarios {
  stderr = "eggs: no dye order works: no baths lead from the bare shell to blue\n"
  expect_run(sample.replace("dot green", "dot blue"), CommandResult { exit_code: 1, stderr })
}

test "a color that only dropped motifs have needs no bath" with scenarios {
  with_design(sample.replace("dot green 0,0 width 5", "dot blue 0,0 width 50"), () => {
    expect run_eggs().stdout.starts_with("Dye order: white > red\n")
  })
}

test "a plain egg needs nothing" with scenarios {
  stdout = "Dye order: brown\n\nThe egg stays brown, so it needs no wax and no dye.\n"
  expect_run("egg 58 by 44\nshell brown tan\nlines brown width 1\nband to 100%", CommandResult {
    stdout,
  })
}

test "a mistake in the design, or a missing one, exits with 2" with scenarios {
  with_design(sample.replace("dot green", "dot pink"), () => {
    expect run_eggs()
      == CommandResult { exit_code: 2, stderr: "eggs: line 9: there's no color named 'pink'\n" }
    expect run_command("x out.svg")
      == CommandResult { exit_code: 2, stderr: "eggs: \"x\": no such file or folder\n" }
  })
}

test "a damaged design is planned or refused, and never panics" (position: u16, new_byte: u8?) {
  var input = copy sample.bytes
  index = Int(position) % input.size
  if new_byte is some(byte) { input[index] = byte } else { input.truncate(index) }
  damaged = design.read(input.utf8_lossy()) catch _ { return }
  laid_out = layout.lay_out(damaged) catch _ { return }
  _ = Plan(damaged.palette.dyes, laid_out.areas) catch _ { return }
}

test "the design is never overwritten, and a sheet that can't be saved exits with 3"
    with scenarios {
  with_design(sample, () => {
    expect run_command("in.egg ./in.egg")
      == CommandResult { exit_code: 2, stderr: "eggs: the sheet would replace the design\n" }
    expect read_file("in.egg") == sample
    expect run_command("in.egg nowhere/out.svg") is CommandResult { exit_code: 3, stdout: "", .. }
  })
}

const rose: [u8] = embed "../designs/rose.egg"
const triangles: [u8] = embed "../designs/triangles.egg"

test "the designs that come with the program are planned" with scenarios {
  (text, colors) = each(
    (rose.utf8_lossy(), "white > yellow > green > orange > red > black"),
    (triangles.utf8_lossy(), "white > gold > blue > orange > red > plum"),
  )
  with_design(text, () => {
    expect run_eggs().stdout.starts_with("Dye order: {colors}\n")
  })
}

test "a name can't send commands to the terminal" with scenarios {
  with_design(sample.replace("seed", "\u{1b}[2Kseed").replace("red", "r\u{8}ed"), () => {
    printed = run_eggs().stdout
    expect printed.contains("band 1, \u{fffd}[2Kseed, shape 1")
      and printed.contains("bare is r\u{fffd}ed.")
    expect printed.char_list().all(each => each == '\n' or not each.is_unsafe_to_print())
  })
}

// What follows this begins on line 9.
fn seed_design(rest: [Str]) -> Text {
  """
    {hen}
    {rivals_under_black}
    lines white width 0.6
    motif seed
      dot white 0,0 width 2
    {rest.join("\n")}
    """
}

test "a list with more entries than its band has fields is refused" with scenarios {
  berry = "motif berry\ndot red 0,0 width 2"
  (text, message) = each(
    (
      seed_design([berry, "band to 100%", "ground black", "motifs seed berry", "rows 4"]),
      "line 13: 'motifs' has 2 entries, but this band has only 1 field",
    ),
    (
      seed_design(["band to 100% in 2 panels", "ground red black green"]),
      "line 10: 'ground' has 3 entries, but this band has only 2 fields",
    ),
    (
      seed_design([
        "band to 100% in 2 zigzags",
        "ground black",
        "motifs seed",
        "turns 0 90 180 270 45",
      ]),
      "line 12: 'turns' has 5 entries, but this band has only 4 fields",
    ),
  )
  expect_run(text, CommandResult { exit_code: 2, stderr: "eggs: {message}\n" })
}

test "a list with no more entries than that is dealt, evenly or not" with scenarios {
  lists = "ground black black black red\nmotifs seed - seed\nturns 0 90 180 270"
  stdout = """
    Dye order: white > red > black

    1. Wax what stays white, then dye the egg red.
       - band 1, seed, shape 1 (dot)
       - dividing lines
    2. Wax what stays red, then dye the egg black.
       - band 1, red ground
    3. Melt the wax off. Whatever was left bare is black.

    """
  expect_run(seed_design(["band to 100% in 2 zigzags", lists]), CommandResult { stdout })
}

test "a dot under the round end of a line is refused, whatever the ground" with scenarios {
  (width, end, ground) = each((2, "3,5", "red"), (12, "1,3", "black"))
  text = """
    {hen}
    {rivals_under_black}
    lines white width 0.6
    motif pin
      dot green 0,0 width {width}
      line white 0,0 {end} width {width}
    band to 100% in 4 panels
      ground {ground}
      motifs pin
    """
  stderr = "eggs: line 8: none of this shape would show: it's flat, or later shapes cover it\n"
  expect_run(text, CommandResult { exit_code: 2, stderr })
}

test "a thin rim gets its bath, and the smallest dot gets its wax" with scenarios {
  text = """
    {hen}
    {rivals_under_black}
    lines white width 0.6
    motif pin
      dot green 0,0 width 2.2
      line white 0,0 3,5 width 2
      dot white -3,-3 width 0.1
    band to 100% in 4 panels
      ground black
      motifs pin
    """
  stdout = """
    Dye order: white > green > black

    1. Wax what stays white, then dye the egg green.
       - band 1, pin, shape 2 (line)
       - band 1, pin, shape 3 (dot)
       - dividing lines
    2. Wax what stays green, then dye the egg black.
       - band 1, pin, shape 1 (dot)
    3. Melt the wax off. Whatever was left bare is black.

    """
  expect_run(text, CommandResult { stdout })
}

test "a color that the egg has twice is waxed the first time" with scenarios {
  text = """
    {hen}
    dye orange #f0801c covers white green
    dye green #3f9b4b covers orange
    dye red #c4211d covers orange
    lines white width 0.6
    band to 100% in 6 diamonds
      ground red green orange
    """
  stdout = """
    Dye order: white > orange > green > orange > red

    1. Wax what stays white, then dye the egg orange.
       - dividing lines
    2. Wax what stays orange, then dye the egg green.
       - band 1, orange ground
    3. Wax what stays green, then dye the egg orange.
       - band 1, green ground
    4. Add no wax, then dye the egg red.
    5. Melt the wax off. Whatever was left bare is red.

    """
  expect_run(text, CommandResult { stdout })
}

test "lines that take the final dye are never waxed" with scenarios {
  text = """
    {hen}
    dye red crimson covers white blue
    dye blue navy covers white red
    lines blue width 0.6
    band to 30% in 6 slants
      ground blue red
    band to 70% in 4 stars
      ground white red
    band to 100% in 4 crosses
    """
  stdout = """
    Dye order: white > red > blue

    1. Wax what stays white, then dye the egg red.
       - band 2, white ground
       - band 3, white ground
    2. Wax what stays red, then dye the egg blue.
       - band 1, red ground
       - band 2, red ground
    3. Melt the wax off. Whatever was left bare is blue.

    """
  expect_run(text, CommandResult { stdout })
}

test "a motif on a tip is shrunk or dropped to suit its cap" with scenarios {
  text = """
    {ball}
    dye red #c4211d covers white
    lines white width 0.6 gap 1
    motif sun
      dot white 0,0 width 40
    band to 20%
      ground red
      motifs sun
    band to 85%
      ground red
    band to 100%
      ground red
      motifs sun
    """
  stdout = """
    Dye order: white > red

    1. Wax what stays white, then dye the egg red.
       - band 1, sun, shape 1 (dot)
       - dividing lines
    2. Melt the wax off. Whatever was left bare is red.

    Crowded motifs:
       - band 1, sun: 1 shrunk to 62%
       - band 3, sun: 1 dropped

    """
  expect_run(text, CommandResult { stdout })
}

test "each row has its own entry, which counts just the copies that were shrunk" with scenarios {
  text = """
    {ball}
    dye red #c4211d covers white
    lines white width 0.6
    motif leaf
      petal white 0,-3.5 0,3.5 width 2
    band to 35%
    band to 65% in 4 spaces
      ground red
      motifs leaf
      turns 0 90
      rows 3
    band to 100%
    """
  stdout = """
    Dye order: white > red

    1. Wax what stays white, then dye the egg red.
       - band 1, white ground
       - band 2, leaf, shape 1 (petal)
       - band 3, white ground
       - dividing lines
    2. Melt the wax off. Whatever was left bare is red.

    Crowded motifs:
       - band 2, row 1, leaf: 2 shrunk to 78%
       - band 2, row 2, leaf: 2 shrunk to 78%
       - band 2, row 3, leaf: 2 shrunk to 78%

    """
  expect_run(text, CommandResult { stdout })
}

test "an egg whose only color is in dropped motifs needs nothing" with scenarios {
  text = """
    egg 58 by 44
    shell brown tan
    dye red #c4211d covers brown
    lines brown width 0.6
    motif moon least 100%
      dot red 0,0 width 40
    band to 100% in 8 panels
      motifs moon
    """
  stdout = """
    Dye order: brown

    The egg stays brown, so it needs no wax and no dye.

    Crowded motifs:
       - band 1, moon: 8 dropped

    """
  expect_run(text, CommandResult { stdout })
}

test "leaves are dabbed after the wax that holds them in, and need no bath" with scenarios {
  text = """
    {hen}
    dye yellow #f7c520 covers white
    dye green #3f9b4b covers white yellow
    dye red #c4211d covers white yellow
    dab green
    lines white width 0.6
    motif buds
      dot green 0,-2 width 1.5
      dot yellow 0,0 width 1.5
      dot green 0,2 width 1.5
    band to 100% in 4 panels
      ground red
      motifs buds
    """
  stdout = """
    Dye order: white > yellow > red
    Dabs: green on yellow

    1. Wax what stays white, then dye the egg yellow.
       - dividing lines
    2. Wax what stays yellow.
       - band 1, buds, shape 2 (dot)
    3. Dab green on these and wax them, then dye the egg red.
       - band 1, buds, shape 1 (dot)
       - band 1, buds, shape 3 (dot)
    4. Melt the wax off. Whatever was left bare is red.

    """
  expect_run(text, CommandResult { stdout })
}

test "dabs follow the dye lines, and a step with nothing to wax is left out" with scenarios {
  text = """
    {hen}
    dye yellow #f7c520 covers white
    dye green #3f9b4b covers yellow
    dye blue #2a8fc4 covers yellow
    dye pink #f08cb4 covers white
    dye red #c4211d covers white yellow
    dab pink blue green
    lines white width 0.6
    motif buds
      dot blue 0,-2 width 1.5
      dot green 0,0 width 1.5
      dot pink 0,2 width 1.5
    band to 100% in 4 panels
      ground red
      motifs buds
    """
  stdout = """
    Dye order: white > yellow > red
    Dabs: pink on white, green on yellow, blue on yellow

    1. Wax what stays white.
       - dividing lines
    2. Dab pink on these and wax them, then dye the egg yellow.
       - band 1, buds, shape 3 (dot)
    3. Dab green on these and wax them.
       - band 1, buds, shape 2 (dot)
    4. Dab blue on these and wax them, then dye the egg red.
       - band 1, buds, shape 1 (dot)
    5. Melt the wax off. Whatever was left bare is red.

    """
  expect_run(text, CommandResult { stdout })
}

test "a color that a ground or the lines have gets its bath, though it's on the dab line"
    with scenarios {
  text = """
    {hen}
    dye yellow #f7c520 covers white
    dye green #3f9b4b covers white yellow
    dye blue #2a8fc4 covers white yellow
    dye black #1c1618 covers white yellow green blue
    dab yellow green blue
    lines yellow width 0.6
    motif buds
      dot green 0,-2 width 1.5
      dot blue 0,0 width 1.5
      dot yellow 0,2 width 1.5
    band to 100% in 4 panels
      ground black green
      motifs buds
    """
  stdout = """
    Dye order: white > yellow > green > black
    Dabs: blue on yellow

    1. Add no wax, then dye the egg yellow.
    2. Wax what stays yellow.
       - band 1, buds, shape 3 (dot)
       - dividing lines
    3. Dab blue on these and wax them, then dye the egg green.
       - band 1, buds, shape 2 (dot)
    4. Wax what stays green, then dye the egg black.
       - band 1, green ground
       - band 1, buds, shape 1 (dot)
    5. Melt the wax off. Whatever was left bare is black.

    """
  expect_run(text, CommandResult { stdout })
}

test "a dye on the dab line is a bath if that costs no more baths" with scenarios {
  text = """
    {hen}
    dye orange #f0801c covers white
    dye green #3f9b4b covers white
    dye black #1c1618 covers orange green
    dab green
    lines white width 0.6
    motif buds
      dot green 0,0 width 1.5
    band to 100% in 4 panels
      ground black
      motifs buds
    """
  stdout = """
    Dye order: white > green > black

    1. Wax what stays white, then dye the egg green.
       - dividing lines
    2. Wax what stays green, then dye the egg black.
       - band 1, buds, shape 1 (dot)
    3. Melt the wax off. Whatever was left bare is black.

    """
  expect_run(text, CommandResult { stdout })
}

test "a dab never goes on a dab, and may follow the final bath" with scenarios {
  text = """
    {hen}
    dye green #3f9b4b covers white
    dye blue #2a8fc4 covers green
    dab green blue
    lines white width 0.6
    motif buds
      dot green 0,-1 width 1.5
      dot blue 0,1 width 1.5
    band to 100% in 4 panels
      ground white
      motifs buds
    """
  stdout = """
    Dye order: white > green
    Dabs: blue on green

    1. Wax what stays white, then dye the egg green.
       - band 1, white ground
       - dividing lines
    2. Dab blue on these and wax them.
       - band 1, buds, shape 2 (dot)
    3. Melt the wax off. Whatever was left bare is green.

    """
  expect_run(text, CommandResult { stdout })
}

test "an egg with dabs and no bath is melted, and a dropped motif needs no dab" with scenarios {
  text = """
    {hen}
    dye green #3f9b4b covers white
    dye blue #2a8fc4 covers white
    dab green blue
    lines white width 0.6
    motif buds
      dot green 0,0 width 1.5
    motif moon least 100%
      dot blue 0,0 width 50
    band to 100% in 4 panels
      ground white
      motifs buds moon
    """
  stdout = """
    Dye order: white
    Dabs: green on white

    1. Dab green on these and wax them.
       - band 1, buds, shape 1 (dot)
    2. Melt the wax off. Whatever was left bare is white.

    Crowded motifs:
       - band 1, moon: 2 dropped

    """
  expect_run(text, CommandResult { stdout })
}

test "names a group of colors that can't be had together" with scenarios {
  text = """
    {hen}
    dye yellow #f7c520 covers white
    dye orange #f0801c covers white
    dye red #c4211d covers white
    dye green #3f9b4b covers yellow orange
    dye blue #2a8fc4 covers orange red
    dye pink #f08cb4 covers yellow red
    dye violet #6a3d9a covers white
    dab green blue pink violet
    lines white width 0.6
    motif buds
      dot pink 0,-3 width 1.5
      dot violet 0,-1 width 1.5
      dot blue 0,1 width 1.5
      dot green 0,3 width 1.5
    band to 100% in 4 panels
      ground white
      motifs buds
    """
  stderr = "eggs: no dye order works: no order gives all of green, blue and pink\n"
  expect_run(text, CommandResult { exit_code: 1, stderr })
}

test "the shell's color can't be dabbed" with scenarios {
  text = """
    {hen}
    dye green #3f9b4b covers white
    dye red #c4211d covers white
    dab green white
    lines white width 0.6
    motif buds
      dot green 0,0 width 1.5
    band to 100% in 4 panels
      ground red
      motifs buds
    """
  stderr = "eggs: line 5: 'white' is the shell's color, and not a dye\n"
  expect_run(text, CommandResult { exit_code: 2, stderr })
}

// The motif is a green dot, which may be dabbed.
fn pin_design(line_color: Str, cut: Str, grounds: Str) -> Text {
  """
    {hen}
    {rivals_under_black}
    lines {line_color} width 0.6
    dab green
    motif pin
      dot green 0,0 width 2
    band to 100% in 2 {cut}
      ground {grounds}
      motifs pin
    """
}

test "a pair is named only if dabbing can't save it" with scenarios {
  with_design(pin_design("white", "panels", "red"), () => {
    expect run_eggs().stdout.starts_with("Dye order: white > red\nDabs: green on white\n")
  })

  stderr = "eggs: no dye order works: neither green nor red can come after the other\n"
  expect_run(pin_design("white", "panels", "red green"), CommandResult { exit_code: 1, stderr })
}

test "the lines' color can be dabbed only on an egg that has no lines" with scenarios {
  (cut, start) = each(
    ("spaces", "Dye order: white\nDabs: green on white\n\n"),
    ("panels", "Dye order: white > green\n\n"),
  )
  with_design(pin_design("green", cut, "white"), () => {
    expect run_eggs().stdout.starts_with(start)
  })
}

test "a curl that's drawn finer than the stylus is refused" with scenarios {
  text = """
    {ball}
    {rivals_on_yellow}
    stylus 0.4
    lines white width 0.6
    motif horn least 40%
      dot yellow 0,0 width 20
      curl white 0,5 0,0 width 0.39
    band to 100% in 4 panels
      ground red
      motifs horn
    """
  stderr = "eggs: line 10: a width of 0.39 is finer than the stylus, which lays 0.4\n"
  expect_run(text, CommandResult { exit_code: 2, stderr })
}

test "dividing lines that are finer than the stylus are refused" with scenarios {
  text = """
    {ball}
    {rivals_on_yellow}
    lines white width 0.6
    stylus 0.7
    motif sun least 40%
      dot yellow 0,0 width 20
      line white 0,-3 0,3 width 1
    band to 100% in 4 panels
      ground red
      motifs sun
    """
  stderr = "eggs: line 6: a width of 0.6 is finer than the stylus, which lays 0.7\n"
  expect_run(text, CommandResult { exit_code: 2, stderr })
}

test "a second stylus line is refused" with scenarios {
  text = """
    {ball}
    {rivals_on_yellow}
    stylus 0.4
    lines white width 0.6
    stylus 0.5
    motif sun least 40%
      dot yellow 0,0 width 20
      line white 0,-3 0,3 width 0.6
    band to 100% in 4 panels
      ground red
      motifs sun
    """
  stderr = "eggs: line 8: there's already a line for 'stylus'\n"
  expect_run(text, CommandResult { exit_code: 2, stderr })
}

test "says which shrunk copies have fine shapes kept at stylus width" with scenarios {
  text = """
    {ball}
    {rivals_on_yellow}
    stylus 0.4
    lines white width 0.6
    motif sun least 40%
      dot yellow 0,0 width 20
      line white 0,-3 0,3 width 0.6
    motif moon least 40%
      dot yellow 0,0 width 14
      line white 0,-3 0,3 width 0.6
    band to 100% in 12 panels
      ground red
      motifs sun moon
    """
  stdout = """
    Dye order: white > yellow > red

    1. Wax what stays white, then dye the egg yellow.
       - band 1, sun, shape 2 (line)
       - band 1, moon, shape 2 (line)
       - dividing lines
    2. Wax what stays yellow, then dye the egg red.
       - band 1, sun, shape 1 (dot)
       - band 1, moon, shape 1 (dot)
    3. Melt the wax off. Whatever was left bare is red.

    Crowded motifs:
       - band 1, sun: 6 shrunk to 50%, fine shapes kept at stylus width
       - band 1, moon: 6 shrunk to 72%

    """
  expect_run(text, CommandResult { stdout })
}

test "curls and dots are kept at stylus width, and petals and polygons aren't" with scenarios {
  text = """
    {ball}
    {rivals_on_yellow}
    lines white width 0.6
    motif horn least 40%
      dot yellow 0,0 width 20
      curl white 0,5 0,0 width 0.6
    motif eye least 40%
      dot yellow 0,0 width 20
      dot white 0,0 width 0.7
    motif leaf least 40%
      dot yellow 0,0 width 20
      petal white 0,-3 0,3 width 0.3
    motif ray least 40%
      dot yellow 0,0 width 20
      polygon white -0.15,0 0,4 0.15,0
    band to 100% in 12 panels
      ground red
      motifs horn eye leaf ray
    stylus 0.4
    """
  stdout = """
    Dye order: white > yellow > red

    1. Wax what stays white, then dye the egg yellow.
       - band 1, horn, shape 2 (curl)
       - band 1, eye, shape 2 (dot)
       - band 1, leaf, shape 2 (petal)
       - band 1, ray, shape 2 (polygon)
       - dividing lines
    2. Wax what stays yellow, then dye the egg red.
       - band 1, horn, shape 1 (dot)
       - band 1, eye, shape 1 (dot)
       - band 1, leaf, shape 1 (dot)
       - band 1, ray, shape 1 (dot)
    3. Melt the wax off. Whatever was left bare is red.

    Crowded motifs:
       - band 1, horn: 3 shrunk to 50%, fine shapes kept at stylus width
       - band 1, eye: 3 shrunk to 50%, fine shapes kept at stylus width
       - band 1, leaf: 3 shrunk to 50%
       - band 1, ray: 3 shrunk to 50%

    """
  expect_run(text, CommandResult { stdout })
}

test "a shape that shrinks to exactly the stylus's width isn't reported as kept" with scenarios {
  text = """
    {ball}
    {rivals_on_yellow}
    stylus 0.6
    lines white width 0.6
    motif even least 40%
      dot yellow 0,0 width 20
      line white 0,-3 0,3 width 1.2
    motif under least 40%
      dot yellow 0,0 width 20
      line white 0,-3 0,3 width 1.19
    motif small least 40%
      dot yellow 0,0 width 6
      line white 0,-1 0,1 width 0.6
    band to 100% in 12 panels
      ground red
      motifs even under small
    """
  stdout = """
    Dye order: white > yellow > red

    1. Wax what stays white, then dye the egg yellow.
       - band 1, even, shape 2 (line)
       - band 1, under, shape 2 (line)
       - band 1, small, shape 2 (line)
       - dividing lines
    2. Wax what stays yellow, then dye the egg red.
       - band 1, even, shape 1 (dot)
       - band 1, under, shape 1 (dot)
       - band 1, small, shape 1 (dot)
    3. Melt the wax off. Whatever was left bare is red.

    Crowded motifs:
       - band 1, even: 4 shrunk to 50%
       - band 1, under: 4 shrunk to 50%, fine shapes kept at stylus width

    """
  expect_run(text, CommandResult { stdout })
}

test "a dabbed line is kept at stylus width, and a dropped copy is only reported as dropped"
    with scenarios {
  text = """
    {ball}
    {rivals_on_yellow}
    dab green
    stylus 0.5
    lines white width 0.6
    motif sun least 40%
      dot yellow 0,0 width 20
      line green 0,-3 0,3 width 0.6
    motif moon least 90%
      dot yellow 0,0 width 20
      line white 0,-3 0,3 width 0.6
    band to 100% in 8 panels
      ground red
      motifs sun moon
    """
  stdout = """
    Dye order: white > yellow > red
    Dabs: green on yellow

    1. Wax what stays white, then dye the egg yellow.
       - dividing lines
    2. Wax what stays yellow.
       - band 1, sun, shape 1 (dot)
    3. Dab green on these and wax them, then dye the egg red.
       - band 1, sun, shape 2 (line)
    4. Melt the wax off. Whatever was left bare is red.

    Crowded motifs:
       - band 1, sun: 4 shrunk to 79%, fine shapes kept at stylus width
       - band 1, moon: 4 dropped

    """
  expect_run(text, CommandResult { stdout })
}

test "with no stylus line, a line thins with its motif" with scenarios {
  text = """
    {ball}
    {rivals_on_yellow}
    lines white width 0.6
    motif sun least 40%
      dot yellow 0,0 width 20
      line white 0,-3 0,3 width 0.1
    band to 100% in 12 panels
      ground red
      motifs sun
    """
  stdout = """
    Dye order: white > yellow > red

    1. Wax what stays white, then dye the egg yellow.
       - band 1, sun, shape 2 (line)
       - dividing lines
    2. Wax what stays yellow, then dye the egg red.
       - band 1, sun, shape 1 (dot)
    3. Melt the wax off. Whatever was left bare is red.

    Crowded motifs:
       - band 1, sun: 12 shrunk to 50%

    """
  expect_run(text, CommandResult { stdout })
}

// Twelve panels shrink the eye to 50%. The white dot is then kept 0.4 wide, and covers a green one
// that was drawn up to 0.8 wide.
fn eye_design(dyes: Str, green_width: F64, panels: Int = 12, rows: Int = 1) -> Text {
  """
    {ball}
    {dyes}
    stylus 0.4
    lines white width 0.6
    motif eye least 10%
      dot yellow 0,0 width 20
      dot green 0,0 width {green_width}
      dot white 0,0 width 0.4
    band to 100% in {panels} panels
      ground red
      motifs eye
      rows {rows}
    """
}

test "a shape that's covered by one at stylus width costs no bath or dab, and spoils no order"
    with scenarios {
  stdout = """
    Dye order: white > yellow > red

    1. Wax what stays white, then dye the egg yellow.
       - band 1, eye, shape 3 (dot)
       - dividing lines
    2. Wax what stays yellow, then dye the egg red.
       - band 1, eye, shape 1 (dot)
    3. Melt the wax off. Whatever was left bare is red.

    Crowded motifs:
       - band 1, eye: 12 shrunk to 50%, fine shapes kept at stylus width

    """
  red_covers_green = """
    dye yellow #f7c520 covers white
    dye green #3f9b4b covers white yellow
    dye red #c4211d covers white yellow green
    """
  dyes = each(rivals_on_yellow, red_covers_green, "{rivals_on_yellow}\ndab green")
  expect_run(eye_design(dyes, each(0.7, 0.8)), CommandResult { stdout })
}

test "a shape that still has a rim in some copy needs its color" with scenarios {
  text =
    each(eye_design(rivals_on_yellow, 0.9), eye_design(rivals_on_yellow, 0.7, panels: 6, rows: 3))
  stderr = "eggs: no dye order works: neither green nor red can come after the other\n"
  expect_run(text, CommandResult { exit_code: 1, stderr })
}

fn red_design(bands: Str) -> Text {
  "{hen}\ndye red #c00 covers white\nlines white width 0.6\n{bands}"
}

test "a second design isn't replaced by a sheet, and an old sheet is" with scenarios {
  second = red_design("band to 50%\nband to 100%\nground red")
  stderr = "eggs: \"b.egg\" already exists, and only a file whose name ends in .svg is replaced\n"
  stdout = """
    Dye order: white > red

    1. Wax what stays white, then dye the egg red.
       - band 1, white ground
       - dividing lines
    2. Melt the wax off. Whatever was left bare is red.

    """
  with_design(red_design("band to 100% in 8 panels\nground red"), () => {
    scenarios.write_file("b.egg", second)
    expect run_command("in.egg b.egg") == CommandResult { exit_code: 2, stderr }
    expect read_file("b.egg") == second

    scenarios.write_file("old.SVG", "<svg></svg>")
    expect run_command("b.egg old.SVG") == CommandResult { stdout }
    expect read_file("old.SVG") is some(svg) and svg.contains("dye the egg red")
  })
}

test "a new file may have any name, but it's only replaced if that ends in .svg" with scenarios {
  is_sheet = each(true, false)
  name = if is_sheet {
    each("a.svg", "a.SvG", "a.egg.svg", ".svg")
  } else {
    each("a", "svg", "asvg", "a.svgz", "a.svg.egg", "a.svg.")
  }

  with_design(red_design("band to 100%"), () => {
    expect run_command("in.egg {name}").exit_code == 0
    saved = read_file(name)
    scenarios.write_file(name, "")
    expect run_command("in.egg {name}").exit_code == if is_sheet { 0 } else { 2 }
    expect saved != "" and read_file(name) == if is_sheet { saved } else { "" }
  })
}

test "that no order works is reported ahead of a file that can't be replaced" with scenarios {
  text = """
    {hen}
    dye green #3f9b4b covers white
    dye blue #2a8fc4 covers blue
    dye red #c4211d covers white
    lines white width 0.6
    band to 100% in 6 panels
      ground red blue green
    """
  stderr = "eggs: no dye order works: no baths lead from the bare shell to blue; "
    + "neither green nor red can come after the other\n"
  with_design(text, () => {
    scenarios.write_file("notes.txt", "Buy beeswax.\n")
    expect run_command("in.egg notes.txt") == CommandResult { exit_code: 1, stderr }
    expect read_file("notes.txt") == "Buy beeswax.\n"
  })
}

test "a design isn't replaced by its own sheet, even if its name ends in .svg" with scenarios {
  text = red_design("band to 100% in 8 panels\nground red")
  with_design(text, () => {
    scenarios.write_file("in.svg", text)
    expect run_command("in.svg in.svg")
      == CommandResult { exit_code: 2, stderr: "eggs: the sheet would replace the design\n" }
    expect read_file("in.svg") == text
  })
}

test "a garland that follows its band is as large as fits, whatever its least" with scenarios {
  text = """
    {hen}
    dye red #c00 covers white
    lines white width 0.6
    motif garland {each("least 70%", "", "least 20%")}
      petal red 9,6 11,8 width 1 mirrored
      dot red 0,0 width 1
    band to 8%
    band to 13%
      motifs garland
    band to 100%
    """
  stdout = """
    Dye order: white > red

    1. Wax what stays white, then dye the egg red.
       - band 1, white ground
       - band 2, white ground
       - band 3, white ground
       - dividing lines
    2. Melt the wax off. Whatever was left bare is red.

    Crowded motifs:
       - band 2, garland: 1 shrunk to 93%

    """
  expect_run(text, CommandResult { stdout })
}

test "a seed that fits is kept, though at its least it would be too wide" with scenarios {
  text = """
    {hen}
    dye red #c00 covers white
    lines white width 0.6
    stylus 0.6
    motif seed least {each(30, 20)}%
      dot red 0,-3 width 1
    band to 20% in 36 panels
      motifs seed
      rows 2
    band to 100%
    """
  stdout = """
    Dye order: white > red

    1. Wax what stays white, then dye the egg red.
       - band 1, white ground
       - band 2, white ground
       - dividing lines
    2. Melt the wax off. Whatever was left bare is red.

    Crowded motifs:
       - band 1, row 1, seed: 36 dropped
       - band 1, row 2, seed: 36 shrunk to 80%

    """
  expect_run(text, CommandResult { stdout })
}

test "a rim that's too thin to see costs no bath, and spoils no order" with scenarios {
  text = """
    {hen}
    dye red #c00 covers white
    lines white width 0.6
    dye black #000 covers {each("white", "white red")}
    stylus 0.6
    motif eye least 20%
      dot red 0,0 width 1.6
      dot white 0,0 width 0.8
    band to 100% in 68 panels
      ground black
      motifs eye
    """
  stdout = """
    Dye order: white > black

    1. Wax what stays white, then dye the egg black.
       - band 1, eye, shape 2 (dot)
       - dividing lines
    2. Melt the wax off. Whatever was left bare is black.

    Crowded motifs:
       - band 1, eye: 68 shrunk to 39%, fine shapes kept at stylus width

    """
  expect_run(text, CommandResult { stdout })
}

test "a rim and a ground of 0.06 mm each get their bath" with scenarios {
  text = """
    {ball}
    dye gold #fb2 covers white
    dye red #c00 covers white gold
    dye black #000 covers white gold red
    stylus 0.6
    lines white width 0.63
    motif eye least 20%
      dot red 0,0 width 1.6
      dot white 0,0 width 0.8
    band to 30%
      ground black
    band to 31%
      ground gold
    band to 69% in 64 panels
      ground black
      motifs eye
    band to 100%
      ground black
    """
  stdout = """
    Dye order: white > gold > red > black

    1. Wax what stays white, then dye the egg gold.
       - band 3, eye, shape 2 (dot)
       - dividing lines
    2. Wax what stays gold, then dye the egg red.
       - band 2, gold ground
    3. Wax what stays red, then dye the egg black.
       - band 3, eye, shape 1 (dot)
    4. Melt the wax off. Whatever was left bare is black.

    Crowded motifs:
       - band 3, eye: 64 shrunk to 45%, fine shapes kept at stylus width

    """
  expect_run(text, CommandResult { stdout })
}

test "a ground that the lines leave 0.005 mm of is refused" with scenarios {
  text = """
    {hen}
    dye red #c00 covers white
    dye black #000 covers white red
    stylus 0.8
    lines white width 0.8
    band to 50%
      ground black
    band to 51%
      ground red
    band to 100%
      ground black
    """
  stderr = "eggs: line 9: this band's fields are narrower than its lines\n"
  expect_run(text, CommandResult { exit_code: 2, stderr })
}

// Each of d1 to d15 covers white, the bleach and every lower number. The first `used` are grounds.
fn bleach_design(is_reversed: Bool, used: Size) -> Text {
  names: List<Text> = List.filled_by(15, at => "d{at + 1}")
  var dyes: List<Text> =
    List.filled_by(15, at => "dye {names[at]} #c00 covers white bleach {names[..at].join(" ")}")
  if is_reversed { dyes.reverse() }
  """
    {hen}
    {dyes.join("\n")}
    dye bleach #eee covers {names.join(" ")}
    lines white width 0.6
    band to 100% in 15 panels
      ground {names[..used].join(" ")}
    """
}

test "29 baths, where 15 would do, come with a warning" with scenarios {
  set_time_limit(120s)
  var stdout = """
    Dye order: white > {List.filled_by(15, at => "d{15 - at}").join(" > bleach > ")}
    This order may not be the shortest.

    1. Wax what stays white, then dye the egg d15.
       - dividing lines

    """
  for done in 1..15 {
    stdout.add("{2 * done}. Wax what stays d{16 - done}, then dye the egg bleach.\n")
    stdout.add("   - band 1, d{16 - done} ground\n")
    stdout.add("{2 * done + 1}. Add no wax, then dye the egg d{15 - done}.\n")
  }

  stdout.add("30. Melt the wax off. Whatever was left bare is d1.\n")
  with_design(bleach_design(true, 15), () => { expect run_eggs() == CommandResult { stdout } })
}

test "the same dyes need no warning if six are used, or each gets just one bath" with scenarios {
  set_time_limit(120s)
  (is_reversed, used) = each((true, 6), (false, 15))
  with_design(bleach_design(is_reversed, used), () => {
    printed = run_eggs().stdout
    lines = printed.lines()
    expect lines[0].count(" > ") == used and lines[1] == ""
  })
}
