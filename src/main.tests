// These tests run the real main on a simulated machine.
import server/scenarios { CommandResult, read_file, run_command }

const sample = """
  egg 58 by 44
  shell white #ffffff
  dye green #00aa00 covers white
  dye orange #ff8800 covers green
  dye red #cc0000 covers white orange
  dye blue #0000cc covers blue
  lines white width 0.6
  motif seed least 50%
    dot green 0,0 width 5
  band to 30% in 12 panels
    ground red
    motifs seed
    rows 3
  band to 100%
    ground red
  """

fn with_design(text: Str, scene: fn()) {
  scenarios.run(main, autostart: false, files: [("in.egg", text)], scene)
}

fn run_eggs() -> CommandResult { run_command("in.egg out.svg") }

test "prints the stages, and the motifs that were crowded" with scenarios {
  expected = """
    Dye order: white > green > orange > red

    1. Wax what stays white, then dye the egg green.
       - dividing lines
    2. Wax what stays green, then dye the egg orange.
       - band 1, seed, shape 1 (dot)
    3. Add no wax, then dye the egg red.
    4. Melt the wax off. Whatever was left bare is red.

    Crowded motifs:
       - band 1, row 1, seed: 12 dropped
       - band 1, row 2, seed: 12 shrunk to 85%

    """
  with_design(sample, () => { expect run_eggs() == CommandResult { stdout: expected } })
}

test "saves the sheet of the plan that it prints, in place of an old one" with scenarios {
  wanted = design.read(sample)
  plan = Plan(wanted.palette.dyes, layout.lay_out(wanted).areas)
  with_design(sample, () => {
    scenarios.write_file("out.svg", "old")
    expect run_eggs().stdout.starts_with(report.instructions(plan, wanted.palette))
    expect read_file("out.svg") == sheet.draw(wanted, plan)
  })
}

test "names two colors that can't share an egg" with scenarios {
  stderr = "eggs: no dye order works: neither green nor red can come after the other\n"
  with_design(sample.replace("white orange", "white"), () => {
    expect run_eggs() == CommandResult { exit_code: 1, stderr }
    expect read_file("out.svg") is none
  })
}

test "names a color that can't be reached" with scenarios {
  stderr = "eggs: no dye order works: no baths lead from the bare shell to blue\n"
  with_design(sample.replace("dot green", "dot blue"), () => {
    expect run_eggs() == CommandResult { exit_code: 1, stderr }
    expect read_file("out.svg") is none
  })
}

test "a color that only dropped motifs have needs no bath" with scenarios {
  with_design(sample.replace("dot green 0,0 width 5", "dot blue 0,0 width 50"), () => {
    expect run_eggs().stdout.starts_with("Dye order: white > red\n")
  })
}

test "a plain egg needs nothing" with scenarios {
  stdout = "Dye order: brown\n\nThe egg stays brown, so it needs no wax and no dye.\n"
  with_design("egg 58 by 44\nshell brown tan\nlines brown width 1\nband to 100%", () => {
    expect run_eggs() == CommandResult { stdout }
  })
}

test "a mistake in the design, or a missing one, exits with 2" with scenarios {
  with_design(sample.replace("dot green", "dot pink"), () => {
    expect run_eggs()
      == CommandResult { exit_code: 2, stderr: "eggs: line 9: there's no color named 'pink'\n" }
    expect run_command("x out.svg")
      == CommandResult { exit_code: 2, stderr: "eggs: \"x\": no such file or folder\n" }
  })
}

test "a damaged design is planned or refused, and never panics" (position: u16, new_byte: u8?) {
  var input = copy sample.bytes
  index = Int(position) % input.size
  if new_byte is some(byte) { input[index] = byte } else { input.truncate(index) }
  damaged = design.read(input.utf8_lossy()) catch _ { return }
  laid_out = layout.lay_out(damaged) catch _ { return }
  _ = Plan(damaged.palette.dyes, laid_out.areas) catch _ { return }
}

test "the design is never overwritten, and a sheet that can't be saved exits with 3"
    with scenarios {
  with_design(sample, () => {
    expect run_command("in.egg ./in.egg")
      == CommandResult { exit_code: 2, stderr: "eggs: the sheet would replace the design\n" }
    expect read_file("in.egg") == sample
    expect run_command("in.egg nowhere/out.svg") is CommandResult { exit_code: 3, stdout: "", .. }
  })
}

const rose: [u8] = embed "../designs/rose.egg"
const triangles: [u8] = embed "../designs/triangles.egg"

test "the designs that come with the program are planned" with scenarios {
  (text, colors) = each(
    (rose.utf8_lossy(), "white > yellow > green > orange > red > black"),
    (triangles.utf8_lossy(), "white > gold > blue > orange > red > plum"),
  )
  with_design(text, () => {
    expect run_eggs().stdout.starts_with("Dye order: {colors}\n")
  })
}

test "a name can't send commands to the terminal" with scenarios {
  with_design(sample.replace("seed", "\u{1b}[2Kseed").replace("red", "r\u{8}ed"), () => {
    printed = run_eggs().stdout
    expect printed.contains("band 1, \u{fffd}[2Kseed, shape 1")
      and printed.contains("bare is r\u{fffd}ed.")
    expect printed.char_list().all(each => each == '\n' or not each.is_unsafe_to_print())
  })
}
