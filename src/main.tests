// Helpers that run the real main on a simulated machine, and a few tests of the whole command. The
// rest are in command/, with a file for each subject.
import server/scenarios { CommandResult, read_file, run_command }

// A test writes out its whole design, and may use these for some of the lines. Each is a run of
// whole lines, with no newline at the end.
pub const hen = "egg 58 by 44\nshell white #fbf6ea"
pub const ball = "egg 44 by 44 widest 50%\nshell white #fbf6ea"

// In both of these tables, neither of green and red covers the other.
pub const rivals_on_yellow = """
  dye yellow #f7c520 covers white
  dye green #3f9b4b covers white yellow
  dye red #c4211d covers white yellow
  """

pub const rivals_under_black = """
  dye green #3f9b4b covers white
  dye red #b81d24 covers white
  dye black #111111 covers white green red
  """

pub fn with_design(text: Str, scene: fn()) {
  scenarios.run(main, autostart: false, files: [("in.egg", text)], scene)
}

pub fn run_eggs() -> CommandResult { run_command("in.egg out.svg") }

// Runs the design with no sheet, and then over an old one. A run that succeeds has to save its
// sheet both times, and any other has to leave the file as it was.
pub fn expect_run(text: Str, expected: CommandResult) {
  with_design(text, () => {
    old_sheets: List<Text?> = [none, "old"]
    for old_sheet in old_sheets {
      if old_sheet is some(contents) { scenarios.write_file("out.svg", contents) }
      expect run_eggs() == expected
      if expected.exit_code == 0 {
        expect read_file("out.svg") is some(svg) and svg.contains("</svg>")
      } else {
        expect read_file("out.svg") == old_sheet
      }
    }
  })
}

pub const sample = """
  egg 58 by 44
  shell white #ffffff
  dye green #00aa00 covers white
  dye orange #ff8800 covers green
  dye red #cc0000 covers white orange
  dye blue #0000cc covers blue
  lines white width 0.6
  motif seed least 50%
    dot green 0,0 width 5
  band to 30% in 12 panels
    ground red
    motifs seed
    rows 3
  band to 100%
    ground red
  """

test "prints the steps, and the motifs that were crowded" with scenarios {
  stdout = """
    Dye order: white > green > orange > red

    1. Wax what stays white, then dye the egg green.
       - dividing lines
    2. Wax what stays green, then dye the egg orange.
       - band 1, seed, shape 1 (dot)
    3. Add no wax, then dye the egg red.
    4. Melt the wax off. Whatever was left bare is red.

    Crowded motifs:
       - band 1, row 1, seed: 12 dropped
       - band 1, row 2, seed: 12 shrunk to 85%

    """
  expect_run(sample, CommandResult { stdout })
}

test "a damaged design is planned or refused, and never panics" (position: u16, new_byte: u8?) {
  var input = copy sample.bytes
  index = Int(position) % input.size
  if new_byte is some(byte) { input[index] = byte } else { input.truncate(index) }
  damaged = design.read(input.utf8_lossy()) catch _ { return }
  laid_out = layout.lay_out(damaged) catch _ { return }
  _ = Plan(damaged.palette.dyes, laid_out.areas) catch _ { return }
}

const readme: [u8] = embed "../README.md"
const flower: [u8] = embed "../designs/flower.egg"

test "README.md shows its example design, and what's printed for it" with scenarios {
  with_design(flower.utf8_lossy(), () => {
    printed = run_eggs().stdout
    expect printed.starts_with("Dye order:")
    for shown in [flower.utf8_lossy(), printed] {
      indented = shown.lines().map(line => if line == "" { "\n" } else { "    {line}\n" }).join("")
      expect readme.contains("\n\n{indented}\n")
    }
  })
}

const rose: [u8] = embed "../designs/rose.egg"
const triangles: [u8] = embed "../designs/triangles.egg"

test "the designs that come with the program are planned" with scenarios {
  (text, colors) = each(
    (rose.utf8_lossy(), "white > yellow > green > orange > red > black"),
    (triangles.utf8_lossy(), "white > gold > blue > orange > red > plum"),
  )
  with_design(text, () => {
    expect run_eggs().stdout.starts_with("Dye order: {colors}\n")
  })
}
