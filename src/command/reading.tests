// Designs that are missing, mistaken or oddly written.
import server/scenarios { CommandResult, run_command }
import ../main { expect_run, hen, rivals_under_black, run_eggs, sample, with_design }

test "a mistake in the design, or a missing one, exits with 2" with scenarios {
  with_design(sample.replace("dot green", "dot pink"), () => {
    expect run_eggs()
      == CommandResult { exit_code: 2, stderr: "eggs: line 9: there's no color named 'pink'\n" }
    expect run_command("x out.svg")
      == CommandResult { exit_code: 2, stderr: "eggs: \"x\": no such file or folder\n" }
  })
}

test "a name can't send commands to the terminal" with scenarios {
  with_design(sample.replace("seed", "\u{1b}[2Kseed").replace("red", "r\u{8}ed"), () => {
    printed = run_eggs().stdout
    expect printed.contains("band 1, \u{fffd}[2Kseed, shape 1")
      and printed.contains("bare is r\u{fffd}ed.")
    expect printed.char_list().all(each => each == '\n' or not each.is_unsafe_to_print())
  })
}

// What follows this begins on line 9.
fn seed_design(rest: [Str]) -> Text {
  """
    {hen}
    {rivals_under_black}
    lines white width 0.6
    motif seed
      dot white 0,0 width 2
    {rest.join("\n")}
    """
}

test "a list with more entries than its band has fields is refused" with scenarios {
  berry = "motif berry\ndot red 0,0 width 2"
  (text, message) = each(
    (
      seed_design([berry, "band to 100%", "ground black", "motifs seed berry", "rows 4"]),
      "line 13: 'motifs' has 2 entries, but this band has only 1 field",
    ),
    (
      seed_design(["band to 100% in 2 panels", "ground red black green"]),
      "line 10: 'ground' has 3 entries, but this band has only 2 fields",
    ),
    (
      seed_design([
        "band to 100% in 2 zigzags",
        "ground black",
        "motifs seed",
        "turns 0 90 180 270 45",
      ]),
      "line 12: 'turns' has 5 entries, but this band has only 4 fields",
    ),
  )
  expect_run(text, CommandResult { exit_code: 2, stderr: "eggs: {message}\n" })
}

test "a list with no more entries than that is dealt, evenly or not" with scenarios {
  lists = "ground black black black red\nmotifs seed - seed\nturns 0 90 180 270"
  stdout = """
    Dye order: white > red > black

    1. Wax what stays white, then dye the egg red.
       - band 1, seed, shape 1 (dot)
       - dividing lines
    2. Wax what stays red, then dye the egg black.
       - band 1, red ground
    3. Melt the wax off. Whatever was left bare is black.

    """
  expect_run(seed_design(["band to 100% in 2 zigzags", lists]), CommandResult { stdout })
}
