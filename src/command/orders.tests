// The order of baths that the command prints, and what it says when there's none.
import server/scenarios { CommandResult }
import ../main { expect_run, hen, run_eggs, sample, with_design }

test "a plain egg needs nothing" with scenarios {
  stdout = "Dye order: brown\n\nThe egg stays brown, so it needs no wax and no dye.\n"
  expect_run("egg 58 by 44\nshell brown tan\nlines brown width 1\nband to 100%", CommandResult {
    stdout,
  })
}

test "a color that the egg has twice is waxed the first time" with scenarios {
  text = """
    {hen}
    dye orange #f0801c covers white green
    dye green #3f9b4b covers orange
    dye red #c4211d covers orange
    lines white width 0.6
    band to 100% in 6 diamonds
      ground red green orange
    """
  stdout = """
    Dye order: white > orange > green > orange > red

    1. Wax what stays white, then dye the egg orange.
       - dividing lines
    2. Wax what stays orange, then dye the egg green.
       - band 1, orange ground
    3. Wax what stays green, then dye the egg orange.
       - band 1, green ground
    4. Add no wax, then dye the egg red.
    5. Melt the wax off. Whatever was left bare is red.

    """
  expect_run(text, CommandResult { stdout })
}

test "lines that take the final dye are never waxed" with scenarios {
  text = """
    {hen}
    dye red crimson covers white blue
    dye blue navy covers white red
    lines blue width 0.6
    band to 30% in 6 slants
      ground blue red
    band to 70% in 4 stars
      ground white red
    band to 100% in 4 crosses
    """
  stdout = """
    Dye order: white > red > blue

    1. Wax what stays white, then dye the egg red.
       - band 2, white ground
       - band 3, white ground
    2. Wax what stays red, then dye the egg blue.
       - band 1, red ground
       - band 2, red ground
    3. Melt the wax off. Whatever was left bare is blue.

    """
  expect_run(text, CommandResult { stdout })
}

test "names two colors that can't share an egg" with scenarios {
  stderr = "eggs: no dye order works: neither green nor red can come after the other\n"
  expect_run(sample.replace("white orange", "white"), CommandResult { exit_code: 1, stderr })
}

test "names a color that can't be reached" with scenarios {
  stderr = "eggs: no dye order works: no baths lead from the bare shell to blue\n"
  expect_run(sample.replace("dot green", "dot blue"), CommandResult { exit_code: 1, stderr })
}

// Each of d1 to d15 covers white, the bleach and every lower number. The first `used` are grounds.
fn bleach_design(is_reversed: Bool, used: Size) -> Text {
  names: List<Text> = List.filled_by(15, at => "d{at + 1}")
  var dyes: List<Text> =
    List.filled_by(15, at => "dye {names[at]} #c00 covers white bleach {names[..at].join(" ")}")
  if is_reversed { dyes.reverse() }
  """
    {hen}
    {dyes.join("\n")}
    dye bleach #eee covers {names.join(" ")}
    lines white width 0.6
    band to 100% in 15 panels
      ground {names[..used].join(" ")}
    """
}

test "29 baths, where 15 would do, come with a warning" with scenarios {
  set_time_limit(120s)
  var stdout = """
    Dye order: white > {List.filled_by(15, at => "d{15 - at}").join(" > bleach > ")}
    This order may not be the shortest.

    1. Wax what stays white, then dye the egg d15.
       - dividing lines

    """
  for done in 1..15 {
    stdout.add("{2 * done}. Wax what stays d{16 - done}, then dye the egg bleach.\n")
    stdout.add("   - band 1, d{16 - done} ground\n")
    stdout.add("{2 * done + 1}. Add no wax, then dye the egg d{15 - done}.\n")
  }

  stdout.add("30. Melt the wax off. Whatever was left bare is d1.\n")
  with_design(bleach_design(true, 15), () => { expect run_eggs() == CommandResult { stdout } })
}

test "the same dyes need no warning if six are used, or each gets just one bath" with scenarios {
  set_time_limit(120s)
  (is_reversed, used) = each((true, 6), (false, 15))
  with_design(bleach_design(is_reversed, used), () => {
    printed = run_eggs().stdout
    lines = printed.lines()
    expect lines[0].count(" > ") == used and lines[1] == ""
  })
}
