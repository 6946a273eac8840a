// Which files the command saves its sheet over, and which it leaves alone.
import server/scenarios { CommandResult, read_file, run_command }
import ../design
import ../layout
import ../main { hen, run_eggs, sample, with_design }
import ../plan { Plan }
import ../report
import ../sheet

fn red_design(bands: Str) -> Text {
  "{hen}\ndye red #c00 covers white\nlines white width 0.6\n{bands}"
}

test "saves the sheet of the plan that it prints, in place of an old one" with scenarios {
  wanted = design.read(sample)
  plan = Plan(wanted.palette.dyes, layout.lay_out(wanted).areas)
  with_design(sample, () => {
    scenarios.write_file("out.svg", "old")
    expect run_eggs().stdout.starts_with(report.instructions(plan, wanted.palette))
    expect read_file("out.svg") == sheet.draw(wanted, plan)
  })
}

test "the design is never overwritten, and a sheet that can't be saved exits with 3"
    with scenarios {
  with_design(sample, () => {
    expect run_command("in.egg ./in.egg")
      == CommandResult { exit_code: 2, stderr: "eggs: the sheet would replace the design\n" }
    expect read_file("in.egg") == sample
    expect run_command("in.egg nowhere/out.svg") is CommandResult { exit_code: 3, stdout: "", .. }
  })
}

test "a design isn't replaced by its own sheet, even if its name ends in .svg" with scenarios {
  text = red_design("band to 100% in 8 panels\nground red")
  with_design(text, () => {
    scenarios.write_file("in.svg", text)
    expect run_command("in.svg in.svg")
      == CommandResult { exit_code: 2, stderr: "eggs: the sheet would replace the design\n" }
    expect read_file("in.svg") == text
  })
}

test "a second design isn't replaced by a sheet, and an old sheet is" with scenarios {
  second = red_design("band to 50%\nband to 100%\nground red")
  stderr = "eggs: \"b.egg\" already exists, and only a file whose name ends in .svg is replaced\n"
  stdout = """
    Dye order: white > red

    1. Wax what stays white, then dye the egg red.
       - band 1, white ground
       - dividing lines
    2. Melt the wax off. Whatever was left bare is red.

    """
  with_design(red_design("band to 100% in 8 panels\nground red"), () => {
    scenarios.write_file("b.egg", second)
    expect run_command("in.egg b.egg") == CommandResult { exit_code: 2, stderr }
    expect read_file("b.egg") == second

    scenarios.write_file("old.SVG", "<svg></svg>")
    expect run_command("b.egg old.SVG") == CommandResult { stdout }
    expect read_file("old.SVG") is some(svg) and svg.contains("dye the egg red")
  })
}

test "a new file may have any name, but it's only replaced if that ends in .svg" with scenarios {
  is_sheet = each(true, false)
  name = if is_sheet {
    each("a.svg", "a.SvG", "a.egg.svg", ".svg")
  } else {
    each("a", "svg", "asvg", "a.svgz", "a.svg.egg", "a.svg.")
  }

  with_design(red_design("band to 100%"), () => {
    expect run_command("in.egg {name}").exit_code == 0
    saved = read_file(name)
    scenarios.write_file(name, "")
    expect run_command("in.egg {name}").exit_code == if is_sheet { 0 } else { 2 }
    expect saved != "" and read_file(name) == if is_sheet { saved } else { "" }
  })
}

test "that no order works is reported ahead of a file that can't be replaced" with scenarios {
  text = """
    {hen}
    dye green #3f9b4b covers white
    dye blue #2a8fc4 covers blue
    dye red #c4211d covers white
    lines white width 0.6
    band to 100% in 6 panels
      ground red blue green
    """
  stderr = "eggs: no dye order works: no baths lead from the bare shell to blue; "
    + "neither green nor red can come after the other\n"
  with_design(text, () => {
    scenarios.write_file("notes.txt", "Buy beeswax.\n")
    expect run_command("in.egg notes.txt") == CommandResult { exit_code: 1, stderr }
    expect read_file("notes.txt") == "Buy beeswax.\n"
  })
}
