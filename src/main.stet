// eggs DESIGN
//
// Prints the stages of waxing and dyeing that produce a design.
import cli
import io
import system
import ./design
import ./layout
import ./plan { Plan }
import ./report
import ./words { Mistake }

// Plans the waxing and dyeing of an egg.
data Options {
  design: cli.File,  // the egg, its dyes, its motifs and its bands
}

Options is cli.Cli { design as "DESIGN" }

table Trouble | exit_code: u8 {
  no_order    | 1
  bad_input   | 2
  lost_output | 3
}

data Failure { trouble: Trouble, message: Text }

fn bad_design(mistake: Mistake) -> Failure {
  place = if mistake.line is some(number) { "line {number}: " } else { "" }
  Failure { trouble: :bad_input, message: "{place}{mistake.message}" }
}

fn run(options: Options) {
  text = io.read_text(options.design.path()) catch e {
    fail Failure { trouble: :bad_input, message: "{e}" }
  }

  wanted = design.read(text) catch e { fail bad_design(e) }
  laid_out = layout.lay_out(wanted) catch e { fail bad_design(e) }
  plan = Plan(wanted.palette.dyes, laid_out.areas) catch e {
    fail Failure { trouble: :no_order, message: report.conflicts(e.conflicts, wanted.palette) }
  }

  io.write_stdout(
    report.instructions(plan, wanted.palette) + report.crowding(laid_out.crowded)
  ) catch e {
    fail Failure { trouble: :lost_output, message: "{e}" }
  }
}

fn main() -> u8 {
  options = cli.read<Options>("eggs") catch e { return cli.report(e) }
  run(options) catch e {
    return io.report(e.trouble.exit_code, "eggs: {system.unquoted_line(e.message)}")
  }

  0
}
