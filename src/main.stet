// eggs DESIGN SHEET
//
// Prints the steps of waxing and dyeing that produce a design, and draws them on an SVG sheet.
import cli
import io
import system
import ./design
import ./layout
import ./plan { Plan }
import ./report
import ./sheet
import ./words { Mistake }

// No file is changed unless there's a plan to draw.
claim before io.save(_, _, _) { Plan.new returned _ }
claim never uses files except [files.read, io.save]

// No existing file is replaced unless it was named as an .svg sheet.
claim before io.save(path, _, _) {
  path.display().lower_ascii().ends_with(".svg")
    or output_devices.has(path.display())
    or (last io.stat(path) returned found and found?.kind != :file)
}

// The shell may have sent one of these to an ordinary file, but a save only adds to that.
const output_devices: List<Text> = ["/dev/stdout", "/dev/stderr", "/dev/fd/1", "/dev/fd/2"]

// Plans the waxing and dyeing of an egg.
data Options {
  design: cli.File,  // the egg, its dyes, its motifs and its bands
  sheet: cli.File,   // the SVG file to write
}

Options is cli.Cli { design as "DESIGN", sheet as "SHEET" }

table Trouble | exit_code: u8 {
  no_order    | 1
  bad_input   | 2
  lost_output | 3
}

data Failure { trouble: Trouble, message: Text }

fn bad_design(mistake: Mistake) -> Failure {
  place = if mistake.line is some(number) { "line {number}: " } else { "" }
  Failure { trouble: :bad_input, message: "{place}{mistake.message}" }
}

fn run(options: Options) {
  text = io.read_text(options.design.path()) catch e {
    fail Failure { trouble: :bad_input, message: "{e}" }
  }

  wanted = design.read(text) catch e { fail bad_design(e) }
  laid_out = layout.lay_out(wanted) catch e { fail bad_design(e) }
  plan = Plan(wanted.palette.dyes, laid_out.areas) catch e {
    fail Failure { trouble: :no_order, message: report.conflicts(e.conflicts, wanted.palette) }
  }

  instructions = report.instructions(plan, wanted.palette) + report.crowding(laid_out.crowded)
  deliver(options, sheet.draw(wanted, plan), instructions) catch io.Error(e) {
    fail Failure { trouble: :lost_output, message: "{e}" }
  }
}

fn deliver(options: Options, svg: Str, instructions: Str) {
  path = options.sheet.path()
  if io.is_same_file(options.design.path(), path) {
    fail Failure { trouble: :bad_input, message: "the sheet would replace the design" }
  }

  name = path.display()
  is_for_sheets = name.lower_ascii().ends_with(".svg") or output_devices.has(name)
  if not is_for_sheets and io.stat(path)?.kind == :file {
    fail Failure {
      trouble: :bad_input,
      message: "\"{name}\" already exists, and only a file whose name ends in .svg is replaced",
    }
  }

  io.save(path, svg)
  io.write_stdout(instructions)
}

fn main() -> u8 {
  options = cli.read<Options>("eggs") catch e { return cli.report(e) }
  run(options) catch e {
    return io.report(e.trouble.exit_code, "eggs: {system.unquoted_line(e.message)}")
  }

  0
}
