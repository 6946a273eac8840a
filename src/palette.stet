// The design's colors: the shell's, and then each dye's.
import colors { Color }
import ./dyes { ColorId, Table }
import ./words { Line }

const max_dabs = 6

pub data Swatch { name: Text, color: Color }
pub data Palette { swatches: List<Swatch>, dyes: Table }

// Reads `shell NAME COLOR`, and `dye NAME COLOR covers NAME...`.
pub fn Palette.read(shell: Line, dye_lines: [Line]) -> Palette {
  var lines: List<Line> = [shell], swatches = List<Swatch>()
  lines.extend(dye_lines)
  for edit line in lines {
    swatch = read_swatch(edit line)
    if swatches.any(other => other.name == swatch.name) {
      fail line.mistake("there's already a color named '{swatch.name}'")
    }

    swatches.push(swatch)
  }

  // A dye may cover one that's listed after it, so all the names had to be read first.
  var palette = Palette { swatches, dyes: Table { size: lines.size, pairs: Set() } }
  lines[0].finish()
  for dye in 1..lines.size {
    edit line = lines[dye]
    line.demand("covers")
    for name in line.words("a color's name") {
      palette.dyes.pairs.add((dye, palette.find(name, line)))
    }
  }

  palette
}

// dab NAME...
pub fn Palette.read_dabs(edit self, take line: Line) {
  names = line.words("a dye's name")
  if names.size > max_dabs {
    fail line.mistake("at most {max_dabs} dyes can be dabbed, but this line has {names.size}")
  }

  for name in names {
    dye = @find(name, line)
    if dye == dyes.shell {
      fail line.mistake("'{name}' is the shell's color, and not a dye")
    }

    if not @dyes.dabbable.add(dye) { fail line.mistake("'{name}' is on this line twice") }
  }
}

fn read_swatch(edit line: Line) -> Swatch {
  name = line.word("a name")
  code = line.word("a color such as #c81e1e")
  if colors.parse(code) is some(color) and color.alpha() == 255 { return Swatch { name, color } }
  fail line.mistake("expected a color such as #c81e1e, but found '{code}'")
}

pub fn Palette.find(self, name: Str, line: Line) -> ColorId {
  @swatches.find_where(swatch => swatch.name == name)
    else fail line.mistake("there's no color named '{name}'")
}

pub fn Palette.name(self, color: ColorId) -> Str { @swatches[color].name }

test "a dye can cover one that's listed later" {
  lines = words.lines_of("shell white #fff\ndye red #f00 covers gold\ndye gold gold covers white")
  palette = Palette.read(lines[0], lines[1..])
  expect palette.swatches[1] == Swatch { name: "red", color: colors.rgb(255, 0, 0) }
  expect palette.dyes == Table { size: 3, pairs: Set.of([(1, 2), (2, 0)]) }
}
