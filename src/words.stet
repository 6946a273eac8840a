// Splits a design file into lines, and reads the words and numbers on each.
import printf
import vectors { vec2 }
import ./egg { Flat }

// `line` is none if the mistake is that something is missing from the whole file.
pub data Mistake { line: Int?, message: Text }

pub type Line {
  pub readonly number: Int,
  pub readonly keyword: Text,
  rest: List<Text>,  // the words that haven't been read
}

// Leaves out blank lines and comments. Any word may be printed, so each is made safe for that.
pub fn lines_of(text: Str) -> List<Line> {
  var lines = List<Line>()
  for index, line in text.trim_prefix("\u{feff}").lines() {
    words: List<Text> = line.cut_text("//").0.words().map(printf.replace_control_chars)
    keyword = words.first() else continue
    lines.push(Line { number: index + 1, keyword, rest: words[1..] })
  }

  lines
}

pub fn Line.mistake(self, message: Str) -> Mistake { Mistake { line: @number, message } }

pub fn Line.is_finished(self) -> Bool { @rest.is_empty() }

pub fn Line.finish(self) {
  if @rest.first() is some(word) { fail @mistake("didn't expect '{word}'") }
}

pub fn Line.word(edit self, what: Str) -> Text {
  if @rest.is_empty() { fail @mistake("expected {what}, but the line ends") }
  @rest.remove(0)
}

// Takes the rest of the line, which has to have a word.
pub fn Line.words(edit self, what: Str) -> List<Text> {
  first: List<Text> = [@word(what)]
  first + replace(edit @rest, [])
}

// Takes the next word if it's this one.
pub fn Line.accept(edit self, word: Str) -> Bool {
  is_next = @rest.first() is some(next) and next == word
  if is_next { _ = @rest.remove(0) }
  is_next
}

pub fn Line.demand(edit self, word: Str) {
  found = @word("'{word}'")
  if found != word { fail @mistake("expected '{word}', but found '{found}'") }
}

// The largest egg known, the elephant bird's, is 340 mm long.
pub table Measure | what: Str                 | unit: Str | low: F64 | high: F64 {
  length          | "a length in millimeters" | ""        | 0.1      | 400.0
  coordinate      | "a coordinate"            | ""        | -400.0   | 400.0
  angle           | "an angle in degrees"     | ""        | -360.0   | 360.0
  widest          | "the widest place"        | "%"       | 30.0     | 70.0
  band_end        | "where the band ends"     | "%"       | 0.0      | 100.0
}

pub fn Line.measure(edit self, measure: Measure) -> F64 {
  word = @word(measure.what)
  @value_of(word, measure)
}

fn Line.value_of(self, word: Str, measure: Measure) -> F64 {
  if word.strip_suffix(measure.unit)?.to_float() is some(value)
      and measure.low <= value <= measure.high {
    return value
  }

  range = "from {measure.low}{measure.unit} to {measure.high}{measure.unit}"
  fail @mistake("expected {measure.what}, {range}, but found '{word}'")
}

// A whole number, of at least 1.
pub fn Line.whole(edit self, most: Size, unit: Str = "") -> Size {
  claim if succeeds { 1 <= result <= most }

  what = "a whole number from 1{unit} to {most}{unit}"
  word = @word(what)
  if word.strip_suffix(unit)?.to_int() is some(number) and 1 <= number <= most { return number }
  fail @mistake("expected {what}, but found '{word}'")
}

// Takes words such as 3,-1.5 for as long as they come.
pub fn Line.points(edit self) -> List<Flat> {
  var points = List<Flat>()
  while @rest.first() is some(word) and word.cut(',') is (x, some(y)) {
    points.push(vec2(@value_of(x, :coordinate), @value_of(y, :coordinate)))
    _ = @rest.remove(0)
  }

  points
}
