// Reads the sheet back, and works out what a browser would show at a point of one picture.
import vectors { vec2, vec3 }
import ./egg { Egg, Flat, Point, Spot }
import ./model

pub fn between(text: Str, before: Str, after: Str) -> Text {
  (text.cut_text(before).1 else panic("the sheet lacks a part")).cut_text(after).0
}

// The text that follows each `start`, up to the next.
fn parts(text: Str, start: Str) -> List<Text> { text.split_text(start).map(part => "{part}")[1..] }

// One <path>, which is filled by the nonzero winding rule.
pub data Shape { loops: List<List<Flat>> }

fn Shape.read(commands: Str) -> Shape {
  Shape { loops: parts(commands, "M").map(points => points.cut('Z').0.words().map(read_point)) }
}

fn read_point(word: Str) -> Flat {
  numbers = word.split(',').map(number => number.to_float() else panic("a coordinate is a number"))
  vec2(numbers[0], numbers[1])
}

pub fn Shape.covers(self, point: Flat) -> Bool {
  @loops.sum(corners => model.winding(corners, point)) != 0
}

// The corners that have none of the shape's fill within a pixel.
pub fn Shape.stray_points(self) -> List<Flat> {
  nearby = List.filled_by(60, at => vec2(F64(at).cos(), F64(at).sin()).scale(F64(at % 3 + 1) / 3.0))
  @loops.join([]).filter(corner => not nearby.any(offset => @covers(corner + offset)))
}

pub data Layer { group: Text, paint: Text }
pub data Picture { caption: Text, center: Flat, layers: List<Layer> }

// `legend` gives the paints beside each label.
pub data Row { heading: Text, legend: Map<Text, List<Text>>, pictures: List<Picture> }
pub data Drawing { size: Flat, groups: Map<Text, List<Shape>>, rows: List<Row> }

pub fn Drawing.read(svg: Str) -> Drawing {
  var groups = Map<Text, List<Shape>>()
  for group in parts(between(svg, "<defs>", "</defs>"), "<g id='") {
    id = group.cut('\'').0
    expect not groups.has(id)
    groups[id] = parts(group, "<path d='").map(path => Shape.read(path.cut('\'').0))
  }

  rows = parts(svg, `<g id="stage-`).map(row => Row.read(row))
  Drawing { size: read_point(between(svg, `viewBox="0 0 `, `"`).replace(" ", ",")), groups, rows }
}

fn read_shift(text: Str) -> Flat {
  read_point(between(text, "translate(", ")").replace(" ", ","))
}

fn Row.read(text: Str) -> Row {
  var legend = Map<Text, List<Text>>()
  for line in text.lines().filter(line => line.starts_with("<rect")) {
    label = line.trim_suffix("</text>").cut_last('>').1 else panic("a key has a label")
    legend[label] = parts(line, "fill='").map(paint => "{paint.cut('\'').0}")
  }

  pictures = parts(text, "<g transform=").map(picture => Picture {
    caption: between(picture, `font-style="italic">`, "<"),
    center: read_shift(text) + read_shift(picture),
    layers: parts(picture, "<use href='#")
      .map(layer => Layer { group: layer.cut('\'').0, paint: between(layer, "fill='", "'") }),
  })

  Row { heading: between(text, `font-size="20">`, "<"), legend, pictures }
}

// The ids of the groups that cover a point. Most rows share them, so they're found only once.
pub fn Drawing.groups_at(self, point: Flat) -> Set<Text> {
  var ids = Set<Text>()
  for id, shapes in @groups {
    if shapes.any(shape => shape.covers(point)) { ids.add(id) }
  }

  ids
}

// The directions in space that are rightward and upward in the picture with this caption.
pub data Camera { caption: Text, right: Point, up: Point }

pub const cameras: List<Camera> = [
  Camera { caption: "front", right: vec3(1.0, 0.0, 0.0), up: vec3(0.0, 0.0, 1.0) },
  Camera { caption: "right", right: vec3(0.0, -1.0, 0.0), up: vec3(0.0, 0.0, 1.0) },
  Camera { caption: "back", right: vec3(-1.0, 0.0, 0.0), up: vec3(0.0, 0.0, 1.0) },
  Camera { caption: "left", right: vec3(0.0, 1.0, 0.0), up: vec3(0.0, 0.0, 1.0) },
  Camera { caption: "top", right: vec3(1.0, 0.0, 0.0), up: vec3(0.0, -1.0, 0.0) },
  Camera { caption: "bottom", right: vec3(1.0, 0.0, 0.0), up: vec3(0.0, 1.0, 0.0) },
]

// Where a spot is in the picture, or none if it faces away or is too near the rim to make out.
pub fn Camera.sees(self, egg: Egg, spot: Spot) -> Flat? {
  (right, up) = model.axes_at(egg, spot)
  if up.cross(right).dot(@up.cross(@right)) < 0.3 { return none }
  point = egg.point_at(spot)
  vec2(point.dot(@right), -point.dot(@up)).scale(280.0 / egg.length)
}
