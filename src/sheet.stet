// Draws the plan as one SVG sheet, with a row of views for each step. The last is the finished egg.
// Each area's outline is written once for each view, and the rows only say how to paint it.
import colors { Color, rgb }
import markup
import ./design { Design }
import ./egg { Egg, Flat }
import ./layout { Area }
import ./plan { Plan }
import ./region { Region }
import ./report
import ./view { View }
import ./wax

// These are in the sheet's own units, which are pixels on a screen.
const margin = 40
const egg_length = 280
const column_width = 300
const row_height = 400
const title_height = 70
const key_width = 130

pub fn draw(design: Design, plan: Plan) -> Text {
  width = 2 * margin + View.all.size * column_width
  height = title_height + plan.steps.size * row_height
  title = "Waxing plan for an egg of {design.egg.length} by {design.egg.width} mm"
  shapes = View.all.map(view => shapes_in(design, plan, view))
  rows = List.filled_by(plan.steps.size, now => row(design, plan, now))
  sheet: Html = """
    <svg xmlns="http://www.w3.org/2000/svg" width="{width}" height="{height}" viewBox="0 0 {width} {height}" font-family="Georgia, serif" font-size="15" fill="#33291f">
    <title>{title}</title>
    <defs>
    <radialGradient id="sheen" cx="0.4" cy="0.35" r="0.72">
    <stop offset="0" stop-color="#fff" stop-opacity="0.16"/>
    <stop offset="0.5" stop-color="#fff" stop-opacity="0"/>
    <stop offset="0.5" stop-color="#000" stop-opacity="0"/>
    <stop offset="1" stop-color="#000" stop-opacity="0.22"/>
    </radialGradient>
    {shapes}</defs>
    <rect width="100%" height="100%" fill="#fff"/>
    <text x="{margin}" y="48" font-size="28">{title}</text>
    {rows}</svg>

    """
  sheet.xml()
}

fn shapes_in(design: Design, plan: Plan, view: View) -> Html {
  egg = design.egg
  var groups = List<Html>()
  for at, area in plan.areas {
    groups.push("<g id='{view}-{at}'>\n{area_paths(egg, view, area)}</g>\n")
  }

  pencil = paths(egg, view, layout.dividing_lines(design, 0.5 / magnification(egg)))
  rim = path(egg, [view.silhouette(egg)])
  "{groups}<g id='{view}-pencil'>\n{pencil}</g>\n<g id='{view}-rim'>{rim}</g>\n"
}

fn magnification(egg: Egg) -> F64 { F64(egg_length) / egg.length }

// Within one path no seam shows between neighbors, but overlaps could cancel each other out.
fn area_paths(egg: Egg, view: View, area: Area) -> List<Html> {
  if area.kind is not :ground { return paths(egg, view, area.regions) }
  [path(egg, area.regions.flat_map(patch => view.project(egg, patch)))]
}

fn paths(egg: Egg, view: View, regions: [Region]) -> List<Html> {
  regions.map(patch => path(egg, view.project(egg, patch)))
}

fn path(egg: Egg, outlines: [List<Flat>]) -> Html {
  if outlines.is_empty() { return "" }
  "<path d='{outlines.map(outline => subpath(egg, outline)).join(" ")}'/>\n"
}

fn subpath(egg: Egg, outline: [Flat]) -> Text {
  var points: List<Text> = outline.map(point => {
    shown = point.scale(magnification(egg))
    "{shown.x.to_fixed(1)},{shown.y.to_fixed(1)}"
  })

  points.dedup()
  "M{points.join(" ")}Z"
}

// A row's id has its step's number, though it begins with "stage-".
fn row(design: Design, plan: Plan, now: Size) -> Html {
  var views = List<Html>()
  for column, view in View.all {
    x = margin + column * column_width + column_width / 2
    views.push(
      "<g transform='translate({x} {80 + egg_length / 2})'>\n{picture(design, plan, now, view)}</g>\n"
    )
  }

  """
    <g id="stage-{now + 1}" transform="translate(0 {title_height + now * row_height})">
    <path d="M{margin},0 h{View.all.size * column_width}" stroke="#d8cfc0"/>
    <text x="{margin}" y="32" font-size="20">{report.step(plan, design.palette, now)}</text>
    {legend(design, plan, now)}{views}</g>

    """
}

fn picture(design: Design, plan: Plan, now: Size, view: View) -> Html {
  var layers = List<Html>()
  for at, area in plan.areas {
    // The thin stroke closes the cracks that a renderer leaves between neighbors.
    paint = "{paint_of(design, plan, area, now)}"
    layers.push("<use href='#{view}-{at}' fill='{paint}' stroke='{paint}'/>\n")
  }

  if pencil_color(design, plan, now) is some(pencil) {
    layers.push("<use href='#{view}-pencil' fill='{pencil}'/>\n")
  }

  """
    <g stroke-width="0.4" stroke-linejoin="round">
    {layers}</g>
    <use href="#{view}-rim" fill="url(#sheen)" stroke="#6b5f52" stroke-width="1.2"/>
    <text y="{egg_length / 2 + 24}" text-anchor="middle" font-style="italic">{view.name}</text>

    """
}

// An area that's under wax shows the color that it was sealed in, and a bare one shows the last
// bath.
fn paint_of(design: Design, plan: Plan, area: Area, now: Size) -> Color {
  match plan.coat(area, now) {
    :bare => egg_color(design, plan, now)
    :wax_now => wax_color(design, plan, now)
    :waxed_earlier => design.palette.swatches[area.color].color
  }
}

fn egg_color(design: Design, plan: Plan, now: Size) -> Color {
  design.palette.swatches[plan.egg_color(now)].color
}

// The color that this step seals in, which is the egg's or a dab's.
fn step_color(design: Design, plan: Plan, now: Size) -> Color {
  design.palette.swatches[plan.steps[now].color].color
}

const soot = rgb(43, 29, 18)
const markers = [rgb(0, 229, 255), rgb(255, 0, 204), rgb(118, 255, 3), rgb(41, 41, 255)]

// New wax is drawn dark, as it comes from the stylus, unless the egg already has a color like that.
fn wax_color(design: Design, plan: Plan, now: Size) -> Color {
  var on_egg = List<Color>()
  for earlier in 0..=now {
    on_egg.push(egg_color(design, plan, earlier))
    if plan.is_dab(earlier) { on_egg.push(step_color(design, plan, earlier)) }
  }

  if contrast(soot, on_egg) > 0.25 { return soot }
  marker = markers.max_by(each => contrast(each, on_egg)) else panic("there are markers")
  if contrast(marker, on_egg) > 0.15 { marker } else { least_like(on_egg + pencils) }
}

// Chooses among six levels each of red, green and blue.
fn least_like(taken: [Color]) -> Color {
  grid = List.filled_by(216, at => rgb(u8(at / 36 * 51), u8(at / 6 % 6 * 51), u8(at % 6 * 51)))
  grid.max_by(color => contrast(color, taken)) else panic("the grid has colors")
}

const pencils = [rgb(100, 100, 110), rgb(200, 200, 210)]

// Until the dividing lines are waxed, the decorator needs to see where they'll go.
fn pencil_color(design: Design, plan: Plan, now: Size) -> Color? {
  if now == plan.last_step() or not design.has_lines() { return none }
  if wax.coat(plan.steps, design.line_color, now) is not :bare { return none }
  pencils.max_by(pencil => contrast(pencil, [egg_color(design, plan, now)]))
}

// The distance in Oklab to the nearest of the others. Black is 1 away from white.
fn contrast(color: Color, others: [Color]) -> F64 {
  (lightness, a, b) = color.to_oklab()
  var least = F64.infinity()
  for other in others {
    (other_lightness, other_a, other_b) = other.to_oklab()
    least = min(least, (lightness - other_lightness).hypot(a - other_a).hypot(b - other_b))
  }

  least
}

fn legend(design: Design, plan: Plan, now: Size) -> List<Html> {
  if now == plan.last_step() { return [] }

  var keys = List<Html>(), x = margin
  if plan.is_dab(now) {
    dye = design.palette.name(plan.steps[now].color)
    paints = [wax_color(design, plan, now), step_color(design, plan, now)]
    keys.push(key(edit x, "dab {dye}, then wax", paints))

    // This key has a second swatch and more words, and a letter of the name may be an em wide.
    x += 30 + 15 * dye.char_count()
  } else if not plan.to_wax(now).is_empty() {
    keys.push(key(edit x, "wax now", [wax_color(design, plan, now)]))
  }

  // Nothing is left bare for a final bath that's only there for a dab to go on.
  if plan.areas.any(area => plan.coat(area, now) is :bare) {
    keys.push(key(edit x, "leave bare", [egg_color(design, plan, now)]))
  }

  if pencil_color(design, plan, now) is some(pencil) {
    keys.push(key(edit x, "pencil only", [pencil]))
  }

  var sealed = List<Color>()
  for earlier in 0..now {
    if not plan.to_wax(earlier).is_empty() { sealed.push(step_color(design, plan, earlier)) }
  }

  if not sealed.is_empty() { keys.push(key(edit x, "already under wax", sealed)) }
  keys
}

// Moves `left` on to where the next key goes.
fn key(edit left: Int, label: Str, paints: [Color]) -> Html {
  var x = left, squares = List<Html>()
  left += key_width
  for paint in paints {
    squares.push("<rect x='{x}' y='45' width='16' height='16' fill='{paint}' stroke='#6b5f52'/>")
    x += 20
  }

  "{squares}<text x='{x + 4}' y='58'>{label}</text>\n"
}
