// Draws the plan as one SVG sheet, with a row of views for each step. The last is the finished egg.
// Each area's outline is written once for each view, and the rows only say how to paint it.
import markup
import ./design { Design }
import ./egg { Egg, Flat }
import ./layout { Area }
import ./paint { LegendKey, Meaning, legend_keys, paint_of, pencil_color }
import ./plan { Plan }
import ./region { Region }
import ./report
import ./view { View }

// These are in the sheet's own units, which are pixels on a screen.
const margin = 40
const egg_length = 280
const column_width = 300
const row_height = 400
const title_height = 70
const key_width = 130

pub fn draw(design: Design, plan: Plan) -> Text {
  width = 2 * margin + View.all.size * column_width
  height = title_height + plan.steps.size * row_height
  title = "Waxing plan for an egg of {design.egg.length} by {design.egg.width} mm"
  shapes = View.all.map(view => shapes_in(design, plan, view))
  rows = List.filled_by(plan.steps.size, now => row(design, plan, now))
  sheet: Html = """
    <svg xmlns="http://www.w3.org/2000/svg" width="{width}" height="{height}" viewBox="0 0 {width} {height}" font-family="Georgia, serif" font-size="15" fill="#33291f">
    <title>{title}</title>
    <defs>
    <radialGradient id="sheen" cx="0.4" cy="0.35" r="0.72">
    <stop offset="0" stop-color="#fff" stop-opacity="0.16"/>
    <stop offset="0.5" stop-color="#fff" stop-opacity="0"/>
    <stop offset="0.5" stop-color="#000" stop-opacity="0"/>
    <stop offset="1" stop-color="#000" stop-opacity="0.22"/>
    </radialGradient>
    {shapes}</defs>
    <rect width="100%" height="100%" fill="#fff"/>
    <text x="{margin}" y="48" font-size="28">{title}</text>
    {rows}</svg>

    """
  sheet.xml()
}

fn shapes_in(design: Design, plan: Plan, view: View) -> Html {
  egg = design.egg
  var groups = List<Html>()
  for at, area in plan.areas {
    groups.push("<g id='{view}-{at}'>\n{area_paths(egg, view, area)}</g>\n")
  }

  pencil = paths(egg, view, layout.dividing_lines(design, 0.5 / magnification(egg)))
  rim = path(egg, [view.silhouette(egg)])
  "{groups}<g id='{view}-pencil'>\n{pencil}</g>\n<g id='{view}-rim'>{rim}</g>\n"
}

fn magnification(egg: Egg) -> F64 { F64(egg_length) / egg.length }

// Within one path no seam shows between neighbors, but overlaps could cancel each other out.
fn area_paths(egg: Egg, view: View, area: Area) -> List<Html> {
  if area.kind is not :ground { return paths(egg, view, area.regions) }
  [path(egg, area.regions.flat_map(patch => view.project(egg, patch)))]
}

fn paths(egg: Egg, view: View, regions: [Region]) -> List<Html> {
  regions.map(patch => path(egg, view.project(egg, patch)))
}

fn path(egg: Egg, outlines: [List<Flat>]) -> Html {
  if outlines.is_empty() { return "" }
  "<path d='{outlines.map(outline => subpath(egg, outline)).join(" ")}'/>\n"
}

fn subpath(egg: Egg, outline: [Flat]) -> Text {
  var points: List<Text> = outline.map(point => {
    shown = point.scale(magnification(egg))
    "{shown.x.to_fixed(1)},{shown.y.to_fixed(1)}"
  })

  points.dedup()
  "M{points.join(" ")}Z"
}

// A row's id has its step's number, though it begins with "stage-".
fn row(design: Design, plan: Plan, now: Size) -> Html {
  var views = List<Html>()
  for column, view in View.all {
    x = margin + column * column_width + column_width / 2
    views.push(
      "<g transform='translate({x} {80 + egg_length / 2})'>\n{picture(design, plan, now, view)}</g>\n"
    )
  }

  """
    <g id="stage-{now + 1}" transform="translate(0 {title_height + now * row_height})">
    <path d="M{margin},0 h{View.all.size * column_width}" stroke="#d8cfc0"/>
    <text x="{margin}" y="32" font-size="20">{report.step(plan, design.palette, now)}</text>
    {legend(legend_keys(design, plan, now))}{views}</g>

    """
}

fn picture(design: Design, plan: Plan, now: Size, view: View) -> Html {
  var layers = List<Html>()
  for at, area in plan.areas {
    // The thin stroke closes the cracks that a renderer leaves between neighbors.
    paint = "{paint_of(design, plan, area, now)}"
    layers.push("<use href='#{view}-{at}' fill='{paint}' stroke='{paint}'/>\n")
  }

  if pencil_color(design, plan, now) is some(pencil) {
    layers.push("<use href='#{view}-pencil' fill='{pencil}'/>\n")
  }

  """
    <g stroke-width="0.4" stroke-linejoin="round">
    {layers}</g>
    <use href="#{view}-rim" fill="url(#sheen)" stroke="#6b5f52" stroke-width="1.2"/>
    <text y="{egg_length / 2 + 24}" text-anchor="middle" font-style="italic">{view.name}</text>

    """
}

fn legend(keys: [LegendKey]) -> List<Html> {
  var drawn = List<Html>(), left = margin
  for key in keys {
    drawn.push(key_at(left, key))
    left += width_of(key.meaning)
  }

  drawn
}

fn key_at(left: Int, key: LegendKey) -> Html {
  var x = left, squares = List<Html>()
  for paint in key.paints {
    squares.push("<rect x='{x}' y='45' width='16' height='16' fill='{paint}' stroke='#6b5f52'/>")
    x += 20
  }

  "{squares}<text x='{x + 4}' y='58'>{label_of(key.meaning)}</text>\n"
}

fn label_of(meaning: Meaning) -> Text {
  match meaning {
    :dab(dye) => "dab {dye}, then wax"
    :wax_now => "wax now"
    :leave_bare => "leave bare"
    :pencil_only => "pencil only"
    :under_wax => "already under wax"
  }
}

fn width_of(meaning: Meaning) -> Int {
  match meaning {
    // This key has a second swatch and more words, and a letter of the name may be an em wide.
    :dab(dye) => key_width + 30 + 15 * dye.char_count()

    // The key for what's under wax may need more, but nothing follows it.
    :wax_now | :leave_bare | :pencil_only | :under_wax => key_width
  }
}
