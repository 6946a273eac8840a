// Chooses the paints for each step's pictures, and the keys that explain them. `now` is the step's
// position in the plan.
import colors { Color, rgb }
import ./design { Design }
import ./layout { Area }
import ./plan { Plan }
import ./wax

// An area that's under wax shows the color that it was sealed in, and a bare one shows the last
// bath.
pub fn paint_of(design: Design, plan: Plan, area: Area, now: Size) -> Color {
  match plan.coat(area, now) {
    :bare => egg_color(design, plan, now)
    :wax_now => wax_color(design, plan, now)
    :waxed_earlier => design.palette.swatches[area.color].color
  }
}

fn egg_color(design: Design, plan: Plan, now: Size) -> Color {
  design.palette.swatches[plan.egg_color(now)].color
}

// The color that this step seals in, which is the egg's or a dab's.
fn step_color(design: Design, plan: Plan, now: Size) -> Color {
  design.palette.swatches[plan.steps[now].color].color
}

const soot = rgb(43, 29, 18)
const markers = [rgb(0, 229, 255), rgb(255, 0, 204), rgb(118, 255, 3), rgb(41, 41, 255)]

// How far new wax has to be from every color on the egg, by `contrast`. Soot needs the wider
// margin, since it looks like just another dark dye. A marker's keeps it clear of 0.1, which is the
// least that the tests count as standing out.
const least_soot_contrast = 0.25
const least_marker_contrast = 0.15

// New wax is drawn dark, as it comes from the stylus, unless the egg already has a color like that.
// Then it takes a bright marker, or if the egg has those too, whichever color is farthest from all.
fn wax_color(design: Design, plan: Plan, now: Size) -> Color {
  var on_egg = List<Color>()
  for earlier in 0..=now {
    on_egg.push(egg_color(design, plan, earlier))
    if plan.is_dab(earlier) { on_egg.push(step_color(design, plan, earlier)) }
  }

  if contrast(soot, on_egg) > least_soot_contrast { return soot }
  marker = markers.max_by(each => contrast(each, on_egg)) else panic("there are markers")
  if contrast(marker, on_egg) > least_marker_contrast {
    marker
  } else {
    least_like(on_egg + pencils)
  }
}

// Chooses among six levels each of red, green and blue.
fn least_like(taken: [Color]) -> Color {
  grid = List.filled_by(216, at => rgb(u8(at / 36 * 51), u8(at / 6 % 6 * 51), u8(at % 6 * 51)))
  grid.max_by(color => contrast(color, taken)) else panic("the grid has colors")
}

const pencils = [rgb(100, 100, 110), rgb(200, 200, 210)]

// Until the dividing lines are waxed, the decorator needs to see where they'll go.
pub fn pencil_color(design: Design, plan: Plan, now: Size) -> Color? {
  if now == plan.last_step() or not design.has_lines() { return none }
  if wax.coat(plan.steps, design.line_color, now) is not :bare { return none }
  pencils.max_by(pencil => contrast(pencil, [egg_color(design, plan, now)]))
}

// The distance in Oklab to the nearest of the others. Black is 1 away from white.
fn contrast(color: Color, others: [Color]) -> F64 {
  (lightness, a, b) = color.to_oklab()
  var least = F64.infinity()
  for other in others {
    (other_lightness, other_a, other_b) = other.to_oklab()
    least = min(least, (lightness - other_lightness).hypot(a - other_a).hypot(b - other_b))
  }

  least
}

pub type Meaning = dab(dye: Text) | wax_now | leave_bare | pencil_only | under_wax

pub data LegendKey { meaning: Meaning, paints: List<Color> }

pub fn legend_keys(design: Design, plan: Plan, now: Size) -> List<LegendKey> {
  if now == plan.last_step() { return [] }

  var keys = List<LegendKey>()
  if plan.is_dab(now) {
    dye = design.palette.name(plan.steps[now].color)
    paints = [wax_color(design, plan, now), step_color(design, plan, now)]
    keys.push(LegendKey { meaning: :dab(dye), paints })
  } else if not plan.to_wax(now).is_empty() {
    keys.push(LegendKey { meaning: :wax_now, paints: [wax_color(design, plan, now)] })
  }

  // Nothing is left bare for a final bath that's only there for a dab to go on.
  if plan.areas.any(area => plan.coat(area, now) is :bare) {
    keys.push(LegendKey { meaning: :leave_bare, paints: [egg_color(design, plan, now)] })
  }

  if pencil_color(design, plan, now) is some(pencil) {
    keys.push(LegendKey { meaning: :pencil_only, paints: [pencil] })
  }

  var sealed = List<Color>()
  for earlier in 0..now {
    if not plan.to_wax(earlier).is_empty() { sealed.push(step_color(design, plan, earlier)) }
  }

  if not sealed.is_empty() { keys.push(LegendKey { meaning: :under_wax, paints: sealed }) }
  keys
}
