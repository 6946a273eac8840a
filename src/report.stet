// Puts a plan, or the reason that there's none, into words.
import ./layout { Crowding }
import ./order { Conflict }
import ./palette { Palette }
import ./plan { Plan }

pub fn instructions(plan: Plan, palette: Palette) -> Text {
  var text = "Dye order: {plan.colors.map(color => palette.name(color)).join(" > ")}\n"
  text.add(dabs_line(plan, palette))
  if not plan.is_surely_shortest { text.add("This order may not be the shortest.\n") }
  text.add("\n")
  for now in 0..plan.last_step() {
    text.add("{step(plan, palette, now)}\n{wax_list(plan, now)}")
  }

  text + "{step(plan, palette, plan.last_step())}\n"
}

fn dabs_line(plan: Plan, palette: Palette) -> Text {
  var dabs = List<Text>()
  for now, each in plan.steps {
    if plan.is_dab(now) {
      dabs.push("{palette.name(each.color)} on {palette.name(plan.egg_color(now))}")
    }
  }

  if dabs.is_empty() { "" } else { "Dabs: {dabs.join(", ")}\n" }
}

fn wax_list(plan: Plan, now: Size) -> Text {
  require now < plan.last_step()
  claim result.bytes == plan.to_wax(now).flat_map(at => "   - {plan.areas[at].name}\n".bytes)

  var text = ""
  for at in plan.to_wax(now) { text.add("   - {plan.areas[at].name}\n") }
  text
}

// The heading of the step at position `now`.
pub fn step(plan: Plan, palette: Palette, now: Size) -> Text {
  (number, color) = (now + 1, palette.name(plan.steps[now].color))
  if plan.last_step() == 0 {
    return "The egg stays {color}, so it needs no wax and no dye."
  }

  if now == plan.last_step() {
    return "{number}. Melt the wax off. Whatever was left bare is {color}."
  }

  work = if plan.is_dab(now) {
    "Dab {color} on these and wax them"
  } else if plan.to_wax(now).is_empty() {
    "Add no wax"
  } else {
    "Wax what stays {color}"
  }

  dye = plan.bath_after(now) else return "{number}. {work}."
  "{number}. {work}, then dye the egg {palette.name(dye)}."
}

pub fn crowding(crowded: Map<Crowding, Int>) -> Text {
  if crowded.is_empty() { return "" }

  var text = "\nCrowded motifs:\n"
  for each, count in crowded {
    row = if each.row is some(number) { ", row {number}" } else { "" }
    fate = if each.scale is some(scale) { "shrunk to {scale}%" } else { "dropped" }
    ending = if each.is_widened { ", fine shapes kept at stylus width" } else { "" }
    text.add("   - band {each.band}{row}, {each.motif}: {count} {fate}{ending}\n")
  }

  text
}

pub fn conflicts(found: [Conflict], palette: Palette) -> Text {
  reasons: List<Text> = found.map(conflict => match conflict {
    :unreachable(color) => "no baths lead from the bare shell to {palette.name(color)}"
    :clash(one, other) =>
      "neither {palette.name(one)} nor {palette.name(other)} can come after the other"
    :group(colors) => "no order gives all of {in_words(colors.map(color => palette.name(color)))}"
  })

  "no dye order works: {reasons.join("; ")}"
}

fn in_words(names: [Str]) -> Text {
  "{names[..names.size - 1].join(", ")} and {names[names.size - 1]}"
}
