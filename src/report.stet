// Puts a plan, or the reason that there's none, into words.
import ./layout { Crowding }
import ./order { Conflict }
import ./palette { Palette }
import ./plan { Plan }

pub fn instructions(plan: Plan, palette: Palette) -> Text {
  var text = "Dye order: {plan.colors.map(color => palette.name(color)).join(" > ")}\n\n"
  for stage in 0..plan.bath_count() {
    text.add("{step(plan, palette, stage)}\n{wax_list(plan, stage)}")
  }

  text + "{step(plan, palette, plan.bath_count())}\n"
}

fn wax_list(plan: Plan, stage: Size) -> Text {
  require stage < plan.bath_count()
  claim result.bytes == plan.to_wax(stage).flat_map(at => "   - {plan.areas[at].name}\n".bytes)

  var text = ""
  for at in plan.to_wax(stage) { text.add("   - {plan.areas[at].name}\n") }
  text
}

// The stage after the last bath is the finished egg.
pub fn step(plan: Plan, palette: Palette, stage: Size) -> Text {
  (number, now) = (stage + 1, palette.name(plan.colors[stage]))
  if plan.bath_count() == 0 { return "The egg stays {now}, so it needs no wax and no dye." }
  if stage == plan.bath_count() {
    return "{number}. Melt the wax off. Whatever was left bare is {now}."
  }

  waxing = if plan.to_wax(stage).is_empty() { "Add no wax" } else { "Wax what stays {now}" }
  "{number}. {waxing}, then dye the egg {palette.name(plan.colors[stage + 1])}."
}

pub fn crowding(crowded: Map<Crowding, Int>) -> Text {
  if crowded.is_empty() { return "" }

  var text = "\nCrowded motifs:\n"
  for each, count in crowded {
    row = if each.row is some(number) { ", row {number}" } else { "" }
    fate = if each.scale is some(scale) { "shrunk to {scale}%" } else { "dropped" }
    text.add("   - band {each.band}{row}, {each.motif}: {count} {fate}\n")
  }

  text
}

pub fn conflicts(found: [Conflict], palette: Palette) -> Text {
  reasons: List<Text> = found.map(conflict => match conflict {
    :unreachable(color) => "no baths lead from the bare shell to {palette.name(color)}"
    :clash(one, other) =>
      "neither {palette.name(one)} nor {palette.name(other)} can come after the other"
    :group(colors) => "no order gives all of {in_words(colors.map(color => palette.name(color)))}"
  })

  "no dye order works: {reasons.join("; ")}"
}

fn in_words(names: [Str]) -> Text {
  "{names[..names.size - 1].join(", ")} and {names[names.size - 1]}"
}
