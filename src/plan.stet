// A laid-out egg, with an order of baths and the steps that give each of its areas its color.
import ./dyes { ColorId, Table }
import ./layout { Area, are_told_apart }
import ./order { Order, NoOrder, is_order, is_real }
import ./wax { Coat, Step }

pub type Plan {
  pub readonly areas: List<Area>,
  pub readonly colors: List<ColorId>,  // the shell's, and then each bath's
  pub readonly steps: List<Step>,
  pub readonly is_surely_shortest: Bool,
}
  claim wax.follow(@colors, @steps)
  claim every area in @areas { @steps.any(step => step.color == area.color) }
  claim are_told_apart(@areas)

  // Only shapes are dabbed.
  claim every area in @areas { @colors.has(area.color) or area.kind == :shape }

  // There's a step for each of the egg's colors that's kept, the first time that the egg has it.
  claim every area in @areas {
    if @colors.find(area.color) is some(stage) and @colors.last() != area.color {
      @steps.has(Step { stage, color: area.color })
    }
  }

pub fn Plan.new(dyes: Table, take areas: List<Area>) -> Plan {
  require dyes.size > 0, every area in areas { area.color < dyes.size }
  proved require are_told_apart(areas)
  claim if succeeds {
    identical(result.areas, old areas) and is_order(dyes, [], result.colors)
  }

  // This reads the table itself, and so would catch a slip in `is_order`.
  claim if succeeds {
    every bath in 1..result.colors.size {
      dyes.pairs.has((result.colors[bath], result.colors[bath - 1]))
    }
  }

  // A dab is of a listed dye, and goes on the last of the egg's colors that it covers.
  claim if succeeds {
    every step in result.steps {
      if step.color != result.colors[step.stage] {
        dyes.dabbable.has(step.color) and dyes.pairs.has((step.color, result.colors[step.stage]))
      }
    }
  }

  claim if succeeds {
    every step in result.steps { wax.is_timely(dyes, result.colors, step) }
  }

  claim if fails NoOrder { conflicts } {
    conflicts.size > 0 and every conflict in conflicts {
      is_real(table_for(dyes, old areas), colors_of(old areas), conflict)
    }
  }

  wanted = colors_of(areas)
  Order { colors, is_surely_shortest } = order.find(table_for(dyes, areas), wanted)
  Plan { areas, colors, steps: wax.steps_for(dyes, colors, wanted), is_surely_shortest }
}

// Only shapes are dabbed, so a color that any other area has needs its bath.
fn table_for(dyes: Table, areas: [Area]) -> Table {
  claim result.size == dyes.size and identical(result.pairs, dyes.pairs)
  claim every dye: ColorId {
    result.dabbable.has(dye)
      == (dyes.dabbable.has(dye) and every area in areas {
        if area.color == dye { area.kind == :shape }
      })
  }

  dabbable =
    dyes.dabbable.filter(dye => areas.all(area => area.color != dye or area.kind is :shape))
  Table { ..dyes, dabbable }
}

fn colors_of(areas: [Area]) -> List<ColorId> {
  claim every area in areas { result.has(area.color) }
  claim every color in result { areas.any(area => area.color == color) }

  var colors = List<ColorId>()
  for area in areas { colors.push_unique(area.color) }
  colors.sort()
  colors
}

// The position of the step that melts the wax off.
pub fn Plan.last_step(self) -> Size { @steps.size - 1 }

pub fn Plan.egg_color(self, now: Size) -> ColorId { @colors[@steps[now].stage] }

pub fn Plan.is_dab(self, now: Size) -> Bool { @steps[now].color != @egg_color(now) }

pub fn Plan.bath_after(self, now: Size) -> ColorId? {
  require now < @last_step()

  // The steps' baths are the order's: none is skipped, and a dab doesn't change the egg's color.
  claim @steps[now + 1].stage == @steps[now].stage + Int(result is not none)
  claim @egg_color(now + 1) == (result else @egg_color(now))

  if @steps[now + 1].stage == @steps[now].stage { none } else { @egg_color(now + 1) }
}

pub fn Plan.coat(self, area: Area, now: Int) -> Coat { wax.coat(@steps, area.color, now) }

// The positions of the areas to wax in this step.
pub fn Plan.to_wax(self, now: Size) -> List<Size> {
  require now < @last_step()
  claim every at in 0..@areas.size { result.has(at) == (@coat(@areas[at], now) == :wax_now) }

  // Wax never seals in the wrong color: that's the egg's, or else the step dabs it on a shape.
  claim every at in result { at < @areas.size and @areas[at].color == @steps[now].color }
  claim every at in result {
    if @is_dab(now) {
      @areas[at].kind == :shape and not @colors.has(@areas[at].color)
    } else {
      @areas[at].color == @egg_color(now)
    }
  }

  // No name is listed twice.
  claim every late in 0..result.size {
    every early in 0..late { @areas[result[early]].name != @areas[result[late]].name }
  }

  var found = List<Size>()
  for at, area in @areas {
    // The first test only saves time, since `coat` searches the steps.
    if area.color == @steps[now].color and @coat(area, now) is :wax_now { found.push(at) }
  }

  found
}

// This goes by the lists that the decorator is given, and not by the rule that they're made from.
pub proof fn is_listed_once_in_its_own_color(plan: Plan, at: Size, now: Size) {
  require at < plan.areas.size, now < plan.steps.size - 1

  spec color = plan.areas[at].color
  claim plan.to_wax(now).count(listed => listed == at) == Int(
    plan.colors.last() != color and plan.steps.find_where(step => step.color == color) == now
  )
}

pub proof fn is_listed_unless_it_takes_the_final_dye(plan: Plan, at: Size) {
  require at < plan.areas.size, plan.colors.last() != plan.areas[at].color
  claim plan.steps.find_where(step => step.color == plan.areas[at].color) is some(now)
    and now < plan.last_step()
    and plan.to_wax(now).has(at)
}

pub proof fn is_waxed_the_first_time(plan: Plan, at: Size, now: Size) {
  require at < plan.areas.size, now < plan.steps.size - 1

  spec color = plan.areas[at].color
  claim if plan.to_wax(now).has(at) and plan.colors.find(color) is some(stage) {
    plan.steps[now].stage == stage
  }
}

pub proof fn every_area_ends_in_its_own_color(plan: Plan, at: Size) {
  require at < plan.areas.size

  spec color = plan.areas[at].color
  claim wax.color_after(plan.colors, plan.steps, color, plan.steps.size) == color

  wax.ends_in_its_own_color(plan.colors, plan.steps, color)
}
