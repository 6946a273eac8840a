// Makes up designs, and finds the copies of their motifs by looking at what was laid out.
import math { tau }
import random { Rng }
import ./design { Design }
import ./egg { Spot }
import ./fields { Cut, Field }
import ./layout { Layout }
import ./model
import ./plan { Plan }
import ./region { Region }

// Both motifs are lopsided. Each begins with a triangle whose first side, its mast, goes straight
// up from 0,0, and whose third corner is to the right. Lengths are in units of `unit_of` the egg.
pub table Figure | mast: F64 | shapes: Int {
  flag           | 9.0       | 2
  hook           | 6.0       | 3
}

pub fn unit_of(egg_length: F64) -> F64 { egg_length / 50.0 }

// A ball, a hen's, a goose's and a quail's, and then the most pointed that are allowed.
const eggs = [(40, 40, 50), (58, 44, 56), (86, 58, 54), (30, 24, 60), (60, 20, 70), (60, 20, 30)]

// Red needs an orange rinse after green, so some steps add no wax.
pub fn opening(egg: (Int, Int, Int), lines: Str) -> Text {
  (length, width, widest) = egg
  u = unit_of(F64(length))
  """
    egg {length} by {width} widest {widest}%
    shell white #fbf6ea
    dye gold #f2b61d covers white
    dye green #3f9b4b covers white gold
    dye orange #f0801c covers green
    dye red #c4211d covers white gold orange
    dye black #1c1618 covers white gold green red
    lines {lines}
    motif flag least 20%
      polygon gold 0,0 0,{9.0 * u} {7.0 * u},{6.0 * u}
      dot green {2.5 * u},{7.0 * u} width {4.0 * u}
    motif hook least 35%
      polygon green 0,0 0,{6.0 * u} {4.0 * u},{3.0 * u}
      line white {-7.0 * u},{-2.0 * u} {0.5 * u},{0.5 * u} width {2.5 * u}
      petal gold 0,{-2.0 * u} {2.0 * u},{-6.0 * u} width {2.0 * u}

    """
}

fn band(edit rng: Rng, end: Int, cut: Cut) -> Text {
  var division = "", fields = 1
  if rng.below(6) != 0 {
    count = pick(edit rng, [1, 2, 3, 4, 7])
    division = "in {count} {cut.name}"
    fields = count * model.fields_per_repeat(cut)
  }

  turns = List.filled_by(rng.below(3) + 1, _ => "{rng.below(721) - 360}").join(" ")
  grounds = pick(edit rng, ["red", "black white", "red black gold"])
  motifs = pick(edit rng, ["flag", "hook", "flag hook", "hook - flag", "flag flag hook - hook"])
  """
    band to {end}% {division}
      ground {first_words(grounds, fields)}
      motifs {first_words(motifs, fields)}
      turns {first_words(turns, fields)}
      rows {pick(edit rng, [1, 1, 2, 3])}

    """
}

fn first_words(text: Str, count: Size) -> Text { text.words().list().first_items(count).join(" ") }

fn pick<T: Copy>(edit rng: Rng, choices: [T]) -> T { choices[rng.below(choices.size)] }

pub data Sample { design: Design, layout: Layout }

pub fn Sample.of(text: Str) -> Sample {
  wanted = design.read(text)
  laid_out = layout.lay_out(wanted)
  Sample { design: wanted, layout: laid_out }
}

pub fn Sample.plan(self) -> Plan { Plan(@design.palette.dyes, @layout.areas) }

// Each dye covers only the one before it, so the colors that are passed in decide the baths.
pub fn Sample.seeds(lines: Str, seed: Str, ground: Str) -> Sample {
  text = """
    egg 58 by 44
    shell white #ffffff
    dye green #00aa00 covers white
    dye orange #ff8800 covers green
    dye black #111111 covers orange
    dye <bleach&> #eeeedd covers black
    lines {lines} width 0.6
    motif seed
      dot {seed} 0,0 width 5
    band to 100% in 2 panels
      ground {ground} white
      motifs seed
    """
  Sample.of(text)
}

// Each tip has a cap, and like fields of the belt have different motifs and turns.
pub fn Sample.mixed(cut: Cut) -> Sample {
  bands = """
    band to 16%
      motifs hook
      turns 40
    band to 82% in {if cut is :crosses | :stars { 5 } else { 7 }} {cut.name}
      ground red black gold
      motifs flag hook flag hook -
      turns 0 100 225
      rows 2
    band to 100%
      ground red
      motifs flag
    """
  Sample.of(opening((58, 44, 56), "white width 1") + bands)
}

// Draws again if the lines would smother a field.
pub fn Sample.random(seed: Int, cut: Cut) -> Sample {
  var rng = random.stream(seed, Int(cut))
  for _ in 0..20 {
    color = pick(edit rng, ["white", "gold", "black"])
    (width, gap) = (pick(edit rng, [0.5, 1.0, 2.5, 5.0]), pick(edit rng, [0.1, 0.4, 1.0]))
    var text = opening(pick(edit rng, eggs), "{color} width {width} gap {gap}")
    ends: List<List<Int>> = [[100], [45, 100], [70, 100], [25, 65, 100]]
    for end in pick(edit rng, ends) { text.add(band(edit rng, end, cut)) }
    return Sample.of(text) catch e {
      if e.message == "this band's fields are narrower than its lines" { continue }
      fail e
    }
  }

  panic("nearly every design is refused")
}

// The same design with a stylus as wide as the hook's line, whatever its dividing lines are.
pub fn Sample.with_stylus(self) -> Sample {
  var wanted = copy @design
  stylus = 2.5 * unit_of(wanted.egg.length)
  for edit each_band in wanted.bands {
    for edit entry in each_band.motifs {
      if edit entry is some(motif) { motif.stylus = stylus }
    }
  }

  laid_out = layout.lay_out(wanted)
  Sample { design: wanted, layout: laid_out }
}

// `regions` has one for each shape, and `center` is where the motif's 0,0 was put.
pub data Placed { band: Size, figure: Figure, center: Spot, regions: List<Region> }

pub fn Sample.copies(self) -> List<Placed> {
  var copies = List<Placed>()
  for index in 0..@design.bands.size {
    for figure in Figure.all {
      areas =
        @layout.areas.filter(area => area.name.starts_with("band {index + 1}, {figure.name},"))
      if areas.is_empty() { continue }
      count = areas[0].regions.size
      expect areas.size == figure.shapes and areas.all(area => area.regions.size == count)
      for at in 0..count {
        regions = areas.map(area => area.regions[at])
        copies.push(Placed { band: index, figure, center: regions[0][0], regions })
      }
    }
  }

  copies
}

// `turn` is in degrees clockwise, seen from outside the egg.
pub data Pose { center: Spot, percent: F64, turn: F64, is_mirrored: Bool }

// Measures the copy's mast over the shell, as far as the corner where the outline leaves it.
pub fn Sample.pose_of(self, placed: Placed) -> Pose {
  egg = @design.egg
  points = placed.regions[0].map(spot => egg.point_at(spot))
  steps = List.filled_by(points.size - 1, at => points[at + 1] - points[at])
  var corner = 1
  while steps[corner - 1].dot(steps[corner]) > 0.0 { corner += 1 }
  length = steps[..corner].sum(step => step.length())

  // A tip has no `around` of its own, and a motif there is laid as it would be at the front.
  center = if model.is_cap(@design, placed.band) {
    Spot { ..placed.center, around: 0.0 }
  } else {
    placed.center
  }

  (right, up) = model.axes_at(egg, center)
  (corner_right, corner_up) = model.axes_at(egg, placed.regions[0][corner])
  Pose {
    center,
    percent: 100.0 * length / (placed.figure.mast * unit_of(egg.length)),
    turn: steps[0].dot(right).atan2(steps[0].dot(up)).to_degrees(),
    is_mirrored: steps[corner - 1].cross(steps[corner]).dot(corner_up.cross(corner_right)) < 0.0,
  }
}

// Whether this place on the shell is in the field, whichever lap it's given on.
pub fn is_in(field: Field, spot: Spot) -> Bool {
  [-2.0, -1.0, 0.0, 1.0, 2.0].any(laps => field.contains(Spot {
    ..spot,
    around: spot.around + tau * laps,
  }))
}
