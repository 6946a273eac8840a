// Finds whether the dividing lines leave enough of a field's ground to be seen. That turns on
// hundredths of a millimeter, so this measures to the true curves, and not to a room's border.
import ./egg { Egg, Spot }
import ./fields { Division, Field }

// A ground shows if it holds a circle this wide. One of 0.05 mm has to count, and one under 0.02
// mustn't, so this allows for error both ways.
const least_thickness = 0.03

// A side of a field, and how much of the field is covered along it.
data Side { from: Spot, to: Spot, covered: F64 }

// Whether the lines would leave too little of some field in the band to be seen.
pub fn is_smothered(egg: Egg, division: Division, line_width: F64) -> Bool {
  var kinds = division.fields().sorted_by(field => field.kind)
  kinds.dedup_by(field => field.kind)
  kinds.any(field => not shows(egg, division, field, line_width))
}

fn shows(egg: Egg, division: Division, field: Field, line_width: F64) -> Bool {
  sides = sides_of(egg, division, field, line_width)
  if sides.all(side => side.covered == 0.0) { return true }

  // A field has four corners, or three, and then the last counts twice.
  (corners, radius) = (field.corners, least_thickness / 2.0)
  most = highest(radius, along => {
    from = corners[0].mix(corners[corners.size - 1], along)
    to = corners[1].mix(corners[2], along)
    highest(radius, across => clearance(egg, from.mix(to, across), sides))
  })

  most >= radius
}

// Spaces have no lines but the rings. They run right over a tip, and a lone one joins itself.
fn sides_of(egg: Egg, division: Division, field: Field, line_width: F64) -> List<Side> {
  var sides = List<Side>()
  for at, from in field.corners {
    to = field.corners[(at + 1) % field.corners.size]
    is_level = from.down == to.down
    if division.cut.has_lines() or (is_level and not egg.is_tip(from.down)) {
      sides.push(Side { from, to, covered: line_width / 2.0 })
    } else if not is_level and division.count > 1 {
      sides.push(Side { from, to, covered: 0.0 })
    }
  }

  sides
}

// How far the ground goes on all around the spot. It's negative under a line.
fn clearance(egg: Egg, spot: Spot, sides: [Side]) -> F64 {
  var least = F64.infinity()
  for side in sides { least = min(least, side.distance(egg, spot) - side.covered) }
  least
}

fn Side.distance(self, egg: Egg, spot: Spot) -> F64 {
  if @from.down == @to.down { return (spot.down - @from.down).abs() }

  // A side that goes right around the egg can come near the spot twice, but half of it can't.
  middle = @from.mix(@to, 0.5)
  min(distance_to_line(egg, spot, @from, middle), distance_to_line(egg, spot, middle, @to))
}

fn distance_to_line(egg: Egg, spot: Spot, from: Spot, to: Spot) -> F64 {
  point = egg.point_at(spot)
  -highest(0.0, part => -egg.distance_over(point, egg.point_at(from.mix(to, part))))
}

// Climbs to the top of a curve that has one peak from 0 to 1, and stops early if it reaches
// `enough`.
fn highest(enough: F64, height: fn(F64) -> F64) -> F64 {
  var best = 0.5, most = height(0.5)
  for round in 1..=18 {
    step = 0.5.powi(round)
    for part in [best - step, best + step] {
      if most >= enough { return most }
      if not (0.0 <= part <= 1.0) { continue }
      here = height(part)
      if here > most {
        best = part
        most = here
      }
    }
  }

  most
}
