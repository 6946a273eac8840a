// Finds where a motif sits in a field, and how large it can be there.
import math { tau }
import ./cap { Cap }
import ./copies { MotifCopy }
import ./egg { Egg, Flat, Point, Spot }
import ./fields { Field }
import ./figures { Outline, subdivided, turned }
import ./motif { Motif, Scale }
import ./region { Region }

// The space that one motif has to itself.
pub type Room {
  extent: Extent,
  center: Spot,
  border: List<Point>,  // a path that ends where it began
}

// A row of a field is a smaller field.
type Extent = field(Field) | cap(Cap)

fn Extent.contains(self, spot: Spot) -> Bool {
  match self {
    :field(field) => field.contains(spot)
    :cap(cap) => cap.contains(spot)
  }
}

// Whether it has this place on the shell, however many turns about the egg were made to get there.
fn Extent.contains_on_any_lap(self, spot: Spot) -> Bool {
  match self {
    // The widest field is a lone slant, which goes a whole turn each way from its middle.
    :field(field) => {
      near = region.nearest_turn(spot, field.middle().around)
      [0.0, -tau, tau].any(lap => field.contains(Spot { ..near, around: near.around + lap }))
    }
    :cap(cap) => cap.contains(spot)
  }
}

// A field that narrows to a point has its motif where there's most space. Others have it centered.
pub fn Room.of_field(egg: Egg, field: Field) -> Room {
  border = closed_path(egg, region.of_corners(egg, field.corners))
  is_pointed =
    field.corners.size == 3 or egg.is_nearly_tip(field.top()) or egg.is_nearly_tip(field.bottom())
  center = if is_pointed { roomiest_spot(egg, field, border) } else { field.middle() }
  Room { extent: :field(field), center, border }
}

pub fn Room.of_cap(egg: Egg, cap: Cap) -> Room {
  Room { extent: :cap(cap), center: cap.center(), border: closed_path(egg, cap.border(egg)) }
}

fn closed_path(egg: Egg, spots: [Spot]) -> List<Point> {
  (spots + spots.first_items(1)).map(spot => egg.point_at(spot))
}

// Tries a grid of spots, and then ever finer ones around the best so far.
fn roomiest_spot(egg: Egg, field: Field, border: [Point]) -> Spot {
  arounds = field.corners.map(corner => corner.around).sorted_by(around => around)
  (height, span) = (field.bottom() - field.top(), arounds[arounds.size - 1] - arounds[0])
  var best = field.middle(), most = distance(egg.point_at(best), border)
  for round in 0..10 {
    (start, step) = (best, 0.125 * 0.5.powi(round))
    for row in -4..=4 {
      for column in -4..=4 {
        spot = Spot {
          down: start.down + height * step * F64(row),
          around: start.around + span * step * F64(column),
        }

        if not field.contains(spot) { continue }
        space = distance(egg.point_at(spot), border)
        if space > most + 1e-6 {
          best = spot
          most = space
        }
      }
    }
  }

  // Where only tips and rings limit the space, a whole arc of spots is as good, so the middle wins.
  // A ring's straight pieces make the space along that arc vary by up to `ripple`.
  (centered, ripple) = (Spot { ..best, around: field.middle().around }, egg.width / 5000.0)
  is_as_good = field.contains(centered) and distance(egg.point_at(centered), border) > most - ripple
  if is_as_good { centered } else { best }
}

// This is measured straight through the egg, so the distance over the shell is never less.
fn distance(point: Point, path: [Point]) -> F64 {
  var least = F64.infinity()
  for at in 1..path.size {
    (along, offset) = (path[at] - path[at - 1], point - path[at - 1])
    shadow = offset.dot(along)
    part = if shadow <= 0.0 { 0.0 } else { min(shadow / along.length_squared(), 1.0) }
    least = min(least, (offset - along.scale(part)).length_squared())
  }

  least.sqrt()
}

// A motif keeps `gap` away from the lines, which lie astride its room's border.
pub data Spacing { line_width: F64, gap: F64 }

fn Spacing.margin(self) -> F64 { @line_width / 2.0 + @gap }

// Returns none if the motif has to be dropped. `turn` is in degrees, clockwise.
pub fn Room.fit(self, egg: Egg, motif: Motif, turn: F64, spacing: Spacing) -> Scale? {
  claim if result is some(scale) {
    motif.least <= scale <= 100 and @fits_at(egg, motif, turn, spacing, scale)
  }

  // No size that's allowed and fits is passed over.
  claim every other in motif.least..=100 {
    if @fits_at(egg, motif, turn, spacing, other) { result is some(scale) and scale >= other }
  }

  // Every size is tried, since a motif may fit where a smaller copy doesn't. Shrinking can pull its
  // shapes off a curved band, or into a narrower part of the field.
  for scale in reverse motif.least..101 {
    if @fits_at(egg, motif, turn, spacing, scale) { return scale }
  }

  none
}

pub proof fn lowering_least_loses_nothing(
  room: Room,
  egg: Egg,
  motif: Motif,
  turn: F64,
  spacing: Spacing,
  least: Scale,
) {
  require least <= motif.least
  claim if room.fit(egg, motif, turn, spacing) is some(scale) {
    room.fit(egg, Motif { ..motif, least }, turn, spacing) == scale
  }
}

// The test of fit, for one size.
fn Room.fits_at(self, egg: Egg, motif: Motif, turn: F64, spacing: Spacing, scale: Scale) -> Bool {
  // A few corners rule out most sizes quickly, however busy the motif is.
  posed(motif.outermost, turn, scale).all(point => @holds_point(egg, point, spacing))
    and @holds_copy(egg, MotifCopy(motif, scale), turn, spacing)
}

// Whether one point lands clear of the border, even if it has gone around the egg to get there.
fn Room.holds_point(self, egg: Egg, drawn: Flat, spacing: Spacing) -> Bool {
  if drawn.length() > egg.tip_to_tip() { return false }
  point = egg.wrap(@center, [drawn])[0]
  @extent.contains_on_any_lap(egg.spot_at(point)) and distance(point, @border) >= spacing.margin()
}

// Whether every outline lies clear of the border, without having gone around the egg.
fn Room.holds_copy(self, egg: Egg, shrunk: MotifCopy, turn: F64, spacing: Spacing) -> Bool {
  // No two spots are farther apart than the tips.
  if shrunk.reach() > egg.tip_to_tip() { return false }

  // The points that are tried are within a gap of each other, so no line can slip between them.
  shrunk.layers.all(layer => layer.outlines.all(outline => {
    drawn = posed(outline, turn, shrunk.scale)
    start = @spot_reached(egg, drawn[0])
    if not @extent.contains(start) { return false }

    points = egg.wrap(@center, subdivided(drawn, min(spacing.gap, grain(egg))))
    region.traced(egg, start, points).all(spot => @extent.contains(spot))
      and points.all(point => distance(point, @border) >= spacing.margin())
  }))
}

// Follows the way from the center to a point of the motif, and counts its turns about the egg. A
// point that has gone past the border could otherwise come around into the field again.
fn Room.spot_reached(self, egg: Egg, point: Flat) -> Spot {
  steps = 1 + ((point.length() / grain(egg)).floor().to_int() else panic("lengths are finite"))
  way = List.filled_by(steps, step => point.scale(F64(step + 1) / F64(steps)))
  region.traced(egg, @center, egg.wrap(@center, way))[steps - 1]
}

// Lays one of a motif's outlines in the room.
pub fn Room.place(self, egg: Egg, outline: [Flat], turn: F64, scale: Scale) -> Region {
  region.of_drawing(egg, @center, subdivided(posed(outline, turn, scale), grain(egg)))
}

// Over this distance the shell is as good as flat.
fn grain(egg: Egg) -> F64 { egg.width / 50.0 }

fn posed(outline: [Flat], turn: F64, scale: Scale) -> Outline {
  outline.map(point => turned(point, turn).scale(F64(scale) / 100.0))
}
