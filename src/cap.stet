// A cap is a band that covers one tip, and isn't divided by lines, spaces or rows. Its one motif
// sits right on the tip, and the ring below or above it is its only border.
import math { pi }
import ./egg { Egg, Spot }
import ./fields { Division }
import ./region

// Both are distances from the top tip.
pub data Cap { tip: F64, ring: F64 }

// Returns none if a band with this division and these rows isn't a cap.
pub fn Cap.of_band(egg: Egg, division: Division, rows: Size) -> Cap? {
  if division.cut.has_lines() or division.count > 1 or rows > 1 { return none }
  match (egg.is_tip(division.top), egg.is_tip(division.bottom)) {
    (true, false) => Cap { tip: division.top, ring: division.bottom }
    (false, true) => Cap { tip: division.bottom, ring: division.top }
    else => none
  }
}

pub fn Cap.center(self) -> Spot { Spot { down: @tip, around: 0.0 } }

pub fn Cap.border(self, egg: Egg) -> List<Spot> {
  region.edge(egg, Spot { down: @ring, around: -pi }, Spot { down: @ring, around: pi })
}

// Unlike a field, a cap has no sides, so it doesn't matter how far around the egg the spot is.
pub fn Cap.contains(self, spot: Spot) -> Bool { min(@tip, @ring) <= spot.down <= max(@tip, @ring) }
