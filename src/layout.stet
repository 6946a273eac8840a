// Turns a design into the colored areas on its egg.
import ./cap { Cap }
import ./copies { MotifCopy }
import ./design { Band, Design }
import ./dyes { ColorId }
import ./egg { Egg, Spot }
import ./fields { Field }
import ./fit { Room }
import ./ground
import ./hidden { covered_layers }
import ./motif { Motif, Scale }
import ./region { Region }
import ./words { Mistake }

// Patches that are waxed together, such as every copy of one petal in a band. A ground's regions
// may share an edge, but never overlap.
pub data Area { name: Text, color: ColorId, regions: List<Region>, kind: AreaKind }
pub type AreaKind = ground | shape | lines

// Copies of a motif that didn't fit as they were drawn. `scale` is none if they were dropped.
pub data Crowding {
  band: Int,
  row: Int?,
  motif: Text,
  scale: Scale?,
  is_widened: Bool = false,  // Some shape was kept at stylus width.
}

pub type Layout {
  pub readonly areas: List<Area> = [],  // Later areas lie over earlier ones.
  pub readonly crowded: Map<Crowding, Int> = Map(),
}
  claim are_told_apart(@areas)

// The decorator knows an area only by its name and its color.
pub spec fn are_told_apart(areas: [Area]) -> Bool {
  every late in 0..areas.size {
    every early in 0..late {
      areas[early].name != areas[late].name or areas[early].color != areas[late].color
    }
  }
}

pub fn lay_out(design: Design) -> Layout {
  var layout = Layout {}
  for index, band in design.bands {
    if ground.is_smothered(design.egg, band.division, design.spacing.line_width) {
      fail Mistake { line: band.line, message: "this band's fields are narrower than its lines" }
    }

    layout.add_grounds(design, band, index + 1)
    layout.add_motifs(design, band, index + 1)
  }

  // A shape that's covered in its first copy may show in a later one, so until now its area has
  // held its place under the shapes that lie over it.
  layout.areas.retain(area => not area.regions.is_empty())

  lines = dividing_lines(design, design.spacing.line_width)
  if not lines.is_empty() {
    layout.add(Area {
      name: "dividing lines",
      color: design.line_color,
      regions: lines,
      kind: :lines,
    })
  }

  layout
}

pub fn dividing_lines(design: Design, width: F64) -> List<Region> {
  var lines = List<Region>()
  for index, band in design.bands {
    if index > 0 {
      lines.push(region.ring(design.egg, band.division.top, width))
    }

    if band.division.inner_ring() is some(down) { lines.push(region.ring(design.egg, down, width)) }
    for (from, to) in band.division.lines() {
      lines.push(region.ribbon(design.egg, from, to, width))
    }
  }

  // The map bends a ribbon's end near a tip, so a dot joins the lines that meet there.
  for (band, tip) in [(0, 0.0), (design.bands.size - 1, design.egg.tip_to_tip())] {
    if design.bands[band].division.cut.has_lines() {
      lines.push(region.ring(design.egg, tip, width))
    }
  }

  lines
}

fn Layout.add(edit self, take area: Area) {
  if @areas.find_last_where(other => other.name == area.name and other.color == area.color)
      is some(at) {
    @areas[at].regions.append(area.regions)
  } else {
    @areas.push(area)
  }
}

fn Layout.add_grounds(edit self, design: Design, band: Band, number: Int) {
  for index, field in band.division.fields() {
    color = band.grounds[index % band.grounds.size]
    name = "band {number}, {design.palette.name(color)} ground"
    patch = region.of_corners(design.egg, field.corners)
    @add(Area { name, color, regions: [patch], kind: :ground })
  }
}

// A motif as it was fitted into one row of a field. It has no layers if it was dropped, and a layer
// has no regions if it was covered.
data Stamp { scale: Scale?, is_widened: Bool, layers: List<List<Region>> }

fn Layout.add_motifs(edit self, design: Design, band: Band, number: Int) {
  // Like fields share one fitting, so that they come out exactly alike.
  var fitted = Map<(Int, Int, Int), List<Stamp>>()
  for index, field in band.division.fields() {
    (motif_at, turn_at) = (index % band.motifs.size, index % band.turns.size)
    motif = band.motifs[motif_at] else continue
    stamps = fitted.get_or_insert_by((field.kind, motif_at, turn_at), () => {
      at_front = Field { ..field, corners: shifted(field.corners, -field.middle().around) }
      rooms_of(design.egg, band, at_front)
        .map(room => stamp_of(design, room, motif, band.turns[turn_at]))
    })

    for row, stamp in stamps {
      row_number: Int? = if band.rows > 1 { row + 1 } else { none }
      @add_stamp(stamp, motif, number, row_number, field.middle().around)
    }
  }
}

fn Layout.add_stamp(edit self, stamp: Stamp, motif: Motif, band: Int, row: Int?, around: F64) {
  // A copy that isn't full size is counted once, under its own row and size. No other count
  // changes.
  claim every key: Crowding {
    (@crowded.get(key) else 0) - ((old @crowded).get(key) else 0) == Int(
      stamp.scale != 100
        and key == Crowding {
          band,
          row,
          motif: motif.name,
          scale: stamp.scale,
          is_widened: stamp.is_widened,
        }
    )
  }

  if stamp.scale != 100 {
    crowding = Crowding {
      band,
      row,
      motif: motif.name,
      scale: stamp.scale,
      is_widened: stamp.is_widened,
    }

    @crowded.get_or_insert(crowding, 0) += 1
  }

  for at, regions in stamp.layers {
    layer = motif.layers[at]
    name = "band {band}, {motif.name}, shape {at + 1} ({layer.name})"
    placed = regions.map(spots => shifted(spots, around))
    @add(Area { name, color: layer.color, regions: placed, kind: :shape })
  }
}

fn rooms_of(egg: Egg, band: Band, field: Field) -> List<Room> {
  if Cap.of_band(egg, band.division, band.rows) is some(cap) { return [Room.of_cap(egg, cap)] }
  field.rows(band.rows).map(row => Room.of_field(egg, row))
}

fn stamp_of(design: Design, room: Room, motif: Motif, turn: F64) -> Stamp {
  // The copy that's placed and reported has the size that was fitted.
  claim match room.fit(design.egg, motif, turn, design.spacing) {
    none => result.scale is none and not result.is_widened and result.layers.is_empty()
    some(percent) => result.scale == percent
      and identical(result, Stamp.of_copy(design.egg, room, MotifCopy(motif, percent), turn))
  }

  scale = room.fit(design.egg, motif, turn, design.spacing)
    else return Stamp { scale: none, is_widened: false, layers: [] }
  Stamp.of_copy(design.egg, room, MotifCopy(motif, scale), turn)
}

fn Stamp.of_copy(egg: Egg, room: Room, shrunk: MotifCopy, turn: F64) -> Stamp {
  claim result.scale == shrunk.scale and result.is_widened == shrunk.has_widened_layer()

  // Every shape that shows is placed at the copy's size.
  claim result.layers.size == shrunk.layers.size and every at, layer in shrunk.layers {
    if covered_layers(shrunk).has(at) {
      result.layers[at].is_empty()
    } else {
      result.layers[at].size == layer.outlines.size and every nth, outline in layer.outlines {
        identical(result.layers[at][nth], room.place(egg, outline, turn, shrunk.scale))
      }
    }
  }

  var layers = shrunk.layers.map(
    layer => layer.outlines.map(outline => room.place(egg, outline, turn, shrunk.scale))
  )
  for at in covered_layers(shrunk) { layers[at] = [] }
  Stamp { scale: shrunk.scale, is_widened: shrunk.has_widened_layer(), layers }
}

fn shifted(spots: [Spot], radians: F64) -> List<Spot> {
  spots.map(spot => Spot { ..spot, around: spot.around + radians })
}
