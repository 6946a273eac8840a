// Decides when each area is waxed. At stage n the egg has the color `order[n]`. The decorator adds
// that stage's wax, and then dips the egg in `order[n + 1]`.
import ./dyes { ColorId }

pub type Coat = bare | wax_now | waxed_earlier

// What's on an area that should end up `color`, just before the bath that ends `stage`.
pub fn coat(order: [ColorId], color: ColorId, stage: Int) -> Coat {
  if order.last() == color { return :bare }
  first = order.find(color) else return :bare
  if stage < first { :bare } else if stage == first { :wax_now } else { :waxed_earlier }
}

spec fn is_waxed_before(order: [ColorId], color: ColorId, stage: Int) -> Bool {
  any earlier in 0..stage { coat(order, color, earlier) == :wax_now }
}

// Acts the plan out: a bath colors an area unless wax has been put on it.
spec fn color_after(order: [ColorId], color: ColorId, baths: Int) -> ColorId? {
  if baths > 0 and is_waxed_before(order, color, baths) {
    color_after(order, color, baths - 1)
  } else {
    order.get(baths)
  }
}

pub proof fn is_waxed_once_in_its_own_color(order: List<ColorId>, color: ColorId) {
  require order.has(color), order.last() != color
  claim any stage in 0..order.size - 1 {
    order[stage] == color and every other in 0..order.size {
      (coat(order, color, other) == :wax_now) == (other == stage)
    }
  }
}

pub proof fn final_dye_is_never_waxed(order: List<ColorId>, color: ColorId) {
  require order.last() == color
  claim every stage in 0..order.size { coat(order, color, stage) == :bare }
}

pub proof fn wax_stays_on(order: List<ColorId>, color: ColorId, stage: Size) {
  claim (coat(order, color, stage) == :waxed_earlier) == is_waxed_before(order, color, stage)
}

pub proof fn ends_in_its_own_color(order: List<ColorId>, color: ColorId) {
  require order.has(color)
  claim color_after(order, color, order.size - 1) == color
}

test "a color that comes twice is waxed the first time" {
  order: List<ColorId> = [0, 3, 2, 3, 4]
  expect [0, 1, 2, 3].map(stage => coat(order, 3, stage))
    == [:bare, :wax_now, :waxed_earlier, :waxed_earlier]
  expect [0, 1, 2, 3].all(stage => coat(order, 4, stage) == :bare)
}
