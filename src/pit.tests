// The expected volumes come from the textbook formulas for solids, and not from layers.

type Millimeters = Int where 0 <= it <= 6000
type Rise = Int where 1 <= it <= 3000

fn meters(millimeters: Int) -> Thousandths { Thousandths.units(millimeters) }

// Each layer is rounded to a milliliter.
fn holds(pit: Pit, level: Level, cubic_meters: F64) -> Bool {
  (F64(pit.volume(level)) - cubic_meters * 1e6).abs() <= F64(level) * 0.51 + cubic_meters * 1e3
}

test "a box holds its area times the depth" {
  pit = Pit.new([:rectangular(Rectangular { height_m: 3, width_m: 2, length_m: 2.5 })])
  expect pit.depth() == 3000
  expect pit.volume(0) == 0 and pit.volume(1200) == 6_000_000 and pit.volume(3000) == 15_000_000
}

test "the lower half of a cone holds an eighth of it" {
  pit = Pit.new([:round(Round { height_m: 2, diameter_m: 0, top_diameter_m: 4 })])
  expect holds(pit, 2000, pi * 8.0 / 3.0) and holds(pit, 1000, pi / 3.0)
}

test "a hopper that widens both ways is a pyramid" {
  hopper = Rectangular { height_m: 3, width_m: 0, length_m: 0, top_width_m: 2, top_length_m: 4 }
  pit = Pit.new([:rectangular(hopper)])
  expect holds(pit, 3000, 8.0) and holds(pit, 1500, 1.0)
}

test "the same rise holds more above a ledge than below it" {
  pit = Pit.new([
    :surveyed(Surveyed { height_m: 1, area_m2: 2 }),
    :surveyed(Surveyed { height_m: 1, area_m2: 10, top_area_m2: 20 }),
  ])

  expect pit.volume_between(900, 1000) == 200_000
  expect pit.volume_between(1000, 1100) == 1_050_000
  expect pit.volume_between(900, 1100) == 1_250_000
}

test "a round taper is a frustum at any depth" (
  bottom: Millimeters,
  top: Millimeters,
  depth: Rise,
) {
  round = Round { height_m: 3, diameter_m: meters(bottom), top_diameter_m: meters(top) }
  low = F64(bottom) / 2000.0
  high = low + (F64(top) / 2000.0 - low) * F64(depth) / 3000.0
  frustum = pi * F64(depth) / 3000.0 * (low * low + low * high + high * high)
  expect holds(Pit.new([:round(round)]), depth, frustum)
}

test "the largest pit fits, and a deeper one is refused" {
  largest: Section = :surveyed(Surveyed { height_m: 100, area_m2: 100_000 })
  expect Pit.new([largest]).volume(max_level) == 10_000_000_000_000
  expect Pit.new([largest, largest]) fails TooDeep {}
}

test "a volume leads back to its level" (level: Rise) {
  pit = Pit.new([:round(Round { height_m: 3, diameter_m: 0.5, top_diameter_m: 4 })])
  expect pit.level_of(pit.volume(level)) == level
  expect pit.level_of(pit.volume(level) - 1) == level - 1
}
