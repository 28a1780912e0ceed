// The pit's shape, and the volume of water that it holds at each level.
//
// The pit is cut into layers a millimeter thick. Every volume in the program is a sum of layers, so
// there's no "area of the pit" for a shortcut to multiply by.
import json { Json }
import math { pi }
import ./units { Level, Thousandths, Volume, max_level }

// These limits are far beyond any real pit, and keep the arithmetic on volumes in range.
type Height = Thousandths where 0 < it <= 100
type Length = Thousandths where 0 <= it <= 300
type Area = Thousandths where 0 <= it <= 100_000
pub type Layer = Int where 0 <= it <= 100_000_000  // milliliters, which is 1,000 for each m²

// A stretch of the pit's height. If a `top_` size is given, the size changes evenly up to it.
pub type Section = round(Round) | rectangular(Rectangular) | surveyed(Surveyed)

pub data Round { height_m: Height, diameter_m: Length, top_diameter_m: Length? = none }
pub data Surveyed { height_m: Height, area_m2: Area, top_area_m2: Area? = none }

pub data Rectangular {
  height_m: Height,
  width_m: Length,
  length_m: Length,
  top_width_m: Length? = none,
  top_length_m: Length? = none,
}

pub Section is Json { tag = :member("shape") }

fn Section.height(self) -> Int {
  match self {
    :round(round) => round.height_m.units
    :rectangular(box) => box.height_m.units
    :surveyed(survey) => survey.height_m.units
  }
}

// The area in m² at a share of the section's height, from 0 at its bottom to 1 at its top.
fn Section.area(self, share: F64) -> F64 {
  match self {
    :round(round) => pi / 4.0 * taper(round.diameter_m, round.top_diameter_m, share).powi(2)
    :rectangular(box) =>
      taper(box.width_m, box.top_width_m, share) * taper(box.length_m, box.top_length_m, share)
    :surveyed(survey) => taper(survey.area_m2, survey.top_area_m2, share)
  }
}

fn taper(bottom: Thousandths, top: Thousandths?, share: F64) -> F64 {
  (F64(bottom.units) + F64((top else bottom).units - bottom.units) * share) / 1000.0
}

// Cuts sections, listed from the floor up, into layers. Each takes the area at its own middle.
fn layers_of(sections: [Section]) -> List<Layer> {
  var layers = List<Layer>()
  for section in sections {
    height = section.height()
    for step in 0..height {
      area = section.area((F64(step) + 0.5) / F64(height))
      layers.push((area * 1000.0).round().to_int() else panic("an area is a finite number"))
    }
  }

  layers
}

pub type TooDeep {}

pub type Pit { pub readonly layers: List<Layer>, totals: List<Volume> }
  claim @totals.size == @layers.size + 1 and @layers.size <= max_level
  claim every level in 0..@totals.size { @totals[level] == @layers[..level].sum() }

pub fn Pit.new(sections: [Section]) -> Pit {
  if sections.sum(section => section.height()) > max_level { fail TooDeep {} }
  Pit.of_layers(layers_of(sections))
}

fn Pit.of_layers(take layers: List<Layer>) -> Pit {
  require layers.size <= max_level
  claim result.layers == old layers

  var totals: List<Volume> = [0]
  for level, layer in layers { totals.push(totals[level] + layer) }

  Pit { layers, totals }
}

pub fn Pit.depth(self) -> Level { @layers.size }

// There's no answer above the pit's top, where nobody has said what the shape is.
pub fn Pit.volume(self, level: Level) -> Volume {
  require level <= @depth()
  claim result == @layers[..level].sum()

  @totals[level]
}

pub fn Pit.volume_between(self, low: Level, high: Level) -> Volume {
  require low <= high <= @depth()
  claim result == @layers[low..high].sum() and result >= 0

  @volume(high) - @volume(low)
}

// The highest level at which the pit holds no more than this.
pub fn Pit.level_of(self, volume: Volume) -> Level {
  require volume >= 0

  @totals.partition_point(total => total <= volume) - 1
}

// What so many more millimeters would hold, on top of this much water.
pub fn Pit.volume_above(self, volume: Volume, millimeters: Level) -> Volume {
  level = @level_of(volume)
  @volume_between(level, min(level + millimeters, @depth()))
}
