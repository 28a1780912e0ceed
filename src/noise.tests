// The sample station, seen through a noisy sensor that's read every five seconds.
import random
import ./monitor { Monitor }
import ./reading { Reading, Running }
import ./station { Station }
import ./units { max_level }

const p2: Size = 1

// P2 starts at second 0, after 400 seconds of filling. The inflow is 15 L/s until the second
// `onset`, and then has `extra_lps` more.
data Scene { noise_mm: Int, output_lps: Int, extra_lps: Int = 0, onset: Int = 0 }

fn Scene.is_flagged(self, station: Station, edit rng: random.Rng) -> Bool {
  var monitor = Monitor.new(station), volume = station.pit.volume(rng.between(900, 1100))
  phase = rng.below(5)
  for second in -400..200 {
    running: Running = if second < 0 { [] } else { [p2] }
    if second.floor_mod(5) == phase {
      seen = F64(station.pit.level_of(volume)) + F64(@noise_mm) * rng.normal()
      level = seen.round().to_int_clamped(0, max_level)
      monitor.record(Reading { time: Moment.from_seconds(second), level, running })
    }

    inflow = if second < @onset { 15 } else { 15 + @extra_lps }
    volume += 1000 * (inflow - @output_lps * running.size)
  }

  monitor.judge.struggling.has(p2)
}

fn Scene.times_flagged(self, starts: Int, seed: u16) -> Int {
  station = Station.sample()
  var rng = random.new(seed), count = 0
  for _ in 0..starts {
    if @is_flagged(station, edit rng) { count += 1 }
  }

  count
}

type NoiseMm = Int where 0 <= it <= 10
type BlockedLps = Int where 0 <= it <= 15

// The shares are those of the owner's trial of the first build, which were 22 and 20 in 24.
test "a blockage is found at nearly every start, with up to 10 mm of noise" (
  noise_mm: NoiseMm,
  output_lps: BlockedLps,
  seed: u16,
) {
  found = Scene { noise_mm, output_lps }.times_flagged(240, seed)
  expect found >= if noise_mm <= 6 { 220 } else { 200 }
}

type Distance = Int where 0 <= it <= 80

test "up to 10 mm of noise doesn't pass off a jump in the inflow as a blockage" (
  noise_mm: NoiseMm,
  distance: Distance,
  is_before: Bool,
  seed: u16,
) {
  // A jump that's any closer to the start makes a bend that this much noise could make too.
  closest = if noise_mm <= 3 { 10 } else if noise_mm <= 6 { 15 } else { 25 }
  onset = (closest + distance) * if is_before { -1 } else { 1 }
  expect Scene { noise_mm, output_lps: 60, extra_lps: 60, onset }.times_flagged(24, seed) == 0
}

// The sample station, whose pumps take turns to start at 1.6, 2.0 and 2.4 m, and all stop at 0.7 m.
data Plant {
  monitor: Monitor,
  rng: random.Rng,
  volume: Int,
  second: Int = 0,
  running: Running = [],
  lead: Size = 0,
}

fn Plant.new(seed: u16) -> Plant {
  station = Station.sample()
  Plant { volume: station.pit.volume(1000), monitor: Monitor.new(station), rng: random.new(seed) }
}

fn Plant.level(self) -> Int { @monitor.station.pit.level_of(@volume) }

// Lets five seconds pass, and takes a reading with 3 mm of noise.
fn Plant.step(edit self, inflow: Int) {
  for _ in 0..5 {
    if @level() <= 700 { @running.clear() }
    if @running.size < 3 and @level() >= 1600 + 400 * @running.size {
      @running = (@running + [@lead]).sorted()
      @lead = (@lead + 1) % 3
    }

    @volume += inflow - @running.sum(pump => @monitor.station.pumps[pump].design)
    @second += 1
  }

  level = (F64(@level()) + 3.0 * @rng.normal()).round().to_int_clamped(0, max_level)
  @monitor.record(Reading { time: Moment.from_seconds(@second), level, running: @running })
}

type InflowLps = Int where 0 <= it <= 200

test "with 3 mm of noise, a constant inflow is steady at 99 readings in 100" (
  inflow_lps: InflowLps,
  seed: u16,
) {
  var plant = Plant.new(seed), misses = 0
  while plant.second < 600 { plant.step(1000 * inflow_lps) }
  for _ in 0..3000 {
    plant.step(1000 * inflow_lps)
    if plant.monitor.climb() != :steady { misses += 1 }
  }

  expect misses < 30
}

type Onset = Int where 600 <= it <= 3000

// This is the owner's trial, in which the inflow grows from 15 to 300 L/s over 20 minutes.
test "a storm that builds is counted down, and warned of in time" (onset: Onset, seed: u16) {
  var plant = Plant.new(seed), calm_at = 0, promises = List<Int>()
  while plant.level() < 4200 {
    plant.step(15_000 + 285_000 * (plant.second + 2 - onset).clamp(0, 1200) / 1200)
    if plant.monitor.storm.warning is not :up { calm_at = plant.second }
    if 2600 <= plant.level() <= 3600 {
      found = plant.monitor.climbing_forecast() else panic("it's climbing")
      :overflow_in(left) = found.with_every_pump else panic("it isn't holding")
      promises.push(plant.second + left)
    }
  }

  // Until the last pump starts, the level rises though every pump would hold it.
  expect plant.second - calm_at >= 8 * 60
  expect promises.size > 0 and promises.all(spill => (spill - plant.second).abs() <= 30)
}
