// A make-believe station, for the demo and for checking the monitor against flows that are known.
// It gives out only what a real station would: a noisy level, and which pumps are on.
import random
import ./reading { Reading, Running }
import ./station { Station }
import ./units { Flow, Level, Volume, max_level }

pub const reading_interval = 5s

const dry_inflow = 18_000.0
const storm_peak = 205_000.0
const storm_rise = 15m
const storm_hold = 15m
const storm_fall = 25m
const noise_mm = 2.0

// What a discharge pipe holds, and how fast it drains past a bad valve.
pub const pipe_volume = 900_000
const drain_flow = 45_000

pub type Strength = Int where 0 <= it <= 100  // percent of the design flow

pub data Machine {
  strength: Strength = 100,
  has_bad_valve: Bool = false,
  is_tripped: Bool = false,
  is_on: Bool = false,
  draining: Volume = 0,
}

// Takes away some strength, until there's too little left and the pump is renewed.
pub fn Machine.wear(edit self) {
  @strength = if @strength > 25 { @strength - 15 } else { 100 }
}

pub type Simulation {
  station: Station,
  pub readonly time: Moment,
  pub machines: List<Machine>,
  volume: Volume,
  rng: random.Rng,
  next_lead: Size = 0,
  storm_began: Moment? = none,
}

pub fn Simulation.new(take station: Station, time: Moment, seed: u64) -> Simulation {
  machines = List.filled(station.pumps.size, Machine {})
  volume = station.pit.volume(stop_level(station))
  Simulation { station, time, machines, volume, rng: random.new(seed) }
}

fn stop_level(station: Station) -> Level { station.high_level / 4 }

// The level at which another pump starts, when so many are already on.
fn start_level(station: Station, running: Size) -> Int {
  station.high_level * (60 + 15 * running) / 100
}

// This does nothing if it's still raining.
pub fn Simulation.start_storm(edit self) {
  if not @is_raining() { @storm_began = @time }
}

pub fn Simulation.is_raining(self) -> Bool {
  @storm_began is some(began) and @time - began < storm_rise + storm_hold + storm_fall
}

// From 0 in dry weather to 1 at the storm's peak.
fn Simulation.rain(self) -> F64 {
  age = @time - (@storm_began else return 0.0)
  rising = age.float_seconds() / storm_rise.float_seconds()
  left = storm_rise + storm_hold + storm_fall - age
  share = min(rising, left.float_seconds() / storm_fall.float_seconds()).clamp(0.0, 1.0)
  share * share * (3.0 - 2.0 * share)
}

pub fn Simulation.inflow(self) -> Flow {
  base = dry_inflow * (1.0 + 0.15 * (F64(@time.seconds()) / 1500.0).sin())
  (base + (storm_peak - base) * @rain()).to_int() else panic("a flow is a finite number")
}

pub fn Simulation.output(self, pump: Size) -> Flow {
  @station.pumps[pump].design * @machines[pump].strength / 100
}

pub fn Simulation.next_reading(edit self) -> Reading {
  for _ in 0..reading_interval / 1s {
    @switch_pumps()
    @flow_for_a_second()
  }

  level = F64(@station.pit.level_of(@volume)) + noise_mm * @rng.normal()
  Reading { time: @time, level: level.round().to_int_clamped(0, max_level), running: @running() }
}

fn Simulation.running(self) -> Running {
  var running: Running = []
  for pump, machine in @machines {
    if machine.is_on { running.push(pump) }
  }

  running
}

// The pumps take turns to start, and all stop together.
fn Simulation.switch_pumps(edit self) {
  level = @station.pit.level_of(@volume)
  is_low = level <= stop_level(@station)
  for edit machine in @machines {
    if machine.is_on and (is_low or machine.is_tripped) {
      machine.is_on = false
      if machine.has_bad_valve { machine.draining = pipe_volume }
    }
  }

  if level < start_level(@station, @machines.count(machine => machine.is_on)) { return }
  for turn in 0..@machines.size {
    pump = (@next_lead + turn) % @machines.size
    if not @machines[pump].is_on and not @machines[pump].is_tripped {
      @machines[pump].is_on = true
      @next_lead = pump + 1
      return
    }
  }
}

fn Simulation.flow_for_a_second(edit self) {
  @time += 1s
  var change = @inflow() - @running().sum(pump => @output(pump))
  for edit machine in @machines {
    drained = min(machine.draining, drain_flow)
    machine.draining -= drained
    change += drained
  }

  // Water spills once it's a little way over the weir.
  brim = @station.pit.volume(min(@station.overflow + 20, @station.pit.depth()))
  @volume = (@volume + change).clamp(0, brim)
}
