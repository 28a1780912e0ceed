// Storms of any shape, at any moment in a cycle, mustn't get a sound station flagged.
import random
import ./journal { Event }
import ./site { Plant, Site, Storm, Trial }

// A third of these are jumps, and a third are over within one of the monitor's windows.
fn draw_change(edit rng: random.Rng) -> Int { rng.below([1, 120, 1500][rng.below(3)]) }

// Half are of about one pump's flow, which are the easiest to mistake for a fault.
fn draw_storm(edit rng: random.Rng) -> Storm {
  highest = if rng.chance(0.5) { 120 } else { 400 }
  Storm {
    peak_percent: rng.between(10, highest),
    rise: draw_change(edit rng),
    hold: rng.below(1500),
    fall: draw_change(edit rng),
  }
}

// Something that the monitor noticed, with the plant as it then was and the latest start alone.
data Notice { event: Event, plant: Plant, start: Int }

// Runs through a storm that begins near a start, and until the pumps have dealt with it.
fn Trial.weather_storm(edit self) -> List<Notice> {
  storm = draw_storm(edit @rng)
  onset = max(@plant.next_switch(true) + @rng.between(-400, 400), @plant.second)
  @plant.storm = (onset, storm)
  var notices = List<Notice>(), start = 0, calm_since = onset + storm.seconds()
  while @plant.second < calm_since + 300 {
    @events.clear()
    @step()
    for event in @events { notices.push(Notice { event, plant: @plant, start }) }
    running = @plant.running()
    if running is [pump] {
      start = @plant.units[pump].started else panic("it's running")
    }

    if not running.is_empty() { calm_since = max(calm_since, @plant.second) }
  }

  notices
}

// Inflow that jumps by about a pump's flow just as it starts leaves the level that a blocked pump
// would, so no monitor could tell them apart. "Just as" is to within a reading and a ripple.
fn Plant.mimics_blockage(self, pump: Size, start: Int) -> Bool {
  design = @site.design(pump)
  ripple_seconds = (30.0 * @site.area(1.6) / design).ceil().to_int() else panic("it's finite")
  reach = @site.interval + @site.spin_up + ripple_seconds
  jump = @inflow_at(start + reach) - @inflow_at(start - reach)
  jump >= 0.25 * design and @inflow_at(start + 60) - @inflow_at(start - 60) <= 1.5 * design
}

// A shower of a few minutes that falls on a stop gives the same rise as runback, and is over before
// the run's rate can show it.
fn Plant.mimics_runback(self) -> Bool {
  (onset, storm) = @storm else return false
  storm.seconds() < 300
    and @units.any(unit => unit.stopped is some(stop) and -120 < stop - onset < storm.seconds())
}

fn Notice.is_false_alarm(self) -> Bool {
  match @event {
    :struggled(pump) => not @plant.mimics_blockage(pump, @start)
    :ran_back(_, _) => not @plant.mimics_runback()
    // Three cycles can't tell a loss of a tenth from noise of that size.
    :flagged(pump, :weakening) => not @plant.site.is_noisy(pump)
    :flagged(_, _) => true
    else => false
  }
}

test "a sound station of any kind isn't flagged in storms of any shape" (site: Site) {
  check_storms(Trial.new(site))
}

// With less than this, two pumps might never empty the pit once the storm is over.
type WorkingShare = Int where 40 <= it <= 100

test "a sound station whose pumps share a main isn't flagged in storms of any shape" (
  site: Site,
  shares: [WorkingShare; 3],
) {
  check_storms(Trial.new(site, [shares[0], shares[1], shares[2]]))
}

fn check_storms(take fresh: Trial) {
  var settled = fresh
  site = settled.plant.site
  settled.run_cycles(3 * site.pump_count)
  expect not settled.events.any(event => event is :flagged(_, _) | :struggled(_) | :ran_back(_, _))

  for index in 0..10 {
    var trial = Trial { ..settled, rng: random.stream(site.seed, index) }
    alarms = trial.weather_storm().filter(notice => notice.is_false_alarm())
    expect alarms.map(alarm => (alarm.event, alarm.plant.second, alarm.plant.storm)) == []
  }
}
