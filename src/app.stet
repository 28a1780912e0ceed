// The state of the interface: the monitor, where its readings come from, and the time on screen.
import ./monitor { Monitor }
import ./pace { Pace }
import ./simulation { Simulation, reading_interval }
import ./station { Station }

// The demo opens this far in, by when one pump has worn and another's valve has failed.
const demo_head_start = 4h

pub data App {
  monitor: Monitor,
  plant: Simulation,
  now: Moment,
  pace: Pace = Pace.new(),
  selected: Size = 0,
  beat: Int = 0,  // moves the picture along
}

pub fn App.demo(now: Moment) -> App {
  start = now.round_down(reading_interval) - demo_head_start
  plant = Simulation.new(Station.sample(), start, 1)
  var app = App { monitor: Monitor.new(Station.sample()), plant, now: start }
  app.advance(demo_head_start / 2)
  app.plant.machines[1].strength = 85
  app.plant.machines[2].has_bad_valve = true
  app.advance(demo_head_start / 2)
  app
}

pub fn App.tick(edit self, elapsed: Duration) {
  @advance(@pace.scale(elapsed))

  // A picture that moves would pass for the present.
  if not @pace.is_paused and @monitor.is_current(@now) { @beat += 1 }
}

fn App.advance(edit self, time: Duration) {
  @now += time
  while @plant.time + reading_interval <= @now { @monitor.record(@plant.next_reading()) }
}
