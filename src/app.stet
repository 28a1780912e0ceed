// The state of the interface: the monitor, where its readings come from, and the time on screen.
import ./monitor { Monitor }
import ./simulation { Simulation, reading_interval }
import ./station { Station }

// The demo opens this far in, so that there's something to see.
const demo_head_start = 4h
const demo_speed = 30

pub data App { monitor: Monitor, plant: Simulation, now: Moment, selected: Size = 0 }

pub fn App.demo(now: Moment) -> App {
  start = now.round_down(reading_interval) - demo_head_start
  plant = Simulation.new(Station.sample(), start, 1)
  var app = App { monitor: Monitor.new(Station.sample()), plant, now: start }
  app.advance(demo_head_start)
  app
}

pub fn App.tick(edit self, elapsed: Duration) { @advance(elapsed * demo_speed) }

fn App.advance(edit self, time: Duration) {
  @now += time
  while @plant.time + reading_interval <= @now { @monitor.record(@plant.next_reading()) }
}
