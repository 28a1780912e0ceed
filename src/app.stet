// The state of the interface: the monitor, where its readings come from, and the time on screen.
import ./monitor { Monitor }
import ./pace { Pace }
import ./playback { Playback }
import ./simulation { Simulation, reading_interval }
import ./station { Station }

// The demo opens this far in, by when one pump has worn and another's valve has failed.
const demo_head_start = 4h

pub type Source = demo(Simulation) | live(Playback) | replay(Playback)

pub data App {
  monitor: Monitor,
  source: Source,
  now: Moment,
  pace: Pace = Pace.new(),
  selected: Size = 0,
  beat: Int = 0,  // moves the picture along
}

pub fn App.demo(wall_time: Moment) -> App {
  now = wall_time.round_down(reading_interval)
  var plant = Simulation.new(Station.sample(), now - demo_head_start, 1)
  var monitor = Monitor.new(Station.sample())
  simulate_until(now - demo_head_start / 2, edit plant, edit monitor)
  plant.machines[1].strength = 85
  plant.machines[2].has_bad_valve = true
  simulate_until(now, edit plant, edit monitor)
  App { monitor, source: :demo(plant), now }
}

pub fn App.new(take station: Station, take source: Source, wall_time: Moment) -> App {
  App { monitor: Monitor.new(station), source, now: wall_time }
}

pub fn App.tick(edit self, elapsed: Duration, wall_time: Moment) {
  match edit @source {
    :demo(plant) => {
      @now += @pace.scale(elapsed)
      simulate_until(@now, edit plant, edit @monitor)
    }
    :live(playback) => {
      @now = wall_time
      playback.play(edit @monitor)
    }
    :replay(playback) => if not @pace.is_paused {
      @now = playback.play_until(edit @monitor, @now + @pace.scale(elapsed))
    }
  }

  // A picture that moves would pass for the present.
  if not @pace.is_paused and @monitor.is_current(@now) { @beat += 1 }
}

fn simulate_until(end: Moment, edit plant: Simulation, edit monitor: Monitor) {
  while plant.time + reading_interval <= end { monitor.record(plant.next_reading()) }
}
