// Feeds a monitor one leg at a time, for a test that looks at it between legs. It's at the station
// `deep`, with a reading every five seconds. Unlike those in `log_of`, its pumps switch just after
// a reading, so the first one that shows the switch has five seconds of the new rise in it.
import ../monitor { Monitor }
import ../reading { Reading, Running }
import ./monitors { new_monitor }
import ./stations { deep }

pub data Rig { monitor: Monitor, time: Moment = Moment.epoch(), liters: Int = 50_000 }

pub fn Rig.new() -> Rig { Rig { monitor: new_monitor(deep) } }

// Lets the volume rise by so many liters a second, with these pumps on.
pub fn Rig.run(edit self, running: Running, rise: Int, length: Duration) {
  for _ in 0..length / 5s {
    @time += 5s
    @liters += 5 * rise
    @monitor.record(Reading { time: @time, level: @liters / 10, running })
  }
}

pub fn Rig.fill(edit self, rise: Int, length: Duration = 3m) { @run([], rise, length) }

// A pump runs alone against an inflow of 20 L/s, and then the pit fills to where it was.
pub fn Rig.cycle(edit self, pump: Size, output: Int) {
  liters_before = @liters
  @fill(20)
  @run([pump], 20 - output, 3m)
  @fill(20)
  @fill(20, 1s * max((liters_before - @liters) / 20, 0))
}
