// Water at the floor can't fall, so it says nothing about the pumps or the inflow.
import ./kit/logs { leg, log_of }
import ./kit/monitors { played }
import ./kit/screens { has_line, screen_of }
import ./kit/stations { Setup, p1, pumps_of, tank, trio }
import ./units { Thousandths }

test "a start is judged with the water 30 mm above the floor, but not 29" {
  level = each(29, 30)
  monitor = played(log_of([leg([], 0, 400s), leg([p1], 0, 200s)], from: level))
  expect monitor.judge.struggling.has(p1) == (level == 30)
}

test "a run counts toward the climb with the water 30 mm above the floor, but not 29" {
  level = each(29, 30)
  monitor = played(log_of([leg([p1], 0, 300s)], from: level))
  expect (monitor.climb() is not none) == (level == 30)
}

type Puddle = Int where 0 <= it <= 150

type RunSeconds = Int where 60 <= it <= 600

// The pump takes out what there is in its first half minute, and the sensor wavers at the floor.
test "a sound pump that's tried out in a dry pit isn't judged" (
  puddle: Puddle,
  length: RunSeconds,
) {
  var log = log_of([leg([], 0, 400s), leg([p1], 0, 1s * length), leg([], 0, 400s)])
  for at, edit reading in log {
    reading.level = max(puddle - 6 * max(reading.time.seconds() - 400, 0) + 2 - at % 5, 0)
  }

  monitor = played(log)
  expect not monitor.judge.is_flagged(p1) and not monitor.judge.ratings[p1].is_measured()
  expect monitor.journal.entries.any(entry => entry.event == :ran_dry(p1))
}

type Depth = Int where 0 <= it <= 3000

type FallMm = Int where 1 <= it <= 20

type TrialSeconds = Int where 35 <= it <= 400

type Intake = Int where 0 <= it <= 30

// The pump moves its design flow until the water is down to its intake.
test "wherever in a run the pit empties, a sound pump is rated rightly or not at all" (
  depth: Depth,
  fall: FallMm,
  length: TrialSeconds,
  intake: Intake,
) {
  var log = log_of([leg([], 10, 200s), leg([p1], 0, 1s * length), leg([], 0, 200s)], from: depth)
  for edit reading in log[200 / 5..] {
    age = reading.time.seconds() - 200
    reading.level = max(depth + 200 - fall * min(age, length), intake) + max(age - length, 0)
  }

  design = 10 * (fall + 1)
  monitor = played(log, Setup { pumps: pumps_of([Thousandths(design), Thousandths(design)]) })
  is_dry = log[230 / 5..].any(reading => reading.running == [p1] and reading.level <= 30)
  expect monitor.journal.entries.any(entry => entry.event == :ran_dry(p1)) == is_dry
  expect monitor.judge.ratings[p1].outputs
    == if is_dry or length <= 50 { [] } else { [1000 * design] }
  expect not monitor.judge.is_flagged(p1)
}

test "a sound pump that empties the pit in a short trial isn't rated or flagged" {
  narrow = Setup { ..trio, pit: tank(2, 2, height_m: 5) }
  rise = leg([], 10, 200s)
  emptied = [rise, leg([p1], -140, 40s), leg([p1], -100, 5s), leg([p1], 0, 15s), rise]
  screen = screen_of(played(log_of(emptied, from: 410), narrow))
  expect has_line(screen, ["P1", "-   -", "not rated"]) and not screen.contains("flagged")
  expect screen.contains("P1 not rated: the pit was empty")

  deeper = screen_of(played(log_of([rise, leg([p1], -140, 60s), rise]), narrow))
  expect has_line(deeper, ["P1", "60.0 100", "good"])
}
