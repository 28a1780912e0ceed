// Water at the floor can't fall, so it says nothing about the pumps or the inflow.
import ./kit/logs { leg, log_of }
import ./kit/monitors { played }
import ./kit/stations { p1 }

test "a start is judged with the water 30 mm above the floor, but not 29" {
  level = each(29, 30)
  monitor = played(log_of([leg([], 0, 400s), leg([p1], 0, 200s)], from: level))
  expect monitor.judge.struggling.has(p1) == (level == 30)
}

test "a run counts toward the climb with the water 30 mm above the floor, but not 29" {
  level = each(29, 30)
  monitor = played(log_of([leg([p1], 0, 300s)], from: level))
  expect (monitor.climb() is not none) == (level == 30)
}
