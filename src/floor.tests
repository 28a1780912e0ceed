// Water at the floor can't fall, so it says nothing about the pumps or the inflow.
import ./kit/monitors { played }
import ./kit/stations { p1 }
import ./legs { leg, log_of }

test "a start is judged with the water 30 mm above the floor, but not 29" {
  level = each(29, 30)
  monitor = played(log_of([leg([], 400, 0), leg([p1], 200, 0)], from: level))
  expect monitor.judge.struggling.has(p1) == (level == 30)
}

test "a run counts toward the climb with the water 30 mm above the floor, but not 29" {
  level = each(29, 30)
  monitor = played(log_of([leg([p1], 300, 0)], from: level))
  expect (monitor.climb() is not none) == (level == 30)
}
