// Pumps that share one main each move less, in the inflow and in every countdown.
import ./kit/logs { blocked, fill, leg, log_of }
import ./kit/monitors { played }
import ./kit/screens { has_line, inflow_and_rows, screen_of, warning }
import ./kit/stations { Setup, p1, p2, p3, trio }

// The owner's cases for a shared main, where two pumps move 85% of their sum and three move 70%.
const shared_main = Setup { ..trio, together_percent: [85, 70] }

test "three pumps move their share, and the two that are left move theirs" {
  log = log_of([leg([p1, p2, p3], 20, 300s)], from: 2000)
  expect inflow_and_rows(log, shared_main) == "160.0: 13m 20s, 4m 35s, 13m 20s"
  expect inflow_and_rows(log, each(trio, Setup { ..trio, together_percent: [100, 100] }))
    == "220.0: 13m 20s, 2m 40s, 13m 20s"
}

test "a third pump that wouldn't be enough on a shared main is warned of" {
  log = log_of([leg([p1, p2], 60, 300s)], from: 1200)
  expect inflow_and_rows(log, shared_main) == "162.0: 3m 20s, 1m 57s, 9m 05s"
  expect screen_of(played(log, shared_main)).contains(warning)
  expect inflow_and_rows(log, trio) == "180.0: 3m 20s, 1m 40s, holding"
  expect not screen_of(played(log, trio)).contains(warning)
}

test "a pump alone on a shared main moves its whole rating" {
  log = log_of([leg([p3], 70, 300s)], from: 500)
  expect inflow_and_rows(log, shared_main) == "150.0: 3m 48s, 1m 46s, 26m 40s"
}

test "the climbing countdowns go by the shares" {
  log = log_of([leg([p1, p2, p3], 0, 300s, climb: 12)], from: 2000)
  expect inflow_and_rows(log, shared_main) == "188.0: 4m 30s 2m 49s, 2m 31s 1m 58s, 4m 30s 2m 49s"
  expect screen_of(played(log, shared_main)).contains("climbing 12.0 L/s a minute")
}

test "a pump that's left out isn't in the number that sets the share" {
  log = log_of([fill, blocked, leg([p1], -40, 300s), leg([p1], 70, 300s)])
  expect inflow_and_rows(log, shared_main) == "130.0: 3m 05s, 1m 40s, 19m 41s"
  screen = screen_of(played(log, shared_main))
  expect has_line(screen, ["P2", "STRUGGLING"]) and screen.contains("(P2 left out)")
}

test "the share is of the ratings as they were measured" {
  log = log_of([fill, leg([p1], -20, 400s), fill, leg([p1, p3], 30, 300s)])
  expect inflow_and_rows(log, shared_main) == "132.0: 9m 26s, 3m 04s, 47m 13s"
  expect has_line(screen_of(played(log, shared_main)), ["P1", "40.0", "WEAK "])
}
