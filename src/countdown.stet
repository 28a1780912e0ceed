// How long one rise takes to fill the room that's left, if it stays as it is or keeps growing.
import ./climb { Change }
import ./station { OutlookSeconds }
import ./units { Flow, Volume }

part proofs/countdown

pub type Countdown = overflow_in(seconds: Int) | holding

// The inflow grows evenly for so many seconds, and then stays there.
pub data Growth { per_minute: Change, seconds: OutlookSeconds }

// What a countdown has come to, some time after the reading that it was made from.
pub type TimeLeft = at_most(Duration) | holding | not_known

pub fn Countdown.of(room: Volume, rise: Flow, growth: Growth?) -> Countdown {
  require room >= 0
  claim is_exact(result, room, rise, growth)

  // Growth never buys time.
  claim is_cautious(result, room, rise) by { growing_is_sooner(result, room, rise, growth) }

  // It's safe for any slower rise, and no countdown that's safe for this one is later.
  claim every slower: Int {
    if slower <= rise { is_safe(result, room, slower, growth) }
  } by {
    faster_is_sooner(result, room, slower, rise, growth)
  }

  claim every other: Countdown {
    if is_safe(other, room, rise, growth) { is_no_later(other, result) }
  } by {
    // The water only gains with time, so a later countdown would overfill the room.
    safe_is_no_later(other, result, room, rise, growth)
  }

  if growth is some(climb) { return climbing_countdown(room, rise, climb) }
  if rise <= 0 { :holding } else { :overflow_in(room / rise) }
}

// While `rise` is below zero, the level is taken to stay where it is.
fn climbing_countdown(room: Volume, rise: Flow, growth: Growth) -> Countdown {
  require room >= 0
  claim is_exact(result, room, rise, growth)

  // In milliliters a minute, the rise gains `pace` in each second.
  (pace, start) = (i128(growth.per_minute), 60 * i128(rise))
  peak = start + pace * growth.seconds
  if peak <= 0 { return :holding }

  // While it grows, the rise's square gains in step with the water, and the pit is full at this
  // one.
  full = max(start, 0) * max(start, 0) + 120 * pace * room
  if peak * peak <= full {
    return :overflow_in(growth.seconds + Int((full - peak * peak) / (2 * pace * peak)))
  }

  var safe = 0, late = Int(growth.seconds)
  while late - safe > 1 {
    invariant 0 <= safe < late <= growth.seconds
    invariant fits(room, rise, growth, safe) and not fits(room, rise, growth, late)

    middle = (safe + late) / 2
    reached = max(start + pace * middle, 0)
    if reached * reached <= full { safe = middle } else { late = middle }
  }

  :overflow_in(safe)
}

pub spec fn is_no_later(one: Countdown, other: Countdown) -> Bool {
  match other {
    :holding => true
    :overflow_in(later) => one is :overflow_in(sooner) and sooner <= later
  }
}

// Sixty times the rise after so many seconds of growth, or zero while the pumps beat the inflow.
spec fn grown(rise: Int, growth: Growth, seconds: Int) -> Int {
  max(60 * rise + growth.per_minute * min(seconds, growth.seconds), 0)
}

// Whether the water never rises.
spec fn is_held(rise: Int, growth: Growth?) -> Bool {
  if growth is some(climb) { grown(rise, climb, climb.seconds) == 0 } else { rise <= 0 }
}

// What the water gains in so many seconds, multiplied by 120 times the growth. That's the mean rise
// for the time that it took to grow from `first` to `last`, and then `last` for the rest.
spec fn gain(rise: Int, growth: Growth, seconds: Int) -> Int {
  (first, last) = (grown(rise, growth, 0), grown(rise, growth, seconds))
  last * last - first * first + 2 * growth.per_minute * last * max(seconds - growth.seconds, 0)
}

// Whether the room holds all that the water gains in so many seconds.
spec fn fits(room: Int, rise: Int, growth: Growth?, seconds: Int) -> Bool {
  climb = growth else return seconds * rise <= room
  gain(rise, climb, seconds) <= 120 * climb.per_minute * room
}

// Whether this is the last whole second before water that rises at this rate has filled the room.
pub spec fn is_exact(countdown: Countdown, room: Int, rise: Int, growth: Growth?) -> Bool {
  match countdown {
    :holding => is_held(rise, growth)
    :overflow_in(seconds) => not is_held(rise, growth)
      and fits(room, rise, growth, seconds)
      and not fits(room, rise, growth, seconds + 1)
  }
}

// Whether water that rises at this rate stays within the room for as long as is promised.
pub spec fn is_safe(countdown: Countdown, room: Int, rise: Int, growth: Growth?) -> Bool {
  match countdown {
    :holding => is_held(rise, growth)
    :overflow_in(seconds) => fits(room, rise, growth, seconds)
  }
}

// Whether it's no later than the countdown for any constant rise up to this one.
pub spec fn is_cautious(countdown: Countdown, room: Int, rise: Int) -> Bool {
  every slower: Int {
    every other: Countdown {
      if slower <= rise and is_exact(other, room, slower, none) { is_no_later(countdown, other) }
    }
  }
}
