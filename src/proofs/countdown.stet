// The lemmas behind the claims that compare one countdown with another.
part of countdown

proof fn gain_grows_with_time(rise: Int, growth: Growth, sooner: Int, later: Int) {
  require sooner <= later
  claim gain(rise, growth, sooner) <= gain(rise, growth, later)
}

proof fn gain_grows_with_rise(slower: Int, faster: Int, growth: Growth, seconds: Int) {
  require slower <= faster, seconds >= 0
  claim gain(slower, growth, seconds) <= gain(faster, growth, seconds)

  (slow_first, slow_last) = (grown(slower, growth, 0), grown(slower, growth, seconds))
  (fast_first, fast_last) = (grown(faster, growth, 0), grown(faster, growth, seconds))
  prove 0 <= slow_last - slow_first <= fast_last - fast_first
}

proof fn growth_only_adds(rise: Int, growth: Growth, seconds: Int) {
  require rise > 0, seconds >= 0
  claim gain(rise, growth, seconds) >= 120 * growth.per_minute * (seconds * rise)
}

// A countdown for a faster rise is safe for a slower one.
pub proof fn faster_is_sooner(
  countdown: Countdown,
  room: Int,
  slower: Int,
  rise: Int,
  growth: Growth?,
) {
  require room >= 0, slower <= rise, is_exact(countdown, room, rise, growth)
  claim is_safe(countdown, room, slower, growth)

  if growth is some(climb) and countdown is :overflow_in(seconds) {
    gain_grows_with_rise(slower, rise, climb, seconds)
  }
}

// No safe countdown is later than the exact one.
proof fn safe_is_no_later(
  safe: Countdown,
  exact: Countdown,
  room: Int,
  rise: Int,
  growth: Growth?,
) {
  require is_safe(safe, room, rise, growth), is_exact(exact, room, rise, growth)
  claim is_no_later(safe, exact)

  if growth is some(climb)
      and safe is :overflow_in(one)
      and exact is :overflow_in(other)
      and one > other {
    gain_grows_with_time(rise, climb, other + 1, one)
  }
}

proof fn growing_is_sooner(countdown: Countdown, room: Int, rise: Int, growth: Growth?) {
  require room >= 0, is_exact(countdown, room, rise, growth)
  claim is_cautious(countdown, room, rise)

  prove every slower: Int {
    every other: Countdown {
      if slower <= rise and is_exact(other, room, slower, none) { is_no_later(countdown, other) }
    }
  } by {
    faster_is_sooner(countdown, room, slower, rise, growth)
    if growth is some(climb) and countdown is :overflow_in(seconds) {
      if seconds < 0 { gain_grows_with_time(rise, climb, seconds + 1, 0) }
      if slower > 0 { growth_only_adds(slower, climb, seconds) }
    }

    safe_is_no_later(countdown, other, room, slower, none)
  }
}
