// How fast time passes on the screen when the readings aren't live.

const speeds: List<Int> = [1, 3, 10, 30, 100, 300, 1000, 3000, 10_000, 30_000]

pub type Pace { step: Size = 3, pub is_paused: Bool = false } where step < speeds.size

pub fn Pace.new() -> Pace { Pace {} }

pub fn Pace.faster(edit self) { @step = min(@step + 1, speeds.size - 1) }

pub fn Pace.slower(edit self) { @step = max(@step - 1, 0) }

pub fn Pace.scale(self, real: Duration) -> Duration {
  if @is_paused { 0s } else { real * speeds[@step] }
}

pub fn Pace.label(self) -> Text {
  if @is_paused { "paused" } else { "{speeds[@step]}×" }
}

test "the speed stops at both ends" {
  var pace = Pace.new()
  for _ in 0..20 { pace.faster() }
  expect pace.scale(1s) == 500m
  for _ in 0..20 { pace.slower() }
  expect pace.scale(1s) == 1s
}
