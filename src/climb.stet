// How fast the inflow is changing, from how the rise of the water curves.
//
// The curve is only looked for within a spell's settled readings. So no rating goes into it, and
// neither a pump that starts or stops nor runback can pass for a change.
import ./floor { is_strictly_at_floor }
import ./spell { Spell }
import ./trend { Sample, are_in_line }
import ./units { Flow }

// The change is taken over the usual span, or from further back if pumps have broken that up.
const usual_span = 5m
const max_span = 10m
const min_settled = 3m

// Short stretches show a curve very poorly through noise. This is the weight of one that lasts two
// minutes, with a reading every five seconds.
const good_weight = 8.0e6

// The inflow is steady if a minute's change is under the storm inflow divided by this.
const steady_divisor = 20

// It takes this many samples to show a curve.
const min_samples = 3

pub type Change = Int where it > 0  // milliliters a second, in each minute

pub type Climb = climbing(Change) | easing(Change) | steady

pub fn Climb.of(change: Flow, storm_inflow: Flow) -> Climb {
  require storm_inflow > 0

  if change.abs() * steady_divisor < storm_inflow { return :steady }
  if change > 0 { :climbing(change) } else { :easing(-change) }
}

// A spell's settled samples, without any stray echo.
data Stretch { began: Moment, is_filling: Bool, samples: List<Sample> = [] }

// The oldest stretch is first. `latest` has the newest one's last three samples, echoes and all.
pub type Curve { stretches: List<Stretch> = [], latest: List<Sample> = [] }

pub fn Curve.new() -> Curve { Curve {} }

// Takes in the spell's last reading, if that's one of its settled samples.
pub fn Curve.follow(edit self, spell: Spell) {
  sample = spell.last
  @forget_before((sample.time - max_span).round_down(1m))  // It's quicker a minute at a time.
  if spell.recent.last() != sample or @latest.last() == sample { return }

  // A pump that has emptied the pit holds the level at the floor, whatever comes in.
  if not spell.is_filling() and is_strictly_at_floor(sample.level) { return @latest.clear() }

  if @stretches.last()?.began != spell.first.time {
    @stretches.push(Stretch { began: spell.first.time, is_filling: spell.is_filling() })
    @latest.clear()
  }

  @latest.push(sample)
  if @latest.size > min_samples { _ = @latest.remove(0) }

  // A sample is kept once it's one of three in a row that are in line, which an echo never is.
  [before, middle, after] = @latest else return
  if not are_in_line(before, middle, after) { return }
  edit kept = @stretches[@stretches.size - 1].samples
  for sound in @latest {
    if not (kept.last() is some(last) and last.time >= sound.time) { kept.push(sound) }
  }
}

fn Curve.forget_before(edit self, time: Moment) {
  while not @stretches.is_empty() {
    edit oldest = @stretches[0].samples
    if oldest.first() is some(first) and first.time >= time { return }
    oldest.retain(sample => sample.time >= time)
    if not oldest.is_empty() or @stretches.size == 1 { return }
    _ = @stretches.remove(0)
  }
}

// How much the inflow changes in a minute, or none if there are too few settled readings to say.
pub fn Curve.change(self, now: Moment) -> Flow? {
  var span = usual_span, fit = @fit_since(now - span)
  while span < max_span and (fit.settled < min_settled or fit.weight < good_weight) {
    span += 1m
    fit = @fit_since(now - span)
  }

  if fit.settled < min_settled { return none }
  (60.0 * fit.seen / fit.weight).round().to_int() else panic("three samples show a curve")
}

// Finds the one parabola's bend that best fits all of the stretches. Each has a level of its own,
// and each run has a slope of its own too, since its pumps may deliver anything. Fillings share a
// slope.
fn Curve.fit_since(self, since: Moment) -> Fit {
  var fit = Fit {}, fillings = Sums {}
  for stretch in @stretches {
    samples = stretch.samples[stretch.samples.partition_point(sample => sample.time < since)..]
    if samples.size < min_samples { continue }
    fit.settled += samples[samples.size - 1].time - samples[0].time
    if stretch.is_filling {
      fillings.add(samples, since)
    } else {
      var run = Sums {}
      run.add(samples, since)
      fit.add(run)
    }
  }

  fit.add(fillings)
  fit
}

// The sums of products for a least-squares fit, of the time `t`, of `q`, which is half its square,
// and of the volume `v`. Each is measured from its mean in the stretch.
data Sums { tt: F64 = 0.0, tq: F64 = 0.0, qq: F64 = 0.0, tv: F64 = 0.0, qv: F64 = 0.0 }

fn Sums.add(edit self, samples: [Sample], origin: Moment) {
  var total_t = 0.0, total_q = 0.0, total_v = 0.0
  for sample in samples {
    (t, q, v) = terms(sample, origin)
    (total_t, total_q, total_v) = (total_t + t, total_q + q, total_v + v)
  }

  count = F64(samples.size)
  for sample in samples {
    (raw_t, raw_q, raw_v) = terms(sample, origin)
    (t, q, v) = (raw_t - total_t / count, raw_q - total_q / count, raw_v - total_v / count)
    @tt += t * t
    @tq += t * q
    @qq += q * q
    @tv += t * v
    @qv += q * v
  }
}

fn terms(sample: Sample, origin: Moment) -> (F64, F64, F64) {
  t = (sample.time - origin).float_seconds()
  (t, t * t / 2.0, F64(sample.volume))
}

// The bend is `seen / weight`, in milliliters a second in each second.
data Fit { settled: Duration = 0s, seen: F64 = 0.0, weight: F64 = 0.0 }

// Adds what's left of the sums once their slope has been taken out.
fn Fit.add(edit self, sums: Sums) {
  if sums.tt == 0.0 { return }  // There was no filling.
  @seen += sums.qv - sums.tq * sums.tv / sums.tt
  @weight += sums.qq - sums.tq * sums.tq / sums.tt
}
