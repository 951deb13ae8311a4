// By Newton's law of cooling, a part loses half of its difference from the shop's temperature in
// each half-life. That goes for the hottest and the coldest that it might be, so the give or take
// on a guess halves along with it.
import ./job { Body, Job, Leeway }
import ./units { Units, notation }
import ./working { specks_per_nanometer }

// The gauge maker's rule is that a doubt stops mattering when it spans a tenth of the tolerance. A
// guess can be off either way, so each way gets half of that. This is in specks.
fn allowance(job: Job) -> Int { job.tolerance() * (specks_per_nanometer / 20) }

fn growth_per_grain(job: Job) -> Int { job.reading * job.rate_of(:part) }

pub fn guess_matters(job: Job) -> Bool {
  spec span = 2 * job.part.leeway * job.reading * job.rate_of(:part)
  claim result == (10 * span > job.tolerance() * specks_per_nanometer)

  growth_per_grain(job) * job.part.leeway > allowance(job)
}

// The part as it will be when the guess at its temperature first stops mattering. It's none if
// there's nothing to wait for.
pub fn settled_part(job: Job) -> Body? {
  claim never panics
  claim (result is none) == (job.upper <= job.lower or not guess_matters(job))
  claim if result is some(part) {
    part.leeway < job.part.leeway
      and min(job.shop, job.part.warmth) <= part.warmth <= max(job.shop, job.part.warmth)
  }

  // The wait is long enough, and no longer.
  claim if result is some(part) {
    every leeway: Leeway {
      guess_matters(Job { ..job, part: Body { ..part, leeway } }) == (leeway > part.leeway)
    }
  }

  // Its difference from the shop has shrunk in the same ratio as the give or take, to a grain.
  claim if result is some(part) {
    (before, after) = ((job.part.warmth - job.shop).abs(), (part.warmth - job.shop).abs())
    after * job.part.leeway <= before * part.leeway < (after + 1) * job.part.leeway
  }

  claim if result is some(part) { part.material == job.part.material }

  if job.tolerance() <= 0 or not guess_matters(job) { return none }
  part_when(job, allowance(job) / growth_per_grain(job))
}

// The part as it will be when the give or take on its temperature has shrunk to `leeway`.
pub fn part_when(job: Job, leeway: Int) -> Body {
  require 0 <= leeway < job.part.leeway
  claim never panics
  claim result.material == job.part.material and result.leeway == leeway
  claim min(job.shop, job.part.warmth) <= result.warmth <= max(job.shop, job.part.warmth)

  // Its difference from the shop has shrunk in the same ratio as the give or take, to a grain.
  spec before = (job.part.warmth - job.shop).abs()
  spec after = (result.warmth - job.shop).abs()
  claim after * job.part.leeway <= before * leeway < (after + 1) * job.part.leeway

  excess = (job.part.warmth - job.shop) * leeway / job.part.leeway
  Body { ..job.part, warmth: job.shop + excess, leeway }
}

pub fn settled_job(job: Job) -> Job? { Job { ..job, part: try settled_part(job) } }

// In a wait, the part may warm from the coldest that it could be, and the micrometer cool from the
// hottest. The first reading may also have been low, and the second be high.
spec fn largest_next_reading(job: Job) -> Int {
  rise = max(job.shop - (job.part.warmth - job.part.leeway), 0)
  fall = max(job.micrometer.warmth + job.micrometer.leeway - job.shop, 0)
  gain = job.reading * job.rate_of(:part) * rise + job.reading * job.rate_of(:micrometer) * fall
  job.reading + 2 * job.reading_doubt + gain / specks_per_nanometer
}

// Whether `later` could be the same part, measured again after a wait.
pub spec fn is_measured_again(job: Job, later: Job) -> Bool {
  (later.lower, later.upper) == (job.lower, job.upper)
    and later.rate_of(:part) == job.rate_of(:part)
    and later.reading <= largest_next_reading(job)
}

// Whether a body could truly start at one temperature, and come to the other by being left alone.
spec fn can_drift(job: Job, body: Body, from: Int, to: Int) -> Bool {
  (from - body.warmth).abs() <= body.leeway and min(from, job.shop) <= to <= max(from, job.shop)
}

// That takes in every second reading that the textbook allows, after a wait of any length.
pub proof fn any_honest_reading_is_measured_again(
  job: Job,
  later: Job,
  part: (Int, Int),
  micrometer: (Int, Int),
  misreading: (Int, Int),
) {
  require (later.lower, later.upper) == (job.lower, job.upper)
  require later.rate_of(:part) == job.rate_of(:part)
  require can_drift(job, job.part, part.0, part.1)
  require can_drift(job, job.micrometer, micrometer.0, micrometer.1)
  require misreading.0.abs() <= job.reading_doubt, misreading.1.abs() <= job.reading_doubt
  require (later.reading - misreading.1 - (job.reading - misreading.0)) * specks_per_nanometer
    <= job.reading * job.rate_of(:part) * (part.1 - part.0)
      + job.reading * job.rate_of(:micrometer) * (micrometer.0 - micrometer.1)

  claim is_measured_again(job, later)

  // Neither body drifts further than from its worst case to the shop's temperature.
  less_grows_less(
    job.reading * job.rate_of(:part),
    part.1 - part.0,
    max(job.shop - (job.part.warmth - job.part.leeway), 0),
  )
  less_grows_less(
    job.reading * job.rate_of(:micrometer),
    micrometer.0 - micrometer.1,
    max(job.micrometer.warmth + job.micrometer.leeway - job.shop, 0),
  )
}

proof fn less_grows_less(per_grain: Int, drift: Int, greatest_drift: Int) {
  require per_grain >= 0, drift <= greatest_drift
  claim per_grain * drift <= per_grain * greatest_drift
}

// The give or take to enter after the wait. The next reading may be larger, and the same guess is
// then worth more, so this can be a little less than the settled part's.
pub fn next_leeway(job: Job) -> Leeway? {
  claim never panics
  claim (result is none) == (settled_part(job) is none)
  claim if result is some(leeway) {
    every later: Job {
      if is_measured_again(job, later) and later.part.leeway <= leeway { not guess_matters(later) }
    }
  }

  // It's no finer than it has to be.
  claim if result is some(leeway) {
    span = 2 * (leeway + 1) * largest_next_reading(job) * job.rate_of(:part)
    10 * span > job.tolerance() * specks_per_nanometer
  }

  if settled_part(job) is none { return none }
  rise = max(job.shop - job.part.warmth + job.part.leeway, 0)
  fall = max(job.micrometer.warmth + job.micrometer.leeway - job.shop, 0)
  gain = growth_per_grain(job) * rise + job.reading * job.rate_of(:micrometer) * fall
  next_reading = job.reading + 2 * job.reading_doubt + gain / specks_per_nanometer
  rate = job.rate_of(:part)
  roughest = allowance(job) / (next_reading * rate)
  prove every later: Job {
    if is_measured_again(job, later) and later.part.leeway <= roughest { not guess_matters(later) }
  } by {
    less_is_worth_less(later, next_reading, rate, roughest)
  }

  roughest
}

proof fn less_is_worth_less(job: Job, reading: Int, rate: Int, leeway: Int) {
  require job.reading <= reading, job.rate_of(:part) == rate, job.part.leeway <= leeway
  require reading * rate * leeway <= allowance(job)
  claim not guess_matters(job)
}

// The share of the part's difference from the shop that's left after some minutes.
pub fn share_left(job: Job, minutes: F64) -> F64 { (0.5).pow(minutes / F64(job.half_life)) }

pub fn minutes_to_settle(job: Job, settled: Body) -> F64 {
  // Halving never reaches zero, so less than a grain is counted as half of one.
  F64(job.half_life) * (F64(job.part.leeway) / max(F64(settled.leeway), 0.5)).log2()
}

pub const longest_interval = 10_000

// The minutes from one reading to the next.
pub type Interval = Int where 0 <= it <= longest_interval

// The part after some minutes by the clock, to a tenth of a degree in `units`. Its temperature goes
// to the nearest, with a tie to the warmer, and its give or take goes up.
pub fn part_after(job: Job, units: Units, minutes: Interval) -> Body {
  claim result.material == job.part.material
  claim if minutes == 0 { result == job.part }
  spec tenth = notation(:degrees, units).digit
  claim if minutes > 0 { result.warmth % tenth == 0 and result.leeway % tenth == 0 }

  // At each of Table II's halvings, both are the law's figures, rounded as they should be.
  claim if minutes % job.half_life == 0 and 1 <= minutes / job.half_life <= 8 {
    times = 2.power(minutes / job.half_life)
    error = (result.warmth - job.shop) * times - (job.part.warmth - job.shop)
    -tenth * times < 2 * error <= tenth * times
      and (result.leeway - tenth) * times < job.part.leeway <= result.leeway * times
  }

  if minutes == 0 { return job.part }
  digit = notation(:degrees, units).digit

  // A tie falls on half a grain, so the temperature is counted in halves.
  halves = 2 * job.shop + left_after(job, minutes, 2 * (job.part.warmth - job.shop))
  leeway = -left_after(job, minutes, -job.part.leeway)
  Body {
    ..job.part,
    warmth: (halves + digit).floor_div(2 * digit) * digit,
    leeway: leeway.ceil_div(digit) * digit,
  }
}

// What's left of a difference after some minutes, rounded down. The whole halvings are done in
// integers, which keep a tie exact, and don't lose the last of a give or take in a long wait.
fn left_after(job: Job, minutes: Interval, difference: Int) -> Int {
  spec times = 2.power(minutes / job.half_life)
  claim if minutes % job.half_life == 0 { result * times <= difference < (result + 1) * times }

  var left = difference
  if minutes % job.half_life > 0 {
    share = share_left(job, F64(minutes % job.half_life))
    left = (F64(difference) * share).floor().to_int() else panic("a share is at most one")
  }

  spec start = left
  for halvings in 0..minutes / job.half_life {
    invariant left * 2.power(halvings) <= start < (left + 1) * 2.power(halvings)

    left = left.floor_div(2)
  }

  left
}
