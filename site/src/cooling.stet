// By Newton's law of cooling, a part loses half of its difference from the shop's temperature in
// each half-life. That goes for the hottest and the coldest that it might be, so the give or take
// on a guess halves along with it.
import ./job { Body, Job }
import ./units { Units, notation }
import ./working { specks_per_nanometer }

// The gauge maker's rule is that a doubt stops mattering when it spans a tenth of the tolerance. A
// guess can be off either way, so each way gets half of that. This is in specks.
pub fn allowance(job: Job) -> Int { job.tolerance() * (specks_per_nanometer / 20) }

// In specks, for each grain of temperature.
pub fn growth_per_grain(job: Job) -> Int { job.reading * job.rate_of(:part) }

pub fn guess_matters(job: Job) -> Bool {
  spec span = 2 * job.part.leeway * job.reading * job.rate_of(:part)
  claim result == (10 * span > job.tolerance() * specks_per_nanometer)

  growth_per_grain(job) * job.part.leeway > allowance(job)
}

// The part as it will be when the give or take on its temperature has shrunk to `leeway`.
pub fn part_when(job: Job, leeway: Int) -> Body {
  require 0 <= leeway < job.part.leeway
  claim never panics
  claim result.material == job.part.material and result.leeway == leeway
  claim min(job.shop, job.part.warmth) <= result.warmth <= max(job.shop, job.part.warmth)

  // Its difference from the shop has shrunk in the same ratio as the give or take, to a grain.
  spec before = (job.part.warmth - job.shop).abs()
  spec after = (result.warmth - job.shop).abs()
  claim after * job.part.leeway <= before * leeway < (after + 1) * job.part.leeway

  excess = (job.part.warmth - job.shop) * leeway / job.part.leeway
  Body { ..job.part, warmth: job.shop + excess, leeway }
}

// The share of the part's difference from the shop that's left after some minutes.
pub fn share_left(job: Job, minutes: F64) -> F64 { (0.5).pow(minutes / F64(job.half_life)) }

// How long the part's give or take needs, to shrink to that of `later`.
pub fn minutes_until(job: Job, later: Body) -> F64 {
  // Halving never reaches zero, so less than a grain is counted as half of one.
  F64(job.half_life) * (F64(job.part.leeway) / max(F64(later.leeway), 0.5)).log2()
}

pub const longest_interval = 10_000

// The minutes from one reading to the next.
pub type Interval = Int where 0 <= it <= longest_interval

// The part after some minutes by the clock, to a tenth of a degree in `units`. Its temperature goes
// to the nearest, with a tie to the warmer, and its give or take goes up.
pub fn part_after(job: Job, units: Units, minutes: Interval) -> Body {
  claim result.material == job.part.material
  claim if minutes == 0 { result == job.part }
  spec step = notation(:degrees, units).digit
  claim if minutes > 0 { result.warmth % step == 0 and result.leeway % step == 0 }

  // At each of Table II's halvings, both are the law's figures, rounded as they should be.
  claim if minutes % job.half_life == 0 and 1 <= minutes / job.half_life <= 8 {
    times = 2.power(minutes / job.half_life)
    error = (result.warmth - job.shop) * times - (job.part.warmth - job.shop)
    -step * times < 2 * error <= step * times
      and (result.leeway - step) * times < job.part.leeway <= result.leeway * times
  }

  if minutes == 0 { return job.part }
  digit = notation(:degrees, units).digit

  // A tie falls on half a grain, so the temperature is counted in halves.
  halves = 2 * job.shop + left_after(job, minutes, 2 * (job.part.warmth - job.shop))
  leeway = -left_after(job, minutes, -job.part.leeway)
  Body {
    ..job.part,
    warmth: (halves + digit).floor_div(2 * digit) * digit,
    leeway: leeway.ceil_div(digit) * digit,
  }
}

// What's left of a difference after some minutes, rounded down. The whole halvings are done in
// integers, which keep a tie exact, and don't lose the last of a give or take in a long wait.
fn left_after(job: Job, minutes: Interval, difference: Int) -> Int {
  spec times = 2.power(minutes / job.half_life)
  claim if minutes % job.half_life == 0 { result * times <= difference < (result + 1) * times }

  var left = difference
  if minutes % job.half_life > 0 {
    share = share_left(job, F64(minutes % job.half_life))
    left = (F64(difference) * share).floor().to_int() else panic("a share is at most one")
  }

  spec start = left
  for halvings in 0..minutes / job.half_life {
    invariant left * 2.power(halvings) <= start < (left + 1) * 2.power(halvings)

    left = left.floor_div(2)
  }

  left
}
