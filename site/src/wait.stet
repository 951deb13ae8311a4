// Decides when a wait ends. There are two moments here, and each has its own word.
//
// The part is *settled* when the guess at its temperature first stops mattering. That's the same in
// both units. The *awaited* part is the one that she's told to wait for. It may come later, since
// it has to earn a give or take that suits the next reading, and is rounded down in her units.
import ./cooling { allowance, growth_per_grain, guess_matters, part_when }
import ./job { Body, Job, Leeway }
import ./sheet { Sheet }
import ./units { notation }
import ./working { specks_per_nanometer }

// The part as it will be when the guess at its temperature first stops mattering. It's none if
// there's nothing to wait for.
pub fn settled_part(job: Job) -> Body? {
  claim never panics
  claim (result is none) == (job.upper <= job.lower or not guess_matters(job))
  claim if result is some(part) {
    part.leeway < job.part.leeway
      and min(job.shop, job.part.warmth) <= part.warmth <= max(job.shop, job.part.warmth)
  }

  // The wait is long enough, and no longer.
  claim if result is some(part) {
    every leeway: Leeway {
      guess_matters(Job { ..job, part: Body { ..part, leeway } }) == (leeway > part.leeway)
    }
  }

  // Its difference from the shop has shrunk in the same ratio as the give or take, to a grain.
  claim if result is some(part) {
    (before, after) = ((job.part.warmth - job.shop).abs(), (part.warmth - job.shop).abs())
    after * job.part.leeway <= before * part.leeway < (after + 1) * job.part.leeway
  }

  claim if result is some(part) { part.material == job.part.material }

  if job.tolerance() <= 0 or not guess_matters(job) { return none }
  part_when(job, allowance(job) / growth_per_grain(job))
}

pub fn settled_job(job: Job) -> Job? { Job { ..job, part: try settled_part(job) } }

// In a wait, the part may warm from the coldest that it could be, and the micrometer cool from the
// hottest. The first reading may also have been low, and the second be high.
spec fn largest_next_reading(job: Job) -> Int {
  rise = max(job.shop - (job.part.warmth - job.part.leeway), 0)
  fall = max(job.micrometer.warmth + job.micrometer.leeway - job.shop, 0)
  gain = job.reading * job.rate_of(:part) * rise + job.reading * job.rate_of(:micrometer) * fall
  job.reading + 2 * job.reading_doubt + gain / specks_per_nanometer
}

// Whether `later` could be the same part, measured again after a wait.
pub spec fn is_measured_again(job: Job, later: Job) -> Bool {
  (later.lower, later.upper) == (job.lower, job.upper)
    and later.rate_of(:part) == job.rate_of(:part)
    and later.reading <= largest_next_reading(job)
}

// Whether a body could truly start at one temperature, and come to the other by being left alone.
spec fn can_drift(job: Job, body: Body, from: Int, to: Int) -> Bool {
  (from - body.warmth).abs() <= body.leeway and min(from, job.shop) <= to <= max(from, job.shop)
}

// That takes in every second reading that the textbook allows, after a wait of any length.
pub proof fn any_honest_reading_is_measured_again(
  job: Job,
  later: Job,
  part: (Int, Int),
  micrometer: (Int, Int),
  misreading: (Int, Int),
) {
  require (later.lower, later.upper) == (job.lower, job.upper)
  require later.rate_of(:part) == job.rate_of(:part)
  require can_drift(job, job.part, part.0, part.1)
  require can_drift(job, job.micrometer, micrometer.0, micrometer.1)
  require misreading.0.abs() <= job.reading_doubt, misreading.1.abs() <= job.reading_doubt
  require (later.reading - misreading.1 - (job.reading - misreading.0)) * specks_per_nanometer
    <= job.reading * job.rate_of(:part) * (part.1 - part.0)
      + job.reading * job.rate_of(:micrometer) * (micrometer.0 - micrometer.1)

  claim is_measured_again(job, later)

  // Neither body drifts further than from its worst case to the shop's temperature.
  less_grows_less(
    job.reading * job.rate_of(:part),
    part.1 - part.0,
    max(job.shop - (job.part.warmth - job.part.leeway), 0),
  )
  less_grows_less(
    job.reading * job.rate_of(:micrometer),
    micrometer.0 - micrometer.1,
    max(job.micrometer.warmth + job.micrometer.leeway - job.shop, 0),
  )
}

proof fn less_grows_less(per_grain: Int, drift: Int, greatest_drift: Int) {
  require per_grain >= 0, drift <= greatest_drift
  claim per_grain * drift <= per_grain * greatest_drift
}

// The give or take to enter after the wait. The next reading may be larger, and the same guess is
// then worth more, so this can be a little less than the settled part's.
pub fn next_leeway(job: Job) -> Leeway? {
  claim never panics
  claim (result is none) == (settled_part(job) is none)
  claim if result is some(leeway) {
    every later: Job {
      if is_measured_again(job, later) and later.part.leeway <= leeway { not guess_matters(later) }
    }
  }

  // It's no finer than it has to be.
  claim if result is some(leeway) {
    span = 2 * (leeway + 1) * largest_next_reading(job) * job.rate_of(:part)
    10 * span > job.tolerance() * specks_per_nanometer
  }

  if settled_part(job) is none { return none }
  rise = max(job.shop - job.part.warmth + job.part.leeway, 0)
  fall = max(job.micrometer.warmth + job.micrometer.leeway - job.shop, 0)
  gain = growth_per_grain(job) * rise + job.reading * job.rate_of(:micrometer) * fall
  next_reading = job.reading + 2 * job.reading_doubt + gain / specks_per_nanometer
  rate = job.rate_of(:part)
  roughest = allowance(job) / (next_reading * rate)
  prove every later: Job {
    if is_measured_again(job, later) and later.part.leeway <= roughest { not guess_matters(later) }
  } by {
    less_is_worth_less(later, next_reading, rate, roughest)
  }

  roughest
}

proof fn less_is_worth_less(job: Job, reading: Int, rate: Int, leeway: Int) {
  require job.reading <= reading, job.rate_of(:part) == rate, job.part.leeway <= leeway
  require reading * rate * leeway <= allowance(job)
  claim not guess_matters(job)
}

// The give or take that she's told to enter after a wait, if she's told one.
pub fn printed_leeway(sheet: Sheet) -> Leeway? {
  claim if result is some(printed) {
    next_leeway(sheet.job) is some(leeway)
      and printed == notation(:degrees, sheet.units).rounded(leeway, :down)
  }

  if sheet.verdict() != :wait { return none }
  leeway = notation(:degrees, sheet.units).round(try next_leeway(sheet.job), :down)
  if leeway > 0 { leeway } else { none }
}

// The part at the end of the wait, for every sentence and figure that gives one. That's when the
// printed give or take has been earned, or if there's none, when the guess stops mattering.
pub fn awaited_part(sheet: Sheet) -> Body? {
  claim never panics
  claim (result is none) == (settled_part(sheet.job) is none)
  claim if sheet.verdict() != :wait { result == settled_part(sheet.job) }
  claim if result is some(part) { part == part_when(sheet.job, part.leeway) }

  leeway = printed_leeway(sheet) else return settled_part(sheet.job)
  part_when(sheet.job, leeway)
}

pub fn awaited_job(sheet: Sheet) -> Job? { Job { ..sheet.job, part: try awaited_part(sheet) } }

// A wait is rounded up, so that she doesn't stop too soon.
pub fn whole_minutes(minutes: F64) -> Int { minutes.ceil().to_int() else panic("every wait ends") }

pub fn awaited_temperature(sheet: Sheet, awaited: Body) -> Text {
  spec written = notation(:temperature, sheet.units)
  spec shop_shown = written.rounded(sheet.job.shop, :nearest)
  claim sheet.meaning(:temperature, result) is some(shown)
    and (shown - awaited.warmth).abs() < written.digit
    and min(shop_shown, awaited.warmth) <= shown <= max(shop_shown, awaited.warmth)

  sheet.amount(:temperature, warmth_to_reach(sheet, awaited))
}

// This is rounded toward the shop's temperature, so that she doesn't stop waiting too soon. But
// the part will never pass the shop's, so if no figure lies between the two, it's the shop's own.
fn warmth_to_reach(sheet: Sheet, awaited: Body) -> Int {
  claim result % notation(:temperature, sheet.units).digit == 0
  claim (result - sheet.job.shop).abs() <= (awaited.warmth - sheet.job.shop).abs()
    or result == notation(:temperature, sheet.units).rounded(sheet.job.shop, :nearest)

  (shop, written) = (sheet.job.shop, notation(:temperature, sheet.units))
  if written.round(min(shop, awaited.warmth), :up) > max(shop, awaited.warmth) {
    return written.round(shop, :nearest)
  }

  written.round(awaited.warmth, if awaited.warmth > shop { :down } else { :up })
}

// How far the part has to cool or warm, which is the difference of the two figures that she reads.
pub fn awaited_change(sheet: Sheet, awaited: Body) -> Text {
  spec start = notation(:temperature, sheet.units).rounded(sheet.job.part.warmth, :nearest)
  claim sheet.meaning(:temperature, awaited_temperature(sheet, awaited)) is some(end)
    and sheet.meaning(:degrees, result) == (start - end).abs()

  from = notation(:temperature, sheet.units).round(sheet.job.part.warmth, :nearest)
  to = warmth_to_reach(sheet, awaited)

  // Both are printed as they are, so their difference needs no rounding either.
  prove sheet.meaning(:temperature, awaited_temperature(sheet, awaited)) == to
  prove (from - to).abs() % notation(:degrees, sheet.units).digit == 0
  sheet.amount(:degrees, (from - to).abs())
}

// The wait ends where the guess has shrunk to the very give or take that's printed. It has by the
// printed temperature too, unless that's the shop's own figure, which a wait never passes.
pub proof fn wait_earns_its_give_or_take(sheet: Sheet, leeway: Int, awaited: Body) {
  spec told = notation(:degrees, sheet.units).rounded(leeway, :down)

  require sheet.verdict() == :wait, next_leeway(sheet.job) == leeway, told > 0
  require awaited_part(sheet) == awaited

  spec job = sheet.job
  claim awaited.leeway == told
  claim sheet.meaning(:temperature, awaited_temperature(sheet, awaited)) is some(shown)
    and ((shown - job.shop).abs() * job.part.leeway <= (job.part.warmth - job.shop).abs() * told
      or shown == notation(:temperature, sheet.units).rounded(job.shop, :nearest))

  // The figure is no farther from the shop's temperature than the part is when the wait ends.
  spec reached = warmth_to_reach(sheet, awaited)
  prove sheet.meaning(:temperature, awaited_temperature(sheet, awaited)) == reached
  prove (awaited.warmth - job.shop).abs() * job.part.leeway
    <= (job.part.warmth - job.shop).abs() * told
}
