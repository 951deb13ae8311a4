// Works out the band of sizes that a part may have at the reference temperature, by the textbook's
// rule that a growth is a length, times a rate, times a rise in temperature.
import ./job { Diameter, Job, Role, Warmth }
import ./materials { Rate }
import ./units { celsius, millionth_per_celsius }

// Such a product comes out in this fraction of a nanometer, which this file calls a speck. The sums
// are exact in specks, and the band is rounded just once, outward.
pub const specks_per_nanometer = 1_000_000 * millionth_per_celsius * celsius

// The sizes that a part may have.
pub data Band { least: Int, most: Int } where least <= most

pub fn Band.width(self) -> Int { @most - @least }

pub fn Band.meets(self, other: Band) -> Bool { @least <= other.most and other.least <= @most }

// In specks: how much a body has grown, and how far off that may be for each of two reasons.
data Growth { estimate: Int, guess_doubt: Int, rate_doubt: Int }

fn growth_of(job: Job, role: Role) -> Growth {
  claim 100 * result.estimate == exact_growth(job, job.rate_of(role), job.body(role).warmth)
  claim 100 * result.guess_doubt == exact_growth(job, job.rate_of(role), job.body(role).leeway)
  claim 0 <= exact_rate_doubt(job, role) <= 100 * result.rate_doubt
  claim 100 * (result.rate_doubt - job.rate_doubt_percent) <= exact_rate_doubt(job, role)

  body = job.body(role)
  per_grain = job.reading * job.rate_of(role)
  greatest = per_grain * (body.warmth.abs() + body.leeway)
  Growth {
    estimate: per_grain * body.warmth,
    guess_doubt: per_grain * body.leeway,
    rate_doubt: greatest.ceil_div(100) * job.rate_doubt_percent,
  }
}

fn Growth.doubt(self) -> Int { @guess_doubt + @rate_doubt }

// A warm part measures large, so its growth comes off. A warm micrometer reads small, so its growth
// goes back on. A bore grows just as a shaft does.
pub fn band_of(job: Job) -> Band {
  claim never panics

  // Each end is as far from the textbook's size as the four doubts add up to, and no farther.
  spec doubts = exact_doubt(job, :part_guess)
    + exact_doubt(job, :micrometer_guess)
    + exact_doubt(job, :rates)
    + exact_doubt(job, :reading)
  claim exact(result.least) <= exact_size(job) - doubts < exact(result.least + 2)
  claim exact(result.most - 2) < exact_size(job) + doubts <= exact(result.most)

  (part, micrometer) = (growth_of(job, :part), growth_of(job, :micrometer))
  correction = micrometer.estimate - part.estimate
  doubt = part.doubt() + micrometer.doubt()
  Band {
    least: job.reading - job.reading_doubt + (correction - doubt).floor_div(specks_per_nanometer),
    most: job.reading + job.reading_doubt + (correction + doubt).ceil_div(specks_per_nanometer),
  }
}

// The steps on the way to the band, in nanometers.
pub data Working { part_growth: Int, micrometer_growth: Int, size: Int }

pub fn working_of(job: Job) -> Working {
  claim never panics
  claim is_near(result.part_growth, exact_growth(job, job.rate_of(:part), job.part.warmth))
  claim is_near(
    result.micrometer_growth,
    exact_growth(job, job.rate_of(:micrometer), job.micrometer.warmth),
  )
  claim is_near(result.size, exact_size(job))

  (part, micrometer) = (growth_of(job, :part), growth_of(job, :micrometer))
  Working {
    part_growth: nanometers(part.estimate),
    micrometer_growth: nanometers(micrometer.estimate),
    size: job.reading + (micrometer.estimate - part.estimate).floor_div(specks_per_nanometer),
  }
}

// How many nanometers the diameter would grow in a rise of temperature, at this rate.
pub fn growth_over(job: Job, rate: Rate, rise: Warmth) -> Int {
  claim is_near(result, exact_growth(job, rate, rise))

  nanometers(job.reading * rate * rise)
}

pub type Source = part_guess | micrometer_guess | rates | reading

// How much one source of doubt adds to each end of the band, in nanometers.
pub fn doubt_from(job: Job, source: Source) -> Int {
  claim never panics
  claim is_near(result, exact_doubt(job, source))

  (part, micrometer) = (growth_of(job, :part), growth_of(job, :micrometer))
  match source {
    :part_guess => nanometers(part.guess_doubt)
    :micrometer_guess => nanometers(micrometer.guess_doubt)
    :rates => nanometers(part.rate_doubt + micrometer.rate_doubt)
    :reading => job.reading_doubt
  }
}

// This drops the fraction, since a figure that was rounded here and again when it's printed could
// come out one too high.
fn nanometers(specks: Int) -> Int { specks / specks_per_nanometer }

// The textbook's working, with nothing rounded, for the claims to compare with. Its lengths are in
// hundredths of a speck, so that a percentage of one is whole.
spec fn exact(length: Int) -> Int { 100 * specks_per_nanometer * length }

spec fn exact_growth(job: Job, rate: Int, rise: Int) -> Int { 100 * job.reading * rate * rise }

spec fn exact_size(job: Job) -> Int {
  exact(job.reading)
    - exact_growth(job, job.rate_of(:part), job.part.warmth)
    + exact_growth(job, job.rate_of(:micrometer), job.micrometer.warmth)
}

spec fn exact_doubt(job: Job, source: Source) -> Int {
  match source {
    :part_guess => exact_growth(job, job.rate_of(:part), job.part.leeway)
    :micrometer_guess => exact_growth(job, job.rate_of(:micrometer), job.micrometer.leeway)
    :rates => exact_rate_doubt(job, :part) + exact_rate_doubt(job, :micrometer)
    :reading => exact(job.reading_doubt)
  }
}

spec fn exact_rate_doubt(job: Job, role: Role) -> Int {
  body = job.body(role)
  exact_growth(job, job.rate_of(role), body.warmth.abs() + body.leeway) / 100
    * job.rate_doubt_percent
}

// Whether a length is less than a nanometer from the textbook's.
spec fn is_near(length: Int, textbook: Int) -> Bool {
  exact(length - 1) < textbook < exact(length + 1)
}

// The steps that she's shown add up to the band that's judged, but for the fraction of a nanometer
// that each one drops.
pub proof fn steps_lead_to_the_band(job: Job) {
  spec steps = working_of(job)
  claim (job.reading - steps.part_growth + steps.micrometer_growth - steps.size).abs() <= 2

  spec doubts = doubt_from(job, :part_guess)
    + doubt_from(job, :micrometer_guess)
    + doubt_from(job, :rates)
    + doubt_from(job, :reading)
  claim 0 <= steps.size - doubts - band_of(job).least <= 3
  claim 0 <= band_of(job).most - (steps.size + doubts) <= 4
}

// A larger reading never gives a lower band, since the corrections grow far more slowly than it
// does.
pub proof fn band_rises_with_its_reading(job: Job, less: Diameter, more: Diameter) {
  spec low = Job { ..job, reading: less }
  spec high = Job { ..job, reading: more }
  claim if less <= more {
    band_of(low).least <= band_of(high).least and band_of(low).most <= band_of(high).most
  }

  if less < more {
    growth_changes_slowly(job, :part, less, more)
    growth_changes_slowly(job, :micrometer, less, more)
  }
}

proof fn growth_changes_slowly(job: Job, role: Role, less: Diameter, more: Diameter) {
  require less < more

  spec low = growth_of(Job { ..job, reading: less }, role)
  spec high = growth_of(Job { ..job, reading: more }, role)
  spec bound = (more - less) * (specks_per_nanometer / 10)
  claim -bound <= high.estimate - low.estimate <= bound
  claim -bound <= high.guess_doubt - low.guess_doubt <= bound
  claim -bound <= high.rate_doubt - low.rate_doubt <= bound

  spec body = job.body(role)
  spec rate = job.rate_of(role)
  spec farthest = body.warmth.abs() + body.leeway
  spec step = more - less
  product_is_bounded(step, step, rate * body.warmth, specks_per_nanometer / 10)
  product_is_bounded(step, step, rate * body.leeway, specks_per_nanometer / 10)
  product_is_bounded(
    (more * rate * farthest).ceil_div(100) - (less * rate * farthest).ceil_div(100),
    step * (specks_per_nanometer / 500),
    job.rate_doubt_percent,
    50,
  )
}

// Whether a body's true rate and temperature are as near to the job's as the job says.
spec fn is_as_guessed(job: Job, role: Role, rate: Int, warmth: Int) -> Bool {
  (body, given) = (job.body(role), job.rate_of(role))
  -given * job.rate_doubt_percent <= 100 * (rate - given) <= given * job.rate_doubt_percent
    and -body.leeway <= warmth - body.warmth <= body.leeway
}

// If each of her guesses is as good as she says, the true size is in the band.
pub proof fn band_holds_the_true_size(
  job: Job,
  misreading: Int,
  part_rate: Int,
  part_warmth: Int,
  micrometer_rate: Int,
  micrometer_warmth: Int,
) {
  require -job.reading_doubt <= misreading <= job.reading_doubt
  require is_as_guessed(job, :part, part_rate, part_warmth)
  require is_as_guessed(job, :micrometer, micrometer_rate, micrometer_warmth)

  spec size = (job.reading + misreading) * specks_per_nanometer
    - job.reading * part_rate * part_warmth
    + job.reading * micrometer_rate * micrometer_warmth
  claim band_of(job).least * specks_per_nanometer <= size
  claim size <= band_of(job).most * specks_per_nanometer

  doubt_covers_the_growth(job, :part, part_rate, part_warmth)

  // The same goes for the micrometer, and the band adds the two doubts.
  doubt_covers_the_growth(job, :micrometer, micrometer_rate, micrometer_warmth)
}

proof fn doubt_covers_the_growth(job: Job, role: Role, rate: Int, warmth: Int) {
  require is_as_guessed(job, role, rate, warmth)

  spec growth = growth_of(job, role)
  claim -growth.doubt() <= job.reading * rate * warmth - growth.estimate <= growth.doubt()

  // The error is the temperature's at the given rate, plus the rate's at the true temperature.
  spec body = job.body(role)
  spec given = job.rate_of(role)
  spec farthest = body.warmth.abs() + body.leeway
  spec rate_leeway = given * job.rate_doubt_percent
  product_is_bounded(
    job.reading * warmth,
    job.reading * farthest,
    100 * (rate - given),
    rate_leeway,
  )
  prove job.reading * farthest * rate_leeway <= 100 * growth.rate_doubt

  // The temperature's error is within the doubt from the guess.
  prove -growth.guess_doubt <= job.reading * given * (warmth - body.warmth) <= growth.guess_doubt

  // The rate's error is within the doubt from the rate.
  prove -growth.rate_doubt <= job.reading * warmth * (rate - given) <= growth.rate_doubt
}

proof fn product_is_bounded(a: Int, a_limit: Int, b: Int, b_limit: Int) {
  require -a_limit <= a <= a_limit, -b_limit <= b <= b_limit
  claim -a_limit * b_limit <= a * b <= a_limit * b_limit
}
