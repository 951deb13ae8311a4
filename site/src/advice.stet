// Puts a verdict into words.
import ./cooling { minutes_until }
import ./cut { Cut, band_after, cut_for, uncounted_last_cut, uncounted_roughing_cut }
import ./entries { Entry, printed_number_reads_back }
import ./forecast { first_look }
import ./job { Body, Feature, Job }
import ./readings { readings_agree, widest_gap }
import ./sheet { Sheet }
import ./stated_cut { stated_cut }
import ./units { celsius, millimeter, notation }
import ./verdict { Verdict, band_fits, may_be_spoiled, verdict_of }
import ./wait {
  awaited_part, awaited_temperature, is_measured_again, next_leeway, printed_leeway, settled_job,
  whole_minutes,
}
import ./working { Source, band_of, doubt_from }

pub table headline(verdict: Verdict, feature: Feature) -> Str {
  :good         | _      => "Good as it is."
  :cut          | _      => "Cut now."
  :rough        | _      => "Rough it closer."
  :wait         | _      => "Wait."
  :too_close    | _      => "Too close to call."
  :spoiled      | :shaft => "Already too small."
  :spoiled      | :bore  => "Already too large."
  :disagree     | _      => "The readings disagree."
  :no_tolerance | _      => "Check the limits."
}

pub proof fn headline_is_true(sheet: Sheet) {
  spec job = sheet.job
  spec words = headline(sheet.verdict(), job.feature)
  spec agree = readings_agree(job)
  claim (words == "The readings disagree.") == (job.lower < job.upper and not agree)
  claim (words == "Good as it is.")
    == (agree
      and job.lower < job.upper
      and job.lower <= band_of(job).least
      and band_of(job).most <= job.upper)
  claim (words == "Cut now.") == (uncounted_last_cut(job, sheet.units) is not none)
  claim (words == "Rough it closer.") == (uncounted_roughing_cut(job, sheet.units) is not none)
  claim (words == "Already too small.")
    == (agree and job.feature == :shaft and band_of(job).most < job.lower < job.upper)
  claim (words == "Already too large.")
    == (agree and job.feature == :bore and job.lower < job.upper < band_of(job).least)
  claim (words == "Wait.") == (verdict_of(job) == :wait)
  claim (words == "Too close to call.") == (verdict_of(job) == :too_close)
}

// In either unit, the part is never passed, cut or given up on readings that can't all be right.
pub proof fn disagreeing_readings_decide_nothing(sheet: Sheet) {
  require not readings_agree(sheet.job)

  claim headline(sheet.verdict(), sheet.job.feature) is "The readings disagree."
    | "Check the limits."
  claim cut_for(sheet.job, sheet.units) is none
}

// What she should do next.
pub fn instruction(sheet: Sheet) -> Text {
  // The figures that she reads are exactly those that are proved safe, and each has its name.
  claim if cut_for(sheet.job, sheet.units) is some(cut) { gives_figures(sheet, result, cut) }
  claim if cut_for(sheet.job, sheet.units)?.graduations is some(count) {
    gives_count(result, count)
  }

  claim if sheet.verdict() == :rough {
    result.ends_with("not the last cut, so you must measure again.")
  }

  claim if sheet.verdict() == :wait { ends_the_wait(sheet, result) }
  claim if sheet.verdict() == :disagree and widest_gap(sheet.job) is some(gap) {
    states_length(sheet, result, notation(:length, sheet.units).rounded(gap, :up), " apart")
  }

  match sheet.verdict() {
    :good => "Every size in the band is within the limits. Take no more off."
    :cut => how_to_cut(sheet, the_cut(sheet))
    :rough =>
      "{how_to_cut(sheet, the_cut(sheet))} This is not the last cut, so you must measure again."
    :wait => how_to_wait(sheet)
    :too_close => remedy(largest_doubt(sheet.job))
    :spoiled => "No cut can put metal back. Measure it again at {sheet.amount(:temperature, 0)} before you scrap it."
    :disagree => "Two of the bands are {the_gap(sheet)} apart. Check the readings and temperatures, strike one out, or press “I took a cut”."
    :no_tolerance => "The first limit has to be smaller than the second."
  }
}

// Why she should.
pub fn reason(sheet: Sheet) -> Text {
  match sheet.verdict() {
    :good => "The whole band is within the limits, with {sheet.length(-overhang(sheet.job), rounding: :down)} to spare at the nearer one."
    :cut => "{band_position(sheet)} {what_the_cut_does(sheet, the_cut(sheet))}"
    :rough => "{band_position(sheet)} {why_not_cut(sheet)} So there is no last cut yet. {what_roughing_does(sheet, the_cut(sheet))}"
    :wait | :too_close => "{band_position(sheet)} {why_not_cut(sheet)}"
    :spoiled => "{band_position(sheet)} A cut would only carry it further."
    :disagree => "No one size lies in every band, earlier and present, so they cannot all be right."
    :no_tolerance =>
      "These limits leave no tolerance, so there is nothing to judge the band against."
  }
}

// Anything heavier on the diameter isn't a last cut, and more likely means a mistyped number.
const heaviest_finishing_cut = millimeter

pub fn caution(sheet: Sheet) -> Text? {
  claim if cut_for(sheet.job, :metric) is some(cut) {
    (result is not none) == (2 * cut.radius > millimeter)
  }

  // So no roughing cut of over 1 mm goes without one, even in inches.
  claim if sheet.verdict() == :rough
      and cut_for(sheet.job, sheet.units) is some(cut)
      and 2 * cut.radius > millimeter {
    result is not none
  }

  // The two systems round a cut differently, so it's always the metric one that's weighed.
  if cut_for(sheet.job, :metric) is some(cut) and cut.diameter() > heaviest_finishing_cut {
    if sheet.verdict() == :rough {
      return "That is a heavy cut. Check the reading and the limits first."
    }

    return "That is far more than a finishing cut. Check the reading and the limits, then rough it closer and measure again."
  }

  // A wait differs between the systems too, so this goes by when the guess first stops mattering.
  if sheet.verdict() == :wait
      and settled_job(sheet.job) is some(settled)
      and not band_fits(settled) {
    return "Even then the band will be too wide for a sure cut. {remedy(largest_doubt(settled))}"
  }

  none
}

pub proof fn caution_outlasts_a_switch(job: Job) {
  claim caution(Sheet { job, units: :metric }) == caution(Sheet { job, units: :imperial })
}

// Says when a shorter wait may do.
pub fn early_look(sheet: Sheet) -> Text? {
  if sheet.verdict() != :wait { return none }
  wait = whole_minutes(minutes_until(sheet.job, the_awaited_part(sheet)))
  look = try first_look(sheet, wait)

  // `with_noun` would write 1,000, and a comma is a decimal point when she types it back.
  "By Table II, it is worth a look after {look} {if look == 1 { "minute" } else { "minutes" }}."
}

fn the_gap(sheet: Sheet) -> Text {
  sheet.length(widest_gap(sheet.job) else panic("these readings agree"), rounding: :up)
}

fn the_cut(sheet: Sheet) -> Cut {
  cut_for(sheet.job, sheet.units) else panic("a verdict of cut always has one")
}

fn the_awaited_part(sheet: Sheet) -> Body {
  awaited_part(sheet) else panic("there's nothing to wait for")
}

fn cut_length(sheet: Sheet, length: Int) -> Text {
  claim sheet.meaning(:length, result) == length

  // A roughing cut is no finer than it looks, so it has no trailing zeros, as in "0.4 mm".
  usual_places = notation(:length, sheet.units).least_places
  sheet.exact_length(length, if sheet.verdict() == :rough { 0 } else { usual_places })
}

fn how_to_cut(sheet: Sheet, cut: Cut) -> Text {
  require cut_for(sheet.job, sheet.units) == cut
  claim gives_figures(sheet, result, cut)
  claim if cut.graduations is some(count) { gives_count(result, count) }

  stated = stated_cut(sheet.job, sheet.units, cut)
  (diameter, radius) = (cut_length(sheet, stated.diameter), cut_length(sheet, stated.radius))
  feed = how_to_feed(sheet.job, cut)
  match sheet.job.feature {
    :shaft =>
      "Turn {diameter} off the diameter. That is {radius} on the radius, toward the axis.{feed}"
    :bore => "Open the bore by {diameter} on the diameter. That is {radius} on the radius, away from the axis.{feed}"
  }
}

// The count has no commas, since on this page a comma is a decimal point.
fn how_to_feed(job: Job, cut: Cut) -> Text {
  match cut.graduations {
    some(1) => " Feed 1 graduation on your dial."
    some(count) => " Feed {count} graduations on your dial."
    none if job.dial == :not_given => ""
    none => " Your dial is too coarse for this cut, which falls between two lines."
  }
}

spec fn gives_figures(sheet: Sheet, words: [u8], cut: Cut) -> Bool {
  stated = stated_cut(sheet.job, sheet.units, cut)
  match sheet.job.feature {
    :shaft => states_length(sheet, words, stated.diameter, " off the diameter")
      and states_length(sheet, words, stated.radius, " on the radius, toward the axis")
    :bore => states_length(sheet, words, stated.diameter, " on the diameter")
      and states_length(sheet, words, stated.radius, " on the radius, away from the axis")
  }
}

spec fn gives_count(words: [u8], count: Int) -> Bool {
  if count == 1 { return words.contains(" Feed 1 graduation on your dial.") }
  words.contains(" Feed {count} graduations on your dial.")
}

// Whether the words have a figure for exactly this length, followed by what it's the length of.
spec fn states_length(sheet: Sheet, words: [u8], length: Int, of_what: [u8]) -> Bool {
  any figure: Text {
    sheet.meaning(:length, figure) == length and words.contains(" " + figure + of_what)
  }
}

fn stated_diameter(sheet: Sheet, cut: Cut) -> Text {
  cut_length(sheet, stated_cut(sheet.job, sheet.units, cut).diameter)
}

fn what_the_cut_does(sheet: Sheet, cut: Cut) -> Text {
  "A cut of {stated_diameter(sheet, cut)} on the diameter brings all of it within the limits, to {range_after(sheet, cut)}."
}

fn what_roughing_does(sheet: Sheet, cut: Cut) -> Text {
  "A roughing cut of {stated_diameter(sheet, cut)} on the diameter stops well short of the limit, with the band {range_after(sheet, cut)}."
}

fn range_after(sheet: Sheet, cut: Cut) -> Text {
  (least, most) = sheet.ends(band_after(sheet.job, cut))
  "between {sheet.with_unit(:length, least)} and {sheet.with_unit(:length, most)}"
}

// How far the band reaches past the limit that it passes most. It's negative if it's clear of both.
fn overhang(job: Job) -> Int {
  max(band_of(job).most - job.upper, job.lower - band_of(job).least)
}

fn band_position(sheet: Sheet) -> Text {
  (job, band) = (sheet.job, band_of(sheet.job))
  if band.least > job.upper { return "The whole band lies above the upper limit." }
  if band.most < job.lower { return "The whole band lies below the lower limit." }
  if band.least < job.lower and band.most > job.upper { return "The band runs past both limits." }
  limit = if band.most > job.upper { "upper" } else { "lower" }
  "The band runs {sheet.length(overhang(job), rounding: :up)} past the {limit} limit."
}

fn why_not_cut(sheet: Sheet) -> Text {
  job = sheet.job
  if not band_fits(job) {
    (width, tolerance) = (sheet.length(band_of(job).width()), sheet.length(job.tolerance()))
    return "It is {width} wide, which leaves no room for a sure cut in a tolerance of {tolerance}."
  }

  if may_be_spoiled(job) {
    return "Too much metal may be gone already, and a cut would only take more."
  }

  "But some of it is inside, so the {job.feature.name} may need no cut at all."
}

// Nobody can tell temperatures apart more finely than this without an instrument.
const finest_guess = celsius / 2

// Whether she can type this figure as the part's give or take, and not be told to wait again.
spec fn is_fine_enough(sheet: Sheet, figure: Str) -> Bool {
  opaque
  Entry.part_leeway.read(sheet.units, figure) returns leeway and every later: Job {
    if is_measured_again(sheet.job, later) and later.part.leeway <= leeway {
      verdict_of(later) != :wait
    }
  }
}

// Whether the words name the roughest such figure, and a thermometer if it's under half a degree.
// Where the figure would be zero, they have to say that the wait may not be enough.
spec fn ends_the_wait(sheet: Sheet, words: [u8]) -> Bool {
  opaque
  leeway = next_leeway(sheet.job) else return false
  if leeway < celsius / 2 and not words.contains("a thermometer") { return false }
  written = notation(:degrees, sheet.units)
  if leeway < written.digit { return words.contains("may still matter") }
  any figure: Text {
    is_fine_enough(sheet, figure)
      and written.meaning(figure) == written.rounded(leeway, :down)
      and words.contains("a give or take of {figure}\u{a0}{sheet.symbol(:degrees)}")
  }
}

// She needs the new give or take too, or the next reading would only tell her to wait again.
fn how_to_wait(sheet: Sheet) -> Text {
  require sheet.verdict() == :wait
  claim ends_the_wait(sheet, result)

  start = "Let it {the_wait(sheet)}. Then measure again, with"
  leeway = printed_leeway(sheet) else {
    finest = notation(:degrees, sheet.units).digit
    return "{start} a thermometer on the part. In so fine a tolerance, ±\u{a0}{sheet.amount(:degrees, finest)} may still matter."
  }

  figure = sheet.number(:degrees, leeway)

  // Typed back, the figure is just `leeway`, since that needed no more rounding.
  proof printed_number_reads_back(:part_leeway, sheet.units, leeway, :nearest)
  prove is_fine_enough(sheet, figure)
  care = "a give or take of {sheet.with_unit(:degrees, figure)}"
  measure_with(start, care, leeway < finest_guess)
}

fn measure_with(start: Str, care: Str, needs_thermometer: Bool) -> Text {
  claim result.contains(care)
  claim if needs_thermometer { result.contains("a thermometer") }

  if needs_thermometer {
    "{start} a thermometer on the part and {care}."
  } else {
    "{start} {care}."
  }
}

// Completes "Let it …".
pub fn the_wait(sheet: Sheet) -> Text {
  claim if awaited_part(sheet) is some(part)
      and sheet.job.part.warmth - part.warmth >= celsius / 2 {
    result.starts_with("cool to {awaited_temperature(sheet, part)},")
  }

  claim if awaited_part(sheet) is some(part)
      and part.warmth - sheet.job.part.warmth >= celsius / 2 {
    result.starts_with("warm to {awaited_temperature(sheet, part)},")
  }

  awaited = the_awaited_part(sheet)
  fall = sheet.job.part.warmth - awaited.warmth
  time = duration_text(minutes_until(sheet.job, awaited))
  if fall.abs() < finest_guess { return "stand for roughly {time}" }
  "{if fall > 0 { "cool" } else { "warm" }} to {awaited_temperature(sheet, awaited)}, which takes roughly {time}"
}

pub fn duration_text(minutes: F64) -> Text {
  whole = whole_minutes(minutes)
  if whole <= 120 { whole.with_noun("minute", "minutes") } else { "{whole.ceil_div(60)} hours" }
}

fn largest_doubt(job: Job) -> Source {
  Source.all.max_by(source => doubt_from(job, source)) else panic("there are four sources")
}

fn remedy(source: Source) -> Str {
  match source {
    :part_guess =>
      "The largest doubt is the part’s temperature. Let it stand longer, and measure again."
    :micrometer_guess =>
      "The largest doubt is the micrometer’s temperature. Rest it on the bench, and measure again."
    :rates => "The largest doubt is in the rates. Look up your alloys, or measure nearer the reference temperature."
    :reading => "The largest doubt is the reading itself. Compare the part with gauge blocks, or use a finer instrument."
  }
}
