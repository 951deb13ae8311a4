// Works out Table II: what the part should read as it cools, and what she'd be told then.
import ./cooling { Interval, guess_matters, part_after }
import ./job { Body, Dial, Diameter, Graduation, Job, greatest_diameter, least_diameter }
import ./readings { can_measure_again, measured_again, new_reading_is_checked_in_two_parts }
import ./sheet { Sheet }
import ./units { Units, notation }
import ./verdict { Verdict, verdict_of }
import ./working { band_of, band_rises_with_its_reading, specks_per_nanometer }

const most_halvings = 8

// The minutes from now at which the table has a row.
pub fn row_minutes(sheet: Sheet) -> List<Interval> {
  claim result.is_empty() == (sheet.verdict() is :no_tolerance | :disagree)
  claim result.size <= 9
  claim every at, minutes in result { minutes == at * sheet.job.half_life }

  // It ends with the first row whose give or take wouldn't matter, or after eight halvings.
  claim every at, minutes in result {
    at == 8 or guess_matters(job_after(sheet, minutes)) == (at < result.size - 1)
  }

  var found = List<Interval>()
  if sheet.verdict() is :no_tolerance | :disagree { return found }
  for halvings in 0..=most_halvings {
    minutes = halvings * sheet.job.half_life
    found.push(minutes)
    if not guess_matters(job_after(sheet, minutes)) { break }
  }

  found
}

// The job with its part cooled by the clock, and not yet measured again.
fn job_after(sheet: Sheet, minutes: Interval) -> Job {
  Job { ..sheet.job, part: part_after(sheet.job, sheet.units, minutes) }
}

// The present reading, less what the part will have shrunk by. It may be too large or small to
// enter.
pub fn likeliest_reading(sheet: Sheet, minutes: Interval) -> Int {
  claim if minutes == 0 { result == sheet.job.reading }
  spec digit = notation(:length, sheet.units).digit
  spec exact = sheet.job.reading * specks_per_nanometer
    - sheet.job.reading * sheet.job.rate_of(:part) * (
      sheet.job.part.warmth - part_after(sheet.job, sheet.units, minutes).warmth
    )
  claim if minutes > 0 {
    result % digit == 0
      and 2 * (result * specks_per_nanometer - exact).abs() <= digit * specks_per_nanometer
  }

  job = sheet.job
  if minutes == 0 { return job.reading }
  fall = job.part.warmth - part_after(job, sheet.units, minutes).warmth

  // Halfway between two figures is a whole nanometer, so dropping the fraction can't tip it.
  shrinkage = (job.reading * job.rate_of(:part) * fall).ceil_div(specks_per_nanometer)
  notation(:length, sheet.units).round(job.reading - shrinkage, :nearest)
}

// What "Measure again" would make of the likeliest reading. It's none if that would be refused.
pub fn likeliest_verdict(sheet: Sheet, minutes: Interval) -> Verdict? {
  require sheet.verdict() is not (:no_tolerance | :disagree)
  spec likeliest = Diameter.of(likeliest_reading(sheet, minutes))
  claim (result is none) == (likeliest is none)
  claim if likeliest is some(entered)
      and can_measure_again(sheet.job)
      and measured_again(sheet.job, sheet.units, minutes, entered) returns measured {
    result == verdict_of(measured)
  }

  reading = try Diameter.of(likeliest_reading(sheet, minutes))
  later = Job { ..job_after(sheet, minutes), reading }
  proof new_reading_is_checked_in_two_parts(sheet.job, reading, later.part)

  // The list may have no room for the present reading, so that one is compared here.
  if band_of(sheet.job).meets(band_of(later)) { verdict_of(later) } else { :disagree }
}

pub proof fn dial_changes_no_headline(
  sheet: Sheet,
  minutes: Interval,
  dial: Dial,
  graduation: Graduation,
) {
  require sheet.verdict() is not (:no_tolerance | :disagree)

  spec other = Sheet { ..sheet, job: Job { ..sheet.job, dial, graduation } }
  claim if likeliest_verdict(sheet, minutes) returns before
      and likeliest_verdict(other, minutes) returns after {
    before == after
  }
}

// The minutes of the first row that would pass the part or give its last cut, if they're fewer than
// a wait's.
pub fn first_look(sheet: Sheet, wait: Int) -> Interval? {
  claim if result is some(look) {
    look < wait and row_minutes(sheet).has(look) and would_decide(sheet, look)
  }

  claim every minutes in row_minutes(sheet) {
    if minutes < wait and would_decide(sheet, minutes) { result is some(look) and look <= minutes }
  }

  for minutes in row_minutes(sheet) {
    if minutes < wait and likeliest_verdict(sheet, minutes) is some(:good | :cut) { return minutes }
  }

  none
}

spec fn would_decide(sheet: Sheet, minutes: Interval) -> Bool {
  likeliest_verdict(sheet, minutes) == :good or likeliest_verdict(sheet, minutes) == :cut
}

// Both ends are readings that she could type, so neither needs rounding.
pub data ReadingRange { least: Int, most: Int } where least <= most

// The least and the greatest reading that she could type then, and have its band within the limits.
pub fn good_readings(sheet: Sheet, minutes: Interval) -> ReadingRange? {
  spec step = notation(:length, sheet.units).digit
  claim if result is some(range) {
    range.least % step == 0
      and range.most % step == 0
      and least_diameter <= range.least
      and range.most <= greatest_diameter
  }

  claim every reading: Diameter {
    if reading % step == 0 {
      (result is some(range) and range.least <= reading <= range.most)
        == (is_past(job_after(sheet, minutes), :lower, reading)
          and not is_past(job_after(sheet, minutes), :upper, reading))
    }
  }

  (later, digit) = (job_after(sheet, minutes), notation(:length, sheet.units).digit)
  first = first_past(later, sheet.units, :lower)
  last = first_past(later, sheet.units, :upper) - 1
  if first <= last { ReadingRange { least: first * digit, most: last * digit } } else { none }
}

type Limit = lower | upper

// Whether this reading's band has wholly cleared the lower limit, or begun to pass the upper.
fn is_past(job: Job, limit: Limit, reading: Diameter) -> Bool {
  band = band_of(Job { ..job, reading })
  if limit == :lower { band.least >= job.lower } else { band.most > job.upper }
}

// The least reading that's past the limit, counted in its last digit. If none is, it's one more
// than the greatest. A band rises with its reading, so the search can go by halves.
fn first_past(job: Job, units: Units, limit: Limit) -> Int {
  claim never panics
  claim terminates
  spec step = notation(:length, units).digit
  claim least_diameter <= result * step <= greatest_diameter + step
  claim every reading: Diameter {
    if reading % step == 0 { is_past(job, limit, reading) == (reading >= result * step) }
  }

  digit = notation(:length, units).digit
  var low = least_diameter.ceil_div(digit), high = greatest_diameter / digit + 1
  while low < high {
    invariant least_diameter <= low * digit
      and low <= high
      and high * digit <= greatest_diameter + digit

    // No reading below the search is past the limit, and every one above it is.
    invariant every reading: Diameter {
      if reading % digit == 0 and reading < low * digit { not is_past(job, limit, reading) }
    }

    invariant every reading: Diameter {
      if reading >= high * digit { is_past(job, limit, reading) }
    }

    middle = (low + high) / 2
    tried: Diameter = middle * digit
    prove every reading: Diameter {
      (if reading <= tried and is_past(job, limit, reading) { is_past(job, limit, tried) })
        and (if tried <= reading and is_past(job, limit, tried) { is_past(job, limit, reading) })
    } by {
      band_rises_with_its_reading(job, reading, tried)
      band_rises_with_its_reading(job, tried, reading)
    }

    if is_past(job, limit, tried) { high = middle } else { low = middle + 1 }
  }

  low
}

// A reading within a row's range is good unless the readings disagree. One outside it never is.
pub proof fn range_holds_just_the_good_readings(
  sheet: Sheet,
  minutes: Interval,
  reading: Diameter,
) {
  require sheet.job.lower < sheet.job.upper, can_measure_again(sheet.job)
  require reading % notation(:length, sheet.units).digit == 0

  claim if measured_again(sheet.job, sheet.units, minutes, reading) returns measured
      and good_readings(sheet, minutes) returns good {
    if good is some(range) and range.least <= reading <= range.most {
      verdict_of(measured) is :good | :disagree
    } else {
      verdict_of(measured) != :good
    }
  }
}
