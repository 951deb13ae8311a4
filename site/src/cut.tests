import ./job { Feature }
import ./samples { dialed, off_center }

test "a cut aims at the middle, in a round number of either unit" {
  job = each(off_center(:shaft, 41, 5), off_center(:bore, -41, 5))
  expect cut_for(job, :metric) == Cut { radius: 21_000 }
  expect cut_for(job, :imperial) == Cut { radius: 8 * 2540 }
}

test "a cut takes one more digit where the round one would be unsafe" {
  job = Job { ..off_center(:shaft, 41, 0), reading_doubt: 19_700 }
  expect cut_for(job, :metric) == Cut { radius: 20_500 }
  expect cut_for(job, :imperial) == Cut { radius: 81 * 254 }
  expect verdict_of(Job { ..job, reading_doubt: 19_800 }) == :too_close
}

test "taking the cut puts the band within the limits" (
  feature: Feature,
  units: Units,
  offset: i8,
  leeway: u8,
) {
  job = off_center(feature, offset, leeway % 14)
  cut = cut_for(job, units) else return
  after = band_after(job, cut)
  expect job.lower <= after.least and after.most <= job.upper
  expect (after.most < band_of(job).most) == (feature == :shaft)
}

test "a last cut is the nearest count in either unit, and a tie goes to the fewer" {
  (feature, side) = each((Feature.shaft, 1), (Feature.bore, -1))
  (dial, microns) = each((Dial.diameter, 10), (Dial.radius, 5))
  units = each(Units.all)
  job = dialed(off_center(feature, side * 45, 5), dial, microns)
  expect cut_for(job, units) == Cut { radius: 20 * micron, graduations: 4 }
  expect cut_for(Job { ..job, lower: job.lower - side }, units)
    == Cut { radius: 25 * micron, graduations: 5 }
}

test "a count may bring the band to a limit, but not a nanometer past it" {
  (feature, side) = each((Feature.shaft, 1), (Feature.bore, -1))

  // The safe cuts are within 11 µm of the offset, and the nearest line is at 100 µm.
  (offset, nudge) = each((89, side), (111, -side))
  job = dialed(off_center(feature, side * offset, 5), :diameter, 100)
  expect cut_for(job, :metric) == Cut { radius: 50 * micron, graduations: 1 }
  past = Job { ..job, lower: job.lower + nudge, upper: job.upper + nudge }
  units = each(Units.all)
  expect cut_for(past, units) == cut_for(Job { ..past, dial: :not_given }, units)
}

test "a cut is never rounded to no graduations" {
  last = dialed(off_center(:shaft, 41, 5), :radius, 100)
  expect cut_for(last, :metric) == Cut { radius: 21 * micron }

  // One graduation is 0.2 mm on the diameter, which would leave 0.099 mm in the first.
  rough = dialed(off_center(:shaft, 346, 15), :radius, 100)
  expect cut_for(rough, :metric) == Cut { radius: 95 * micron }
  expect cut_for(dialed(off_center(:shaft, 347, 15), :radius, 100), :metric)
    == Cut { radius: 100 * micron, graduations: 1 }
}

// Tries each count in turn, as she would with a pencil.
fn count_by_trial(job: Job) -> Int? {
  band = band_of(job)
  change = job.graduation * (if job.dial == :radius { 2 } else { 1 })
  var best: Int? = none, least_miss = Int.max_value()
  for count in 1..1000 {
    moved = count * if job.feature == :shaft { -change } else { change }
    (least, most) = (band.least + moved, band.most + moved)
    left = if job.feature == :shaft { least - job.upper } else { job.lower - most }
    miss = (least + most - job.lower - job.upper).abs()
    if verdict_of(job) == :rough and left >= 100 * micron { best = count }
    if verdict_of(job) == :cut and job.lower <= least and most <= job.upper and miss < least_miss {
      best = count
      least_miss = miss
    }
  }

  best
}

test "the count is the one that's found by trying them all" (
  feature: Feature,
  units: Units,
  graduation: Graduation,
  offset: u8,
  leeway: u8,
) {
  plain = off_center(feature, Int(offset) * if feature == :shaft { 3 } else { -3 }, leeway % 16)
  job = Job { ..plain, dial: each(:diameter, :radius), graduation }
  expect cut_for(job, units)?.graduations == count_by_trial(job)
  if count_by_trial(job) is none { expect cut_for(job, units) == cut_for(plain, units) }
}
