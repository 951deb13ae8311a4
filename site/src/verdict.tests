import ./job { Dial, Feature, Graduation }
import ./readings { measured_again }
import ./samples { bronze, certain }
import ./units { micron }

// A part whose band is centered `offset` µm from the middle of limits of ±20 µm. Each degree of
// `leeway` adds 1.8 µm to each end, and the guess matters from 2 degrees up.
fn part(feature: Feature, offset: Int, leeway: Int) -> Job {
  (lower, upper) = (certain.lower - offset * micron, certain.upper - offset * micron)
  Job { ..certain, feature, lower, upper, part: bronze(20, leeway) }
}

test "a band that touches a limit is good, and one a nanometer over isn't" {
  side = each(-1, 1)
  job = part(each(Feature.all), side * 11, 5)
  expect verdict_of(job) == :good
  expect verdict_of(Job { ..job, lower: job.lower - side, upper: job.upper - side }) == :wait
}

test "a large shaft and a small bore are cut, and their opposites are spoiled" {
  expect verdict_of(part(:shaft, 40, 5)) == :cut and verdict_of(part(:bore, -40, 5)) == :cut
  expect verdict_of(part(:shaft, -40, 5)) == :spoiled and verdict_of(part(:bore, 40, 5)) == :spoiled
}

test "a reading that's within the limits can hide a spoiled shaft" {
  expect verdict_of(Job { ..certain, part: bronze(40, 2) }) == :spoiled
}

test "she waits if the band is wider than the tolerance, or if the part may be good already" {
  expect verdict_of(part(:shaft, 90, 12)) == :wait
  expect verdict_of(part(:shaft, each(-20, 20), 5)) == :wait
}

test "once the guess doesn't matter, a band across a limit is cut only if that removes metal" {
  expect verdict_of(part(:shaft, 20, 1)) == :cut and verdict_of(part(:bore, -20, 1)) == :cut
  expect verdict_of(part(:shaft, -20, 1)) == :too_close
    and verdict_of(part(:bore, 20, 1)) == :too_close
}

test "a part whose band only touches the limit may be good, so she waits" {
  (feature, side) = each((Feature.shaft, 1), (Feature.bore, -1))
  job = part(feature, side * 29, 5)
  expect verdict_of(job) == :wait
  expect verdict_of(Job { ..job, lower: job.lower - side, upper: job.upper - side }) == :cut
}

test "a cut needs the band to be 0.00002 in narrower than the tolerance" {
  job = Job { ..part(:shaft, 90, 0), reading_doubt: 20 * micron - 254 }
  expect verdict_of(job) == :cut
  expect verdict_of(Job { ..job, lower: job.lower + 1 }) == :too_close
}

test "a band that's just 0.2 mm off is roughed, and one a nanometer nearer isn't" {
  (feature, side) = each((Feature.shaft, 1), (Feature.bore, -1))

  // Either way, the band reaches 27 µm to each side.
  (leeway, reading_doubt, nearer) = each((15, 0, Verdict.wait), (0, 27 * micron, Verdict.too_close))
  job = Job { ..part(feature, side * 247, leeway), reading_doubt }
  expect verdict_of(job) == :rough
  expect cut_for(job, :metric) == Cut { radius: 50 * micron }
  expect cut_for(job, :imperial) == Cut { radius: 15 * 2540 }
  expect verdict_of(Job { ..job, lower: job.lower + side, upper: job.upper + side }) == nearer
}

test "a band that's far past the other limit is spoiled, however wide it is" {
  expect verdict_of(each(part(:shaft, -500, 15), part(:bore, 500, 15))) == :spoiled
}

test "equal or crossed limits get no verdict" {
  expect verdict_of(Job { ..certain, lower: certain.upper + each(0, 1) }) == :no_tolerance
}

test "a cut aims at the middle, in a round number of either unit" {
  job = each(part(:shaft, 41, 5), part(:bore, -41, 5))
  expect cut_for(job, :metric) == Cut { radius: 21_000 }
  expect cut_for(job, :imperial) == Cut { radius: 8 * 2540 }
}

test "a cut takes one more digit where the round one would be unsafe" {
  job = Job { ..part(:shaft, 41, 0), reading_doubt: 19_700 }
  expect cut_for(job, :metric) == Cut { radius: 20_500 }
  expect cut_for(job, :imperial) == Cut { radius: 81 * 254 }
  expect verdict_of(Job { ..job, reading_doubt: 19_800 }) == :too_close
}

test "taking the cut puts the band within the limits" (
  feature: Feature,
  units: Units,
  offset: i8,
  leeway: u8,
) {
  job = part(feature, offset, leeway % 14)
  cut = cut_for(job, units) else return
  after = band_after(job, cut)
  expect job.lower <= after.least and after.most <= job.upper
  expect (after.most < band_of(job).most) == (feature == :shaft)
}

fn dialed(job: Job, dial: Dial, microns: Int) -> Job {
  Job { ..job, dial, graduation: microns * micron }
}

test "a last cut is the nearest count in either unit, and a tie goes to the fewer" {
  (feature, side) = each((Feature.shaft, 1), (Feature.bore, -1))
  (dial, microns) = each((Dial.diameter, 10), (Dial.radius, 5))
  units = each(Units.all)
  job = dialed(part(feature, side * 45, 5), dial, microns)
  expect cut_for(job, units) == Cut { radius: 20 * micron, graduations: 4 }
  expect cut_for(Job { ..job, lower: job.lower - side }, units)
    == Cut { radius: 25 * micron, graduations: 5 }
}

test "a count may bring the band to a limit, but not a nanometer past it" {
  (feature, side) = each((Feature.shaft, 1), (Feature.bore, -1))

  // The safe cuts are within 11 µm of the offset, and the nearest line is at 100 µm.
  (offset, nudge) = each((89, side), (111, -side))
  job = dialed(part(feature, side * offset, 5), :diameter, 100)
  expect cut_for(job, :metric) == Cut { radius: 50 * micron, graduations: 1 }
  past = Job { ..job, lower: job.lower + nudge, upper: job.upper + nudge }
  units = each(Units.all)
  expect cut_for(past, units) == cut_for(Job { ..past, dial: :not_given }, units)
}

test "a cut is never rounded to no graduations" {
  last = dialed(part(:shaft, 41, 5), :radius, 100)
  expect cut_for(last, :metric) == Cut { radius: 21 * micron }

  // One graduation is 0.2 mm on the diameter, which would leave 0.099 mm in the first.
  rough = dialed(part(:shaft, 346, 15), :radius, 100)
  expect cut_for(rough, :metric) == Cut { radius: 95 * micron }
  expect cut_for(dialed(part(:shaft, 347, 15), :radius, 100), :metric)
    == Cut { radius: 100 * micron, graduations: 1 }
}

test "a metric dial's cut is stated to the nearest figure in inches, unless that isn't safe" {
  // 0.1 mm is 393.7 of the last digit, and half of it 196.9.
  for (offset, leeway, diameter, radius) in [
    (100, 5, 394, 197), (89, 5, 393, 196), (247, 15, 393, 196),
  ] {
    job = dialed(part(:shaft, offset, leeway), :diameter, 100)
    expect stated_cut(job, :imperial, Cut { radius: 50 * micron, graduations: 1 })
      == StatedCut { diameter: diameter * 254, radius: radius * 254 }
  }

  // 0.04 mm is 157.48, and here it's the least that's safe.
  job = dialed(part(:shaft, 51, 5), :diameter, 40)
  expect stated_cut(job, :imperial, Cut { radius: 20 * micron, graduations: 1 }).diameter
    == 158 * 254
}

// Tries each count in turn, as she would with a pencil.
fn count_by_trial(job: Job) -> Int? {
  band = band_of(job)
  change = job.graduation * (if job.dial == :radius { 2 } else { 1 })
  var best: Int? = none, least_miss = Int.max_value()
  for count in 1..1000 {
    moved = count * if job.feature == :shaft { -change } else { change }
    (least, most) = (band.least + moved, band.most + moved)
    left = if job.feature == :shaft { least - job.upper } else { job.lower - most }
    miss = (least + most - job.lower - job.upper).abs()
    if verdict_of(job) == :rough and left >= 100 * micron { best = count }
    if verdict_of(job) == :cut and job.lower <= least and most <= job.upper and miss < least_miss {
      best = count
      least_miss = miss
    }
  }

  best
}

test "the count is the one that's found by trying them all" (
  feature: Feature,
  units: Units,
  graduation: Graduation,
  offset: u8,
  leeway: u8,
) {
  plain = part(feature, Int(offset) * if feature == :shaft { 3 } else { -3 }, leeway % 16)
  job = Job { ..plain, dial: each(:diameter, :radius), graduation }
  expect cut_for(job, units)?.graduations == count_by_trial(job)
  if count_by_trial(job) is none { expect cut_for(job, units) == cut_for(plain, units) }
}

// Readings of one part, in nanometers from the middle of its limits. Each is good to ±5 µm.
fn read_as(feature: Feature, offsets: [Int]) -> Job {
  var job = Job { ..certain, feature, reading_doubt: 5 * micron }
  job.reading += offsets[0]
  for offset in offsets[1..] {
    job = measured_again(job, :metric, 0, certain.reading + offset)
  }

  job
}

test "bands that touch agree, and those a nanometer apart don't" {
  side = each(-1, 1)
  expect verdict_of(read_as(:shaft, [0, side * 10_000])) == :good
  expect verdict_of(read_as(:shaft, [0, side * 10_001])) == :disagree
}

test "two earlier readings can disagree, though each agrees with the present one" {
  job = read_as(:shaft, [-8000, 3000, 9000, 0])
  expect verdict_of(job) == :disagree and widest_gap(job) == 7000
}

test "a disagreement comes before every verdict but that on the limits" {
  job = read_as(each(Feature.all), [900_000, each(-500_000, -20_000, 0, 20_000, 500_000)])
  expect verdict_of(job) == :disagree and cut_for(job, each(Units.all)) is none
  expect verdict_of(Job { ..job, part: bronze(20, 15) }) == :disagree
  expect verdict_of(Job { ..job, lower: job.upper }) == :no_tolerance
}

test "an earlier reading doesn't narrow the band, even where that would pass the part" {
  expect verdict_of(read_as(:shaft, [10_000, 18_000])) == :cut
}
