import ./job { Body, greatest_diameter }
import ./materials { greatest_rate }
import ./samples { bronze, certain, tool_steel }

test "with nothing warm and nothing in doubt, the band is the reading" {
  expect band_of(certain) == Band { least: 100_000_000, most: 100_000_000 }
}

test "a warm part shrinks, whether it's a shaft or a bore" {
  job = Job { ..certain, feature: each(:shaft, :bore), part: bronze(30, 0) }
  expect working_of(job) == Working { part_growth: 18_000, micrometer_growth: 0, size: 99_982_000 }
  expect band_of(job) == Band { least: 99_982_000, most: 99_982_000 }
}

test "a cold part grows, and a warm micrometer reads small" {
  expect working_of(Job { ..certain, part: bronze(10, 0) }).size == 100_018_000
  expect working_of(Job { ..certain, micrometer: tool_steel(30, 0) }).size == 100_011_500
}

test "a part and a micrometer of one metal, at one temperature, need no correction" {
  job = Job { ..certain, part: tool_steel(35, 0), micrometer: tool_steel(35, 0) }
  expect band_of(job) == band_of(certain)
}

test "the four doubts add up" {
  job = Job {
    ..certain,
    part: bronze(40, 5),
    micrometer: tool_steel(18, 2),
    reading_doubt: 1000,
    rate_doubt_percent: 10,
  }

  // The rates' share is a tenth of 25 × 1800 + 4 × 1150.
  expect Source.all.map(source => doubt_from(job, source)) == [9000, 2300, 4960, 1000]
  expect working_of(job).size == 99_961_700
  expect band_of(job) == Band { least: 99_961_700 - 17_260, most: 99_961_700 + 17_260 }
}

test "her own rate takes the place of the book's" {
  var job = Job { ..certain, part: bronze(30, 0) }
  job.part_rates = [(:bronze, 10 * millionth_per_celsius)]
  expect working_of(job).part_growth == 10_000
}

test "the largest numbers don't overflow" {
  var job = Job {
    ..certain,
    reading: greatest_diameter,
    part: bronze(200, 50),
    micrometer: bronze(-20, 50),
    rate_doubt_percent: 50,
  }

  job.part_rates = [(:bronze, greatest_rate)]
  job.micrometer_rates = [(:bronze, greatest_rate)]
  expect band_of(job) == Band { least: 904_000_000, most: 1_008_000_000 }
}

test "the steps that are shown lead to the band that's judged" (job: Job) {
  (size, band) = (working_of(job).size, band_of(job))
  doubt = Source.all.sum(source => doubt_from(job, source))

  // Four steps each drop less than a nanometer, and each end of the band gains less than one.
  expect 0 <= size - doubt - band.least <= 3
  expect 0 <= band.most - (size + doubt) <= 4
}

test "a growth of 14,049.8 nm isn't rounded up to where it would print as 0.0141 mm" {
  job = Job { ..certain, reading: 40_028_000, part: Body { ..bronze(50, 0), material: :steel } }
  expect working_of(job).part_growth == 14_049
}
