import ./examples { Example }
import ./readings { strike_out }
import ./samples { bronze, certain }
import ./units { micron }
import ./working { working_of }

const seat = Example.bearing_seat.sheet()

test "the bearing seat's second row has its range, its likeliest reading and its verdict" {
  expect row_minutes(seat) == [0, 10, 20, 30]
  expect good_readings(seat, 10) == ReadingRange { least: 40_012_100, most: 40_019_200 }
  expect likeliest_reading(seat, 10) == 40_021_400 and likeliest_verdict(seat, 10) == :wait
}

test "the first row's reading isn't rounded, so its headline is the answer's in either unit" {
  // This is on the upper limit, and the nearest figure in inches is over it.
  sheet = Sheet { job: Job { ..certain, reading: certain.upper }, units: :imperial }
  expect notation(:length, :imperial).round(certain.upper, :nearest) > certain.upper
  expect likeliest_verdict(sheet, 0) == :good
}

test "the rows stop after eight halvings" {
  job = Job { ..certain, upper: certain.lower + micron, part: bronze(200, 50), half_life: 600 }
  expect row_minutes(Sheet { job, units: each(Units.all) }) == List.filled_by(9, at => 600 * at)
}

test "a range stops at the readings that can be entered, and one beyond them gets no verdict" {
  (reading, degrees, range) = each(
    (least_diameter, 100, ReadingRange { least: least_diameter, most: least_diameter + micron }),
    (
      greatest_diameter,
      0,
      ReadingRange { least: greatest_diameter - micron, most: greatest_diameter },
    ),
  )
  job = Job { ..certain, lower: range.least, upper: range.most, reading, part: bronze(degrees, 0) }
  expect good_readings(Sheet { job, units: :metric }, 1000) == range
  expect likeliest_verdict(Sheet { job, units: :metric }, 1000) is none
}

test "a row's headline heeds the oldest reading, even with eight earlier ones" {
  var job = measured_again(seat.job, :metric, 0, 40_040 * micron)
  for _ in 1..each(1, 8) { job = measured_again(job, :metric, 0, job.reading) }

  // The two bands overlap by 2.4 µm, which the next halving takes away.
  expect likeliest_verdict(Sheet { ..seat, job }, 0) == :cut
  expect likeliest_verdict(Sheet { ..seat, job }, 10) == :disagree
  oldest = copy job.earlier[0]
  strike_out(edit job, 0, oldest)
  expect likeliest_verdict(Sheet { ..seat, job }, 10) == :cut
}

test "every row agrees with measuring again" (drawn: Job, units: Units, tolerance: u16) {
  var job = Job { ..drawn, earlier: [] }
  job.lower = Diameter.of(working_of(job).size) else return
  job.upper = Diameter.of(job.lower + tolerance + band_of(job).width() / each(1, 2)) else return
  (sheet, digit) = (Sheet { job, units }, notation(:length, units).digit)
  for minutes in row_minutes(sheet) {
    if Diameter.of(likeliest_reading(sheet, minutes)) is some(reading) {
      expect likeliest_verdict(sheet, minutes)
        == verdict_of(measured_again(job, units, minutes, reading))
    }

    range = good_readings(sheet, minutes) else continue
    for size in [range.least - digit, range.least, range.most, range.most + digit] {
      later = measured_again(job, units, minutes, Diameter.of(size) else continue)
      expect (verdict_of(Job { ..later, earlier: [] }) == :good)
        == (range.least <= size <= range.most)
    }
  }
}
