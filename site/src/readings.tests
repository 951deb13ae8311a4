import ./examples { Example }
import ./samples { bronze }
import ./sheet { Sheet }
import ./units { celsius, micron }

const seat = Example.bearing_seat.sheet().job

fn first_band(job: Job) -> (Text, Text) {
  Sheet { job, units: :metric }.ends(earlier_band(job, job.earlier[0]))
}

fn history(job: Job) -> List<(Int, Int)> {
  job.earlier.map(earlier => (Int(earlier.minutes_before), earlier.reading / micron))
}

test "an earlier reading keeps its own give or take, temperatures and micrometer" {
  var job = measured_again(seat, :metric, 26, 40_015 * micron)
  job.reading_doubt = 9 * micron
  job.part.warmth = 70 * celsius
  job.micrometer = Body { ..bronze(31, 6), material: :invar }
  job.shop = 0
  expect first_band(job) == ("40.0085", "40.0230")
}

test "an earlier reading's band follows the part's material, both rates and their give or take" {
  job = measured_again(seat, :metric, 26, 40_015 * micron)
  expect first_band(Job { ..job, part: Body { ..job.part, material: :invar } })
    == ("40.0260", "40.0305")
  expect first_band(Job { ..job, part_rates: [(:steel, 0)], micrometer_rates: [(:tool_steel, 0)] })
    == ("40.0270", "40.0290")

  // That leaves 40.01579 mm, give or take 4.68, 0.46 and 1 µm.
  expect first_band(Job { ..job, rate_doubt_percent: 0 }) == ("40.0096", "40.0220")
}

test "the minutes add up, and striking one reading out leaves the others'" {
  var job = copy seat
  for (minutes, microns) in [(10_000, 40_021), (0, 40_020), (7, 40_019)] {
    job = measured_again(job, :metric, minutes, microns * micron)
  }

  expect history(job) == [(10_007, 40_028), (7, 40_021), (7, 40_020)]
  seen = copy job.earlier[1]
  for _ in 0..2 {
    strike_out(edit job, 1, seen)
    expect history(job) == [(10_007, 40_028), (7, 40_020)]
  }
}

test "a cut clears the earlier readings, and so does an example" {
  job = measured_again(seat, :metric, 26, 40_015 * micron)
  expect measured_after_a_cut(job, seat.reading, seat.part.warmth, seat.part.leeway) == seat
  expect each(Example.all).in_place_of(Sheet { job, units: :metric }).job.earlier.is_empty()
}
