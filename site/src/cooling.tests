import ./samples { bronze, certain }
import ./units { celsius }

fn by_the_clock(job: Job, units: Units, minutes: Interval) -> Text {
  part = part_after(job, units, minutes)
  "{notation(:temperature, units).short(part.warmth)} ± {notation(:degrees, units).short(part.leeway)}"
}

test "the clock rounds to a tenth of a degree, in the units shown" {
  job = Job { ..certain, part: bronze(50, 10), shop: 2 * celsius }
  expect by_the_clock(job, :metric, 10) == "36 ± 5"
  expect by_the_clock(job, :metric, 30) == "25.5 ± 1.3"
  expect by_the_clock(job, :metric, 26) == "26.6 ± 1.7"
  expect by_the_clock(job, :imperial, 26) == "79.9 ± 3"
}

test "the clock's tie goes to the warmer, on either side of the reference and of zero" {
  (degrees, shop, after) = each((21, 20, "20.3"), (19, 20, "19.8"), (-11, -10, "−10.2"))
  job = Job { ..certain, part: bronze(degrees, 0), shop: bronze(shop, 0).warmth }
  expect by_the_clock(job, :metric, 20) == "{after} ± 0"
}

test "after no minutes, the clock rounds nothing" (job: Job, units: Units) {
  expect part_after(job, units, 0) == job.part
}

test "the longest wait still leaves a give or take" {
  job = Job { ..certain, part: bronze(each(-20, 200), 50), half_life: each(1, 3) }
  expect by_the_clock(job, :metric, longest_interval) == "20 ± 0.1"
  expect by_the_clock(job, :imperial, longest_interval) == "68 ± 0.1"
}

test "the clock follows the law of cooling" (job: Job, units: Units, drawn: Interval) {
  minutes = max(each(drawn, drawn % (9 * job.half_life), drawn % 9 * job.half_life), 1)
  (part, digit) = (part_after(job, units, minutes), if units == :metric { 9.0 } else { 5.0 })
  share = (2.0).pow(-F64(minutes) / F64(job.half_life))
  warmth = F64(job.shop) + F64(job.part.warmth - job.shop) * share
  expect F64(part.warmth) == (warmth / digit + 0.5).floor() * digit

  // A float's share reaches zero, though the true one never does.
  least = if job.part.leeway > 0 { digit } else { 0.0 }
  expect F64(part.leeway) == max((F64(job.part.leeway) * share / digit).ceil() * digit, least)
}

test "the clock stays within the ranges, from either end of them" {
  (degrees, shop) = (each(-20, 200), each(-20, 200))
  job = Job {
    ..certain,
    part: bronze(degrees, 50),
    shop: bronze(shop, 0).warmth,
    half_life: each(1, 7, 600),
  }

  part = part_after(job, each(Units.all), each(1, longest_interval))
  expect min(job.shop, job.part.warmth) <= part.warmth <= max(job.shop, job.part.warmth)
  expect 0 < part.leeway <= job.part.leeway
}
