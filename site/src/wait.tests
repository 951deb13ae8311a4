import ./cooling { minutes_until, share_left }
import ./samples { bronze, certain }
import ./units { micron }

// A tenth of this tolerance is 3.6 µm, which is what ±1 °C is worth.
const loose = Job { ..certain, upper: certain.lower + 36 * micron }

test "a guess matters once it spans more than a tenth of the tolerance" {
  var job = Job { ..loose, part: bronze(60, 1) }
  expect not guess_matters(job)
  expect settled_part(job) is none
  job.part.leeway += 1
  expect guess_matters(job)
}

test "a guess that's eight times too rough needs three half-lives" {
  job = Job { ..loose, part: bronze(64, 8), shop: bronze(24, 0).warmth, half_life: 7 }
  expect settled_part(job) == bronze(29, 1)
  expect minutes_until(job, bronze(29, 1)) == 21.0
  expect share_left(job, 21.0) == 0.125
}

test "a chilled part warms toward the shop" {
  expect settled_part(Job { ..loose, part: bronze(4, 4) }) == bronze(16, 1)
}

test "a part that's guessed to be at the shop's temperature still needs time" {
  job = Job { ..loose, part: bronze(20, 2) }
  expect settled_part(job) == bronze(20, 1)
  expect minutes_until(job, bronze(20, 1)) == 10.0
}

test "a guess at a part that doesn't expand never matters" {
  var job = Job { ..loose, part: bronze(90, 50) }
  job.part_rates = [(:bronze, 0)]
  expect settled_part(job) is none
}

test "every wait ends" (job: Job) {
  settled = settled_part(job) else return
  expect 0.0 <= minutes_until(job, settled) <= 14.0 * F64(job.half_life)
}

test "after the minutes that it takes to settle, the part is as it was said it would be" (
  job: Job,
) {
  settled = settled_part(job) else return
  share = share_left(job, minutes_until(job, settled))
  expect (F64(job.part.leeway) * share - max(F64(settled.leeway), 0.5)).abs() < 1e-6
  if settled.leeway > 0 {
    warmth = F64(job.shop) + F64(job.part.warmth - job.shop) * share
    expect (warmth - F64(settled.warmth)).abs() < 1.0
  }
}
