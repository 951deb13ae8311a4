import ./cut { Cut, cut_for }
import ./job { Feature }
import ./readings { measured_again }
import ./samples { bronze, certain, off_center }
import ./units { Units }

test "a band that touches a limit is good, and one a nanometer over isn't" {
  side = each(-1, 1)
  job = off_center(each(Feature.all), side * 11, 5)
  expect verdict_of(job) == :good
  expect verdict_of(Job { ..job, lower: job.lower - side, upper: job.upper - side }) == :wait
}

test "a large shaft and a small bore are cut, and their opposites are spoiled" {
  expect verdict_of(off_center(:shaft, 40, 5)) == :cut
    and verdict_of(off_center(:bore, -40, 5)) == :cut
  expect verdict_of(off_center(:shaft, -40, 5)) == :spoiled
    and verdict_of(off_center(:bore, 40, 5)) == :spoiled
}

test "a reading that's within the limits can hide a spoiled shaft" {
  expect verdict_of(Job { ..certain, part: bronze(40, 2) }) == :spoiled
}

test "she waits if the band is wider than the tolerance, or if the part may be good already" {
  expect verdict_of(off_center(:shaft, 90, 12)) == :wait
  expect verdict_of(off_center(:shaft, each(-20, 20), 5)) == :wait
}

test "once the guess doesn't matter, a band across a limit is cut only if that removes metal" {
  expect verdict_of(off_center(:shaft, 20, 1)) == :cut
    and verdict_of(off_center(:bore, -20, 1)) == :cut
  expect verdict_of(off_center(:shaft, -20, 1)) == :too_close
    and verdict_of(off_center(:bore, 20, 1)) == :too_close
}

test "a part whose band only touches the limit may be good, so she waits" {
  (feature, side) = each((Feature.shaft, 1), (Feature.bore, -1))
  job = off_center(feature, side * 29, 5)
  expect verdict_of(job) == :wait
  expect verdict_of(Job { ..job, lower: job.lower - side, upper: job.upper - side }) == :cut
}

test "a cut needs the band to be 0.00002 in narrower than the tolerance" {
  job = Job { ..off_center(:shaft, 90, 0), reading_doubt: 20 * micron - 254 }
  expect verdict_of(job) == :cut
  expect verdict_of(Job { ..job, lower: job.lower + 1 }) == :too_close
}

test "a band that's just 0.2 mm off is roughed, and one a nanometer nearer isn't" {
  (feature, side) = each((Feature.shaft, 1), (Feature.bore, -1))

  // Either way, the band reaches 27 µm to each side.
  (leeway, reading_doubt, nearer) = each((15, 0, Verdict.wait), (0, 27 * micron, Verdict.too_close))
  job = Job { ..off_center(feature, side * 247, leeway), reading_doubt }
  expect verdict_of(job) == :rough
  expect cut_for(job, :metric) == Cut { radius: 50 * micron }
  expect cut_for(job, :imperial) == Cut { radius: 15 * 2540 }
  expect verdict_of(Job { ..job, lower: job.lower + side, upper: job.upper + side }) == nearer
}

test "a band that's far past the other limit is spoiled, however wide it is" {
  expect verdict_of(each(off_center(:shaft, -500, 15), off_center(:bore, 500, 15))) == :spoiled
}

test "equal or crossed limits get no verdict" {
  expect verdict_of(Job { ..certain, lower: certain.upper + each(0, 1) }) == :no_tolerance
}

// Readings of one part, in nanometers from the middle of its limits. Each is good to ±5 µm.
fn read_as(feature: Feature, offsets: [Int]) -> Job {
  var job = Job { ..certain, feature, reading_doubt: 5 * micron }
  job.reading += offsets[0]
  for offset in offsets[1..] {
    job = measured_again(job, :metric, 0, certain.reading + offset)
  }

  job
}

test "bands that touch agree, and those a nanometer apart don't" {
  side = each(-1, 1)
  expect verdict_of(read_as(:shaft, [0, side * 10_000])) == :good
  expect verdict_of(read_as(:shaft, [0, side * 10_001])) == :disagree
}

test "two earlier readings can disagree, though each agrees with the present one" {
  job = read_as(:shaft, [-8000, 3000, 9000, 0])
  expect verdict_of(job) == :disagree and widest_gap(job) == 7000
}

test "a disagreement comes before every verdict but that on the limits" {
  job = read_as(each(Feature.all), [900_000, each(-500_000, -20_000, 0, 20_000, 500_000)])
  expect verdict_of(job) == :disagree and cut_for(job, each(Units.all)) is none
  expect verdict_of(Job { ..job, part: bronze(20, 15) }) == :disagree
  expect verdict_of(Job { ..job, lower: job.upper }) == :no_tolerance
}

test "an earlier reading doesn't narrow the band, even where that would pass the part" {
  expect verdict_of(read_as(:shaft, [10_000, 18_000])) == :cut
}
