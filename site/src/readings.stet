// Follows one part through its readings.
import ./cooling { Interval, part_after }
import ./job { Body, Diameter, EarlierReading, Job, Leeway, Warmth, most_earlier_readings }
import ./units { Units }
import ./working { Band, band_of }

// It's still the same part, so its material and all the rates are the present ones.
pub fn earlier_band(job: Job, earlier: EarlierReading) -> Band {
  claim never panics

  band_of(Job {
    ..job,
    reading: earlier.reading,
    reading_doubt: earlier.reading_doubt,
    part: Body { ..job.part, warmth: earlier.part_warmth, leeway: earlier.part_leeway },
    micrometer: earlier.micrometer,
  })
}

spec fn is_in_every_band(job: Job, size: Int) -> Bool {
  band_of(job).least <= size <= band_of(job).most and every earlier in job.earlier {
    earlier_band(job, earlier).least <= size <= earlier_band(job, earlier).most
  }
}

pub spec fn readings_agree(job: Job) -> Bool {
  any size: Int { is_in_every_band(job, size) }
}

// The earlier readings are numbered from 0, and the present one comes last.
spec fn nth_band(job: Job, number: Int) -> Band {
  if job.earlier.get(number) is some(earlier) { earlier_band(job, earlier) } else { band_of(job) }
}

// The widest gap between two bands. It's none if the readings agree.
pub fn widest_gap(job: Job) -> Int? {
  claim never panics
  claim (result is none) == readings_agree(job)
  spec last = job.earlier.size
  claim if result is some(gap) {
    every high in 0..=last {
      every low in 0..=last { nth_band(job, high).least - nth_band(job, low).most <= gap }
    }
  }

  claim if result is some(gap) {
    any high in 0..=last {
      any low in 0..=last { nth_band(job, high).least - nth_band(job, low).most == gap }
    }
  }

  prove nth_band(job, job.earlier.size) == band_of(job)
  var highest_start = band_of(job).least, lowest_end = band_of(job).most
  for at, earlier in job.earlier {
    invariant highest_start >= band_of(job).least and lowest_end <= band_of(job).most
    invariant every done in 0..at {
      highest_start >= nth_band(job, done).least and lowest_end <= nth_band(job, done).most
    }

    invariant any high in 0..=job.earlier.size { nth_band(job, high).least == highest_start }
    invariant any low in 0..=job.earlier.size { nth_band(job, low).most == lowest_end }

    prove nth_band(job, at) == earlier_band(job, earlier)
    band = earlier_band(job, earlier)
    highest_start = max(highest_start, band.least)
    lowest_end = min(lowest_end, band.most)
  }

  prove if highest_start <= lowest_end { is_in_every_band(job, highest_start) }
  if highest_start > lowest_end { highest_start - lowest_end } else { none }
}

// Whether her readings would agree, with one more that has this band.
spec fn would_agree(job: Job, band: Band) -> Bool {
  any size: Int {
    is_in_every_band(job, size) and band.least <= size <= band.most
  }
}

// Where her readings agree, it's enough to hold a new one against the present one, and then against
// the earlier ones.
pub proof fn new_reading_is_checked_in_two_parts(job: Job, reading: Diameter, part: Body) {
  require readings_agree(job), part.material == job.part.material

  spec later = Job { ..job, reading, part }
  spec meets = band_of(job).meets(band_of(later))
  claim would_agree(job, band_of(later)) == (meets and readings_agree(later))

  prove every size: Int {
    if is_in_every_band(job, size) and band_of(later).least <= size <= band_of(later).most {
      is_in_every_band(later, size)
    }
  }

  prove every first: Int {
    every second: Int {
      if meets and is_in_every_band(job, first) and is_in_every_band(later, second) {
        would_agree(job, band_of(later))
      }
    }
  } by {
    // Of those two sizes and one where the two bands meet, the middle one is in every band.
    spec shared = max(band_of(job).least, band_of(later).least)
    spec middle = max(min(first, second), min(max(first, second), shared))
    prove is_in_every_band(job, middle)
  }
}

pub fn can_measure_again(job: Job) -> Bool {
  claim result == (job.earlier.size < 8)

  job.earlier.size < most_earlier_readings
}

// The present reading becomes an earlier one, and the part's temperature goes by the clock.
pub fn measured_again(job: Job, units: Units, minutes: Interval, reading: Diameter) -> Job {
  require can_measure_again(job)
  claim result
    == Job { ..job, reading, part: part_after(job, units, minutes), earlier: result.earlier }

  // No reading is lost, and each keeps the band that it had.
  spec count = job.earlier.size
  claim result.earlier.size == count + 1
  claim result.earlier[count].minutes_before == minutes
  claim earlier_band(result, result.earlier[count]) == band_of(job)
  claim every at, earlier in job.earlier {
    result.earlier[at].minutes_before == earlier.minutes_before + minutes
      and earlier_band(result, result.earlier[at]) == earlier_band(job, earlier)
  }

  claim readings_agree(result) == would_agree(job, band_of(result))

  present = EarlierReading {
    minutes_before: minutes,
    reading: job.reading,
    reading_doubt: job.reading_doubt,
    part_warmth: job.part.warmth,
    part_leeway: job.part.leeway,
    micrometer: job.micrometer,
  }

  var earlier = copy job.earlier
  for edit older in earlier { older.minutes_before += minutes }
  earlier.push(present)
  measured = Job { ..job, reading, part: part_after(job, units, minutes), earlier }
  prove earlier_band(measured, measured.earlier[count]) == band_of(job)

  prove every size: Int {
    is_in_every_band(measured, size)
      == (is_in_every_band(job, size) and band_of(measured).least <= size <= band_of(measured).most)
  }

  measured
}

// A cut changes the part's size, so the readings from before it no longer say anything.
pub fn measured_after_a_cut(job: Job, reading: Diameter, warmth: Warmth, leeway: Leeway) -> Job {
  Job { ..job, reading, part: Body { ..job.part, warmth, leeway }, earlier: [] }
}

// Another tab may have changed the list, so this only strikes out the reading that she saw there.
pub fn strike_out(edit job: Job, at: Int, seen: EarlierReading) {
  spec before = old job
  claim if before.earlier.get(at) == seen {
    job.earlier == before.earlier[..at] + before.earlier[at + 1..]
      and job == Job { ..before, earlier: job.earlier }
  } else {
    job == before
  }

  if job.earlier.get(at) == seen { job.earlier.remove(at) }
}
