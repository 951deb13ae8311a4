// The numbers in a job that she can type or drag.
import ./job {
  Job, Role, coarsest_graduation, coldest, finest_graduation, greatest_diameter, greatest_leeway,
  greatest_rate_doubt, greatest_reading_doubt, hottest, least_diameter, longest_half_life,
}
import ./materials { Material, greatest_rate }
import ./numerals { is_too_long }
import ./units { Notation, Quantity, Rounding, Units, notation }
import ./working { working_of }

pub table Entry                        | name: Str                  | quantity: Quantity | least: Int        | most: Int {
  lower                                | "Lower limit"              | :length            | least_diameter    | greatest_diameter
  upper                                | "Upper limit"              | :length            | least_diameter    | greatest_diameter
  reading                              | "Reading"                  | :length            | least_diameter    | greatest_diameter
  reading_doubt                        | "Reading, give or take"    | :length            | 0                 | greatest_reading_doubt
  part_warmth                          | "Part temperature"         | :temperature       | coldest           | hottest
  part_leeway                          | "Part, give or take"       | :degrees           | 0                 | greatest_leeway
  micrometer_warmth                    | "Micrometer temperature"   | :temperature       | coldest           | hottest
  micrometer_leeway                    | "Micrometer, give or take" | :degrees           | 0                 | greatest_leeway
  rate(role: Role, material: Material) | "Approximate rate"         | :rate              | 0                 | greatest_rate
  rate_doubt                           | "Rates, give or take"      | :percent           | 0                 | greatest_rate_doubt
  shop                                 | "Shop temperature"         | :temperature       | coldest           | hottest
  half_life                            | "Time to cool halfway"     | :minutes           | 1                 | longest_half_life
  graduation                           | "One graduation"           | :length            | finest_graduation | coarsest_graduation
}

pub fn Entry.label(self) -> Text {
  match self {
    :rate(:part, material) => "{@name} of {material.label}"
    :rate(:micrometer, material) => "{@name} of a micrometer of {material.label}"
    else => @name
  }
}

pub fn Entry.notation(self, units: Units) -> Notation { notation(@quantity, units) }

pub fn Entry.value_in(self, job: Job) -> Int {
  match self {
    :lower => job.lower
    :upper => job.upper
    :reading => job.reading
    :reading_doubt => job.reading_doubt
    :part_warmth => job.part.warmth
    :part_leeway => job.part.leeway
    :micrometer_warmth => job.micrometer.warmth
    :micrometer_leeway => job.micrometer.leeway
    :rate(role, material) => job.rate(role, material)
    :rate_doubt => job.rate_doubt_percent
    :shop => job.shop
    :half_life => job.half_life
    :graduation => job.graduation
  }
}

pub spec fn Entry.is_all_that_differs(self, job: Job, before: Job) -> Bool {
  job.feature == before.feature
    and job.part.material == before.part.material
    and job.micrometer.material == before.micrometer.material
    and job.earlier == before.earlier
    and job.dial == before.dial
    and every other: Entry {
      other == self or other.value_in(job) == other.value_in(before)
    }
}

pub fn Entry.put(self, edit job: Job, value: Int) {
  require @least <= value <= @most
  require self != :graduation or value % 2 == 0
  claim @value_in(job) == value
  claim @is_all_that_differs(job, old job)
  claim if value == @value_in(old job) { identical(job, old job) }

  // Otherwise a book's rate would become her own, which would be a change with nothing to see.
  if value == @value_in(job) { return }
  match self {
    :lower => job.lower = value
    :upper => job.upper = value
    :reading => job.reading = value
    :reading_doubt => job.reading_doubt = value
    :part_warmth => job.part.warmth = value
    :part_leeway => job.part.leeway = value
    :micrometer_warmth => job.micrometer.warmth = value
    :micrometer_leeway => job.micrometer.leeway = value
    :rate(:part, material) => material.put_rate(edit job.part_rates, value)
    :rate(:micrometer, material) => material.put_rate(edit job.micrometer_rates, value)
    :rate_doubt => job.rate_doubt_percent = value
    :shop => job.shop = value
    :half_life => job.half_life = value
    :graduation => job.graduation = value
  }
}

// Whatever the two are made of, a new rate for one leaves the other's growth as it was.
pub proof fn rates_are_separate(job: Job, before: Job) {
  claim if Entry.rate(:part, job.part.material).is_all_that_differs(job, before) {
    working_of(job).micrometer_growth == working_of(before).micrometer_growth
  }

  claim if Entry.rate(:micrometer, job.micrometer.material).is_all_that_differs(job, before) {
    working_of(job).part_growth == working_of(before).part_growth
  }

  // Besides its rate, a growth depends only on these entries.
  prove Entry.reading.value_in(job) == job.reading
  prove Entry.part_warmth.value_in(job) == job.part.warmth
  prove Entry.micrometer_warmth.value_in(job) == job.micrometer.warmth
}

// A drag stops at the end of the entry's range.
pub fn Entry.nudge(self, edit job: Job, units: Units, notches: Int) {
  claim if notches == 0 { identical(job, old job) }
  claim @is_all_that_differs(job, old job)

  value = @notation(units).nudged(@value_in(job), notches)
  @put(edit job, value.clamp(@least, @most))
}

pub data Refusal { reason: Text }

// A typed number is taken exactly, or else refused.
pub fn Entry.read(self, units: Units, typed: Str) -> Int fails Refusal {
  claim never panics
  claim terminates
  spec meant = @notation(units).meaning(typed.trim())
  claim if succeeds { meant == result }
  claim succeeds
    == (meant is some(grains) and @least <= grains <= @most and not is_too_long(typed.trim()))

  read_between(@quantity, units, @least, @most, typed)
}

// Every field reads its number with this, so they all refuse the same slips in the same words.
pub fn read_between(quantity: Quantity, units: Units, least: Int, most: Int, typed: Str) -> Int
    fails Refusal {
  written = notation(quantity, units)
  value = written.read(typed) catch misread {
    fail match misread {
      :not_a_number => Refusal { reason: "Type a number" }
      :too_many_places if written.places == 0 => Refusal { reason: "Type a whole number" }
      :too_many_places => Refusal {
        reason: "Use at most {written.places.with_noun("decimal place", "decimal places")}",
      }
      :out_of_range => out_of_range(written, least, most)
    }
  }

  if not least <= value <= most { fail out_of_range(written, least, most) }
  value
}

// Any number in range that the page prints can be typed back, and is taken as it was printed.
pub proof fn printed_number_reads_back(
  entry: Entry,
  units: Units,
  grains: Int,
  rounding: Rounding,
) {
  spec printed = entry.notation(units).rounded(grains, rounding)

  require entry.least <= grains <= entry.most, entry.least <= printed <= entry.most

  claim if entry.notation(units).short(grains, rounding: rounding) returns text {
    entry.read(units, text) == printed
  }
}

fn out_of_range(written: Notation, least: Int, most: Int) -> Refusal {
  (from, to) = (written.short(least, rounding: :up), written.short(most, rounding: :down))
  Refusal { reason: "Type a number from {from} to {to} {written.symbol}" }
}
