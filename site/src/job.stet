// A job is all that the toolmaker tells the page. It doesn't say which units she's reading it in,
// so nothing that's worked out from a job can depend on them.
import json { Json }

import ./job_v1 { JobV1 }
import ./materials { Material, OwnRates, Rate }
import ./units { celsius, micron, millimeter }

pub const least_diameter = millimeter / 10
pub const greatest_diameter = 1000 * millimeter
pub const greatest_reading_doubt = millimeter / 10
pub const coldest = -40 * celsius
pub const hottest = 180 * celsius
pub const greatest_leeway = 50 * celsius
pub const greatest_rate_doubt = 50
pub const longest_half_life = 600
pub const most_earlier_readings = 8
pub const finest_graduation = micron
pub const coarsest_graduation = millimeter / 10

pub type Diameter = Int where least_diameter <= it <= greatest_diameter

// How far a temperature is above the reference.
pub type Warmth = Int where coldest <= it <= hottest

// How far off a guess at a temperature may be, either way.
pub type Leeway = Int where 0 <= it <= greatest_leeway

pub type Feature = shaft | bore

// What the dial on her cross-slide reads.
pub type Dial = not_given | diameter | radius

// Any length that she can enter is even, so half of a graduation is a whole number of nanometers.
pub type Graduation = Int where finest_graduation <= it <= coarsest_graduation and it % 2 == 0

pub type Role = part | micrometer

// The part or the micrometer.
pub data Body { material: Material, warmth: Warmth, leeway: Leeway }

// What's kept of a reading, once she has measured again.
pub data EarlierReading {
  // How long before the present reading it was taken.
  minutes_before: Int where it >= 0,
  reading: Diameter,
  reading_doubt: Int where 0 <= it <= greatest_reading_doubt,
  part_warmth: Warmth,
  part_leeway: Leeway,
  micrometer: Body,
}

pub data Job {
  feature: Feature,
  // The limits are entered one at a time, so they may be crossed for a while.
  lower: Diameter,
  upper: Diameter,
  reading: Diameter,
  reading_doubt: Int where 0 <= it <= greatest_reading_doubt = micron,
  part: Body,
  micrometer: Body,
  // A part and a micrometer needn't be of the same alloy, even if the book has one name for both.
  part_rates: OwnRates = [],
  micrometer_rates: OwnRates = [],
  rate_doubt_percent: Int where 0 <= it <= greatest_rate_doubt = 5,
  shop: Warmth = 0,
  // The minutes that the part takes to get halfway to the shop's temperature.
  half_life: Int where 1 <= it <= longest_half_life = 10,
  // The oldest is first.
  earlier: List<EarlierReading> where it.size <= most_earlier_readings = [],
  dial: Dial = :not_given,
  graduation: Graduation = 10 * micron,
}

pub Job is Json {
  version = 2
  fn upgrade(take old: JobV1) -> Job { old.upgraded() }
}

pub fn Job.body(self, role: Role) -> Body {
  if role == :part { @part } else { @micrometer }
}

// The rate of any part, or any micrometer, that's made of this material.
pub fn Job.rate(self, role: Role, material: Material) -> Rate {
  match role {
    :part => material.rate_in(@part_rates)
    :micrometer => material.rate_in(@micrometer_rates)
  }
}

pub fn Job.rate_of(self, role: Role) -> Rate { @rate(role, @body(role).material) }

pub fn Job.restore_rates(edit self) {
  claim every role: Role {
    every material: Material { @rate(role, material) == material.book_rate() }
  }

  @part_rates.clear()
  @micrometer_rates.clear()
}

// The materials that she can choose from.
pub fn Job.materials_for(self, role: Role) -> List<Material> {
  Material.all.filter(it => role == :part or it.suits_micrometer or it == @micrometer.material)
}

// What one graduation takes off the diameter. It's none if her dial isn't given.
pub fn Job.dial_step(self) -> Int? {
  match @dial {
    :not_given => none
    :diameter => @graduation
    :radius => 2 * @graduation
  }
}

pub fn Job.tolerance(self) -> Int { @upper - @lower }
