// A job is all that the toolmaker tells the page. It doesn't say which units she's reading it in,
// so nothing that's worked out from a job can depend on them.
import ./materials { Material, Rate }
import ./units { celsius, micron, millimeter }

pub const least_diameter = millimeter / 10
pub const greatest_diameter = 1000 * millimeter
pub const greatest_reading_doubt = millimeter / 10
pub const coldest = -40 * celsius
pub const hottest = 180 * celsius
pub const greatest_leeway = 50 * celsius
pub const greatest_rate_doubt = 50
pub const longest_half_life = 600

pub type Diameter = Int where least_diameter <= it <= greatest_diameter

// How far a temperature is above the reference.
pub type Warmth = Int where coldest <= it <= hottest

// How far off a guess at a temperature may be, either way.
pub type Leeway = Int where 0 <= it <= greatest_leeway

pub type Feature = shaft | bore

// The part or the micrometer.
pub data Body { material: Material, warmth: Warmth, leeway: Leeway }

pub data Job {
  feature: Feature,
  // The limits are entered one at a time, so they may be crossed for a while.
  lower: Diameter,
  upper: Diameter,
  reading: Diameter,
  reading_doubt: Int where 0 <= it <= greatest_reading_doubt = micron,
  part: Body,
  micrometer: Body,
  // The rates that she has put in place of the book's.
  own_rates: Map<Material, Rate> = Map(),
  rate_doubt_percent: Int where 0 <= it <= greatest_rate_doubt = 5,
  shop: Warmth = 0,
  // The minutes that the part takes to get halfway to the shop's temperature.
  half_life: Int where 1 <= it <= longest_half_life = 10,
}

pub fn Job.rate(self, material: Material) -> Rate {
  @own_rates.get(material) else material.book_rate()
}

pub fn Job.tolerance(self) -> Int { @upper - @lower }
