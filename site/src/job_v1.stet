// A job as it was saved when a material had one rate, for a part and a micrometer alike.
import json { Json }

import ./job {
  Body, Diameter, Feature, Job, Role, Warmth, greatest_rate_doubt, greatest_reading_doubt,
  longest_half_life,
}
import ./materials { Material, OwnRates }
import ./units { micron }

pub data JobV1 {
  feature: Feature,
  lower: Diameter,
  upper: Diameter,
  reading: Diameter,
  reading_doubt: Int where 0 <= it <= greatest_reading_doubt = micron,
  part: Body,
  micrometer: Body,
  own_rates: OwnRates = [],
  rate_doubt_percent: Int where 0 <= it <= greatest_rate_doubt = 5,
  shop: Warmth = 0,
  half_life: Int where 1 <= it <= longest_half_life = 10,
}

pub JobV1 is Json

// Nothing says which of the two a rate was meant for, so both get it, and the band stays as it was.
pub fn JobV1.upgraded(self) -> Job {
  claim every role: Role {
    every material: Material { result.rate(role, material) == material.rate_in(@own_rates) }
  }

  Job {
    feature: @feature,
    lower: @lower,
    upper: @upper,
    reading: @reading,
    reading_doubt: @reading_doubt,
    part: @part,
    micrometer: @micrometer,
    part_rates: @own_rates,
    micrometer_rates: @own_rates,
    rate_doubt_percent: @rate_doubt_percent,
    shop: @shop,
    half_life: @half_life,
  }
}
