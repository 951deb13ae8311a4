import ./job { Body, Job, Role }
import ./materials { Material }
import ./sheet { Sheet }
import ./units { celsius, fahrenheit, micron, tenth }

pub table Example | title: Str {
  bearing_seat    | "A steel bearing seat"
  housing         | "An aluminum housing"
  bushing         | "A bronze bushing"
  spindle         | "A stainless spindle"
  plug_gauge      | "A plug gauge"
}

pub fn Example.sheet(self) -> Sheet {
  match self {
    :bearing_seat => Sheet { job: bearing_seat, units: :metric }
    :housing => Sheet { job: housing, units: :metric }
    :bushing => Sheet { job: bushing, units: :imperial }
    :spindle => Sheet { job: spindle, units: :imperial }
    :plug_gauge => Sheet { job: plug_gauge, units: :metric }
  }
}

// Her own rates and her dial belong to her shop and not to one job, so they carry over.
pub fn Example.in_place_of(self, current: Sheet) -> Sheet {
  claim result.job.earlier.is_empty()
  claim result.job.dial == current.job.dial and result.job.graduation == current.job.graduation
  claim every role: Role {
    every material: Material {
      result.job.rate(role, material) == current.job.rate(role, material)
    }
  }

  var next = @sheet()
  next.job.part_rates = copy current.job.part_rates
  next.job.micrometer_rates = copy current.job.micrometer_rates
  next.job.dial = current.job.dial
  next.job.graduation = current.job.graduation
  next
}

// A 40 k6 seat reads well over its limit, and yet may be good already.
const bearing_seat = Job {
  feature: :shaft,
  lower: 40_002 * micron,
  upper: 40_018 * micron,
  reading: 40_028 * micron,
  part: in_celsius(:steel, 50, 10),
  micrometer: in_celsius(:tool_steel, 24, 1),
  shop: 2 * celsius,
}

// A 62 H7 bore reads within its limits, and will be too small when it's cool.
const housing = Job {
  feature: :bore,
  lower: 62_000 * micron,
  upper: 62_030 * micron,
  reading: 62_004 * micron,
  reading_doubt: 2 * micron,
  part: in_celsius(:aluminum, 38, 4),
  micrometer: in_celsius(:tool_steel, 22, 1),
  shop: celsius,
  half_life: 6,
}

// This one reads too large, and cools to size.
const bushing = Job {
  feature: :shaft,
  lower: 15_020 * tenth,
  upper: 15_030 * tenth,
  reading: 15_032 * tenth,
  reading_doubt: tenth / 2,
  part: in_fahrenheit(:bronze, 115, 10),
  micrometer: in_fahrenheit(:tool_steel, 72, 2),
  shop: 2 * fahrenheit,
  half_life: 5,
}

// This one was turned to the middle of its limits while it was hot.
const spindle = Job {
  feature: :shaft,
  lower: 19_994 * tenth,
  upper: 20_000 * tenth,
  reading: 19_997 * tenth,
  reading_doubt: tenth / 2,
  part: in_fahrenheit(:stainless, 120, 10),
  micrometer: in_fahrenheit(:tool_steel, 72, 2),
  shop: 2 * fahrenheit,
  half_life: 15,
}

// The part has cooled, but the micrometer has been in someone's hand.
const plug_gauge = Job {
  feature: :shaft,
  lower: 50_000 * micron,
  upper: 50_006 * micron,
  reading: 50_000 * micron,
  reading_doubt: micron / 2,
  part: Body { material: :tool_steel, warmth: celsius, leeway: celsius / 2 },
  micrometer: in_celsius(:tool_steel, 29, 4),
  shop: celsius,
}

fn in_celsius(material: Material, degrees: Int, leeway: Int) -> Body {
  Body { material, warmth: (degrees - 20) * celsius, leeway: leeway * celsius }
}

fn in_fahrenheit(material: Material, degrees: Int, leeway: Int) -> Body {
  Body { material, warmth: (degrees - 68) * fahrenheit, leeway: leeway * fahrenheit }
}

expect Example.all.map(example => example.sheet().verdict())
  == [:wait, :cut, :good, :spoiled, :too_close]
