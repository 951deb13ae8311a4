import ./job { Body, Dial, Feature, Job }
import ./units { celsius, micron, millimeter }

// A shaft that's exactly on size, and about which nothing is in doubt. Its limits are 20 µm either
// side of 100 mm, and it grows 1.8 µm for each °C.
pub const certain = Job {
  feature: :shaft,
  lower: 100 * millimeter - 20 * micron,
  upper: 100 * millimeter + 20 * micron,
  reading: 100 * millimeter,
  reading_doubt: 0,
  part: bronze(20, 0),
  micrometer: tool_steel(20, 0),
  rate_doubt_percent: 0,
}

// These take a temperature and its give or take, in °C.
pub fn bronze(degrees: Int, leeway: Int) -> Body {
  Body { material: :bronze, warmth: (degrees - 20) * celsius, leeway: leeway * celsius }
}

pub fn tool_steel(degrees: Int, leeway: Int) -> Body {
  Body { ..bronze(degrees, leeway), material: :tool_steel }
}

// A part whose band is centered `offset` µm from the middle of limits of ±20 µm. Each degree of
// `leeway` adds 1.8 µm to each end, and the guess matters from 2 degrees up.
pub fn off_center(feature: Feature, offset: Int, leeway: Int) -> Job {
  (lower, upper) = (certain.lower - offset * micron, certain.upper - offset * micron)
  Job { ..certain, feature, lower, upper, part: bronze(20, leeway) }
}

pub fn dialed(job: Job, dial: Dial, microns: Int) -> Job {
  Job { ..job, dial, graduation: microns * micron }
}
