// How the page tests name a field.
import test_tabs { css }

// The blue number, with its unit, whose label starts with these words.
pub fn entry(field: Str) -> Text { css(".entry:has([aria-label^=\"{field}\"])") }

pub const graduation_field = "One graduation (mm)"
pub const minutes_since = "Minutes since the present reading (min)"

// `what` is "the part", "the micrometer", or what a row of Table I is for.
pub fn rate_of(what: Str, per: Str = "°C") -> Text {
  "Approximate rate of {what} (millionths per {per})"
}

pub const part_rate = rate_of("the part")
pub const micrometer_rate = rate_of("the micrometer")
