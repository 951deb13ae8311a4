import ./samples { certain }

test "a typed number is refused with the reason, in her own units" {
  expect Entry.reading.read(:metric, "forty") fails Refusal { reason: "Type a number" }
  expect Entry.half_life.read(:metric, "2.5") fails Refusal { reason: "Type a whole number" }
  expect Entry.shop.read(:metric, "20.25") fails Refusal { reason: "Use at most 1 decimal place" }
  expect Entry.shop.read(:imperial, each("-4.1", "392.1")) fails Refusal {
    reason: "Type a number from −4 to 392 °F",
  }

  expect Entry.lower.read(:imperial, "0") fails Refusal {
    reason: "Type a number from 0.00394 to 39.37007 in",
  }
}

test "both ends of the range that a refusal names can be typed" (entry: Entry, units: Units) {
  written = entry.notation(units)
  var job = certain
  for end in [
    written.short(entry.least, rounding: :up),
    written.short(entry.most, rounding: :down),
  ] {
    entry.put(edit job, entry.read(units, end))
    expect written.short(entry.value_in(job)) == end
  }
}

test "a nudge goes the way that it's pushed, until the range ends" (
  start: Job,
  entry: Entry,
  units: Units,
  notches: i16,
) {
  var job = copy start
  before = entry.value_in(job)
  entry.nudge(edit job, units, notches)
  end = if notches > 0 { entry.most } else { entry.least }
  expect (entry.value_in(job) - before).sign()
    == if before == end { 0 } else { Int(notches).sign() }
}
