// The page has to cope with any numbers that can be entered, however unlikely.
import json
import test_tabs { open_tab }

import ./advice { caution, early_look, headline, instruction, reason }
import ./examples { Example }
import ./gestures { open_saved }
import ./job { Body, Dial, Feature, Graduation, Job, Warmth, longest_half_life }
import ./numerals { read_numeral }
import ./reading_back { line, lines, word_after }
import ./samples { bronze, certain }
import ./sheet { Sheet }
import ./units { Units, notation }
import ./working { band_of, working_of }

// Generated readings nearly always disagree, which would hide every other verdict.
fn without_earlier(sheet: Sheet) -> Sheet {
  Sheet { ..sheet, job: Job { ..sheet.job, earlier: [] } }
}

// The instruction, with every space made a plain one.
fn plain_instruction(sheet: Sheet) -> Text { instruction(sheet).replace("\u{a0}", " ") }

// The number in a phrase such as "0.020 mm on the radius,", which ends with `noun`.
fn figure_for(said: Str, noun: Str) -> Text {
  (before, some(_)) = said.cut_text(" the {noun}") else panic("the sentence doesn't say")
  [.., figure, _unit, _on_or_off] = before.words().list() else panic("there's no figure")
  figure
}

test "every verdict can be put into words, and only a cut names one" (drawn: Sheet) {
  sheet = each(drawn, without_earlier(drawn))
  words =
    "{instruction(sheet)} {reason(sheet)} {caution(sheet) else ""} {early_look(sheet) else ""}"
  expect words.contains("on the diameter") == (sheet.verdict() is :cut | :rough)
}

test "the cut in the sentence is safe, and says which figure is which" (
  feature: Feature,
  units: Units,
  stock: u16,
  leeway: u8,
) {
  extra = (45_000 + 7 * Int(stock)) * if feature == :shaft { 1 } else { -1 }
  job = Job { ..certain, feature, reading: certain.reading + extra, part: bronze(20, leeway % 11) }
  said = plain_instruction(Sheet { job, units })
  lengths = notation(:length, units)
  diameter = lengths.read(figure_for(said, "diameter."))
  expect diameter > 0 and diameter == 2 * lengths.read(figure_for(said, "radius,"))
  change = if said.starts_with("Open ") { diameter } else { -diameter }
  expect job.lower <= band_of(job).least + change and band_of(job).most + change <= job.upper
}

test "a count comes to the cut in the sentence, and each figure there is safe" (
  feature: Feature,
  graduation: Graduation,
  stock: u16,
  leeway: u8,
) {
  extra = (45_000 + 7 * Int(stock)) * if feature == :shaft { 1 } else { -1 }
  (dial, sides) = each((Dial.diameter, 1), (Dial.radius, 2))
  part = bronze(20, leeway % 11)
  job = Job { ..certain, feature, reading: certain.reading + extra, part, dial, graduation }
  metric = plain_instruction(Sheet { job, units: :metric })
  imperial = plain_instruction(Sheet { job, units: :imperial })
  expect word_after(metric, "Feed") == word_after(imperial, "Feed")
  count = word_after(metric, "Feed")?.to_int() else {
    expect metric.contains(" coarse ") and imperial.contains(" coarse ")
    return
  }

  for (noun, times) in [("diameter.", 1), ("radius,", 2)] {
    // Both are in tenths of a nanometer, on the diameter.
    exact = read_numeral(figure_for(metric, noun), 6) * times * 10
    rounded = read_numeral(figure_for(imperial, noun), 6) * times * 254
    expect exact == count * graduation * sides * 10 and (rounded - exact).abs() < times * 2540
    for cut in [exact, rounded] {
      change = if feature == :bore { cut } else { -cut }
      expect 10 * job.lower <= 10 * band_of(job).least + change
      expect 10 * band_of(job).most + change <= 10 * job.upper
    }
  }
}

test "if she waits as long as she's told, the give or take that she's told has just been earned" (
  part: Body,
  shop: Warmth,
  half_life: HalfLife,
  tolerance: u16,
) {
  var job = Job { ..certain, part, shop, half_life }

  // With a limit at the likeliest size, she has to wait whenever the guess matters.
  job.lower = working_of(job).size
  job.upper = job.lower + 1 + tolerance + each(0, 16_000)
  sheet = Sheet { job, units: each(Units.all) }
  said = plain_instruction(sheet)
  told = notation(:degrees, sheet.units).read(word_after(said, "of") else return)
  time = word_after(said, "roughly")?.to_float() else panic("the sentence doesn't say")
  minutes_in_each = if said.contains(" hours. ") { 60.0 } else { 1.0 }
  expect leeway_after(job, time * minutes_in_each) <= F64(told)
  expect leeway_after(job, (time - 1.0) * minutes_in_each) > F64(told)
}

type HalfLife = Int where 1 <= it <= 600

fn leeway_after(job: Job, minutes: F64) -> F64 {
  F64(job.part.leeway) / (2.0).pow(minutes / F64(job.half_life))
}

test "the page draws any sheet, and its sums agree with the rules'" (drawn: Sheet) with test_tabs {
  set_time_limit(300s)
  sheet = each(drawn, without_earlier(drawn))
  tab = open_saved(json.encode(sheet))
  band = band_of(sheet.job)
  ends = [sheet.length(band.least, rounding: :down), sheet.length(band.most, rounding: :up)]
  expect lines(tab, "#doubts b") == ends.map(end => end.replace("\u{a0}", " "))
  expect line(tab, ".headline") == headline(sheet.verdict(), sheet.job.feature)
  expect line(tab, ".conclusion") == line(tab, ".headline, .advice p")
  expect lines(tab, "figcaption b") == ["Fig. 1.", "Fig. 2."]
  expect lines(tab, "#earlier button").size == sheet.job.earlier.size
  expect lines(tab, "#forecast").is_empty() == (sheet.verdict() is :no_tolerance | :disagree)
}

test "the page survives someone who presses things at random" with test_tabs {
  set_time_limit(300s)
  open_tab("/").run_random_steps(60)
}

test "however slowly the part cools, no figure in the answer has a comma that she could retype" {
  var sheet = Example.bearing_seat.sheet()
  sheet.units = each(Units.all)
  sheet.job.reading = each(40_024_000, 40_026_000, 40_900_000)
  for half_life in 1..=longest_half_life {
    sheet.job.half_life = half_life
    said =
      "{instruction(sheet)} {reason(sheet)} {caution(sheet) else ""} {early_look(sheet) else ""}"
    expect said.words().list().filter(word => word.cut(',').1?.is_empty() == false) == []
  }
}
