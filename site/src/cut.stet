// Chooses the cut that a verdict calls for, which is a last cut or a roughing one. Either is
// *counted* in graduations of her dial if it can be. Otherwise it's a round number of her units.
import ./job { Dial, Graduation, Job, greatest_diameter }
import ./readings { readings_agree }
import ./units { Units, inch, micron, millimeter, notation, tenth }
import ./verdict { Stock, stock_of, sure_excess, verdict_of }
import ./working { Band, band_of }

// Roughing leaves this much on the diameter.
const left_for_last_cut = 100 * micron

// The most that roughing may take off the diameter.
fn room_for_roughing(job: Job) -> Int { sure_excess(job) - left_for_last_cut }

// A roughing cut is a multiple of this, on the diameter.
table roughing_step(units: Units) -> Int {
  :metric   => 10 * micron
  :imperial => 10 * tenth
}

// The tool moves by the radius, and the metal comes off both sides.
pub data Cut {
  radius: Int where 0 < it <= greatest_diameter,
  // It has a count only if it ends on a line of her dial.
  graduations: Int? = none,
}

pub fn Cut.diameter(self) -> Int { 2 * @radius }

// The cut that she's told to take, of either kind.
pub fn cut_for(job: Job, units: Units) -> Cut? {
  claim never panics
  claim (result is not none) == (verdict_of(job) is :cut | :rough)
  claim if counted_cut(job) is some(counted) {
    result == counted
  } else {
    result == uncounted_last_cut(job, units) or result == uncounted_roughing_cut(job, units)
  }

  claim if result is some(cut) { is_sound(job, 2 * cut.radius) }

  if counted_cut(job) is some(cut) { return cut }
  if verdict_of(job) == :rough {
    uncounted_roughing_cut(job, units)
  } else {
    uncounted_last_cut(job, units)
  }
}

// The cut in whole graduations of her dial. It's none if no count would be safe.
pub fn counted_cut(job: Job) -> Cut? {
  claim never panics
  claim if job.dial == :not_given { result is none }
  claim if job.dial != :not_given and result is none {
    every count: Int { not is_sound(job, fed(job, count)) }
  }

  claim if result is some(cut) {
    cut.graduations is some(count)
      and 2 * cut.radius == fed(job, count)
      and is_sound(job, fed(job, count))
  }

  claim if verdict_of(job) == :cut and result?.graduations is some(count) {
    every other: Int {
      if other < count {
        off_middle(job, fed(job, count)) < off_middle(job, fed(job, other))
      } else {
        off_middle(job, fed(job, count)) <= off_middle(job, fed(job, other))
      }
    }
  }

  claim if verdict_of(job) == :rough and result?.graduations is some(count) {
    not leaves_enough(job, fed(job, count + 1))
  }

  step = try job.dial_step()
  stock = stock_of(job, band_of(job))
  count = match verdict_of(job) {
    // This is the nearest to the middle of the safe cuts, and the fewer in a tie.
    :cut => (stock.needed + stock.allowed + step - 1) / (2 * step)
    :rough => room_for_roughing(job) / step
    else => return none
  }

  if not is_safe(job, count * step) { return none }
  Cut { radius: count * step / 2, graduations: count }
}

// The cut that brings the band nearest to the middle of the limits, in a round number of `units`.
pub fn uncounted_last_cut(job: Job, units: Units) -> Cut? {
  claim never panics
  claim (result is not none) == (verdict_of(job) == :cut)

  // It's printed without rounding, so the cut that she reads is the one that's proved safe.
  claim if result is some(cut) { cut.radius % notation(:length, units).digit == 0 }

  // Whatever size the part really is, the cut removes metal and leaves it within the limits.
  claim if result is some(cut) {
    every size in band_of(job).least..=band_of(job).most {
      match job.feature {
        :shaft => cut.radius > 0 and job.lower <= size - 2 * cut.radius <= job.upper
        :bore => cut.radius > 0 and job.lower <= size + 2 * cut.radius <= job.upper
      }
    }
  }

  // It aims at the middle of the limits, and misses by at most 0.001 mm or 0.0001 in.
  claim if result is some(cut) {
    after = band_after(job, cut)
    miss = if units == :metric { micron } else { tenth }
    (after.least + after.most - job.lower - job.upper).abs() <= 2 * miss
  }

  if verdict_of(job) != :cut { return none }
  stock = stock_of(job, band_of(job))
  lengths = notation(:length, units)
  round = middle_radius(stock, lengths.notch * lengths.digit)
  Cut { radius: if stock.allows(2 * round) { round } else { middle_radius(stock, lengths.digit) } }
}

// The multiple of `step` that's nearest to the middle of the safe cuts, on the radius.
fn middle_radius(stock: Stock, step: Int) -> Int {
  (stock.needed + stock.allowed + 2 * step) / (4 * step) * step
}

// The largest round cut that leaves enough for the last.
pub fn uncounted_roughing_cut(job: Job, units: Units) -> Cut? {
  claim never panics
  claim (result is not none) == (verdict_of(job) == :rough)
  claim if result is some(cut) { cut.radius % notation(:length, units).digit == 0 }

  spec step = if units == :metric { millimeter / 100 } else { inch / 1000 }
  claim if result is some(cut) {
    2 * cut.radius % step == 0
      and leaves_enough(job, 2 * cut.radius)
      and not leaves_enough(job, 2 * cut.radius + step)
  }

  if verdict_of(job) != :rough { return none }
  steps = room_for_roughing(job) / roughing_step(units)
  Cut { radius: steps * roughing_step(units) / 2 }
}

// Whether a cut on the diameter does what the verdict asks of it.
pub fn is_safe(job: Job, diameter: Int) -> Bool {
  if verdict_of(job) == :rough { return 0 < diameter <= room_for_roughing(job) }
  stock_of(job, band_of(job)).allows(diameter)
}

pub fn band_after(job: Job, cut: Cut) -> Band {
  claim never panics
  spec before = band_of(job)
  claim result.most - result.least == before.most - before.least
  claim if job.feature == :shaft { before.least - result.least == 2 * cut.radius }
  claim if job.feature == :bore { result.least - before.least == 2 * cut.radius }

  band = band_of(job)
  change = if job.feature == :shaft { -cut.diameter() } else { cut.diameter() }
  Band { least: band.least + change, most: band.most + change }
}

// What comes off the diameter, if she feeds this many graduations.
spec fn fed(job: Job, count: Int) -> Int {
  if job.dial == :radius { 2 * (count * job.graduation) } else { count * job.graduation }
}

// The band's ends, after this cut on the diameter.
spec fn ends_after(job: Job, diameter: Int) -> (Int, Int) {
  match job.feature {
    :shaft => (band_of(job).least - diameter, band_of(job).most - diameter)
    :bore => (band_of(job).least + diameter, band_of(job).most + diameter)
  }
}

// Twice the distance from the band's middle to the limits', after this cut on the diameter.
spec fn off_middle(job: Job, diameter: Int) -> Int {
  (least, most) = ends_after(job, diameter)
  (least + most - job.lower - job.upper).abs()
}

// Whether a cut on the diameter removes metal, and leaves the band where the verdict promises to.
pub spec fn is_sound(job: Job, diameter: Int) -> Bool {
  (least, most) = ends_after(job, diameter)
  diameter > 0 and match verdict_of(job) {
    :cut => job.lower <= least and most <= job.upper
    :rough => leaves_enough(job, diameter)
    else => false
  }
}

// Whether the whole band is still 0.1 mm outside the limits, after this cut on the diameter.
spec fn leaves_enough(job: Job, diameter: Int) -> Bool {
  match job.feature {
    :shaft => band_of(job).least - diameter >= job.upper + millimeter / 10
    :bore => band_of(job).most + diameter <= job.lower - millimeter / 10
  }
}

// `cut_for` claims that a cut puts the band's two ends where they should be. This adds that those
// are the ends that she's shown, and that the part is between them, whatever size it really is.
pub proof fn band_after_holds_the_part(job: Job, cut: Cut, size: Int) {
  require band_of(job).least <= size <= band_of(job).most

  spec shown = band_after(job, cut)
  claim (shown.least, shown.most) == ends_after(job, 2 * cut.radius)
  claim match job.feature {
    :shaft => shown.least <= size - 2 * cut.radius <= shown.most
    :bore => shown.least <= size + 2 * cut.radius <= shown.most
  }
}

// However wide the band is, she's never left without a cut while there's plenty to take off.
pub proof fn plenty_left_on_is_cut(job: Job, units: Units) {
  require job.lower < job.upper, readings_agree(job)
  require match job.feature {
    :shaft => band_of(job).least >= job.upper + 200 * micron
    :bore => band_of(job).most <= job.lower - 200 * micron
  }

  claim cut_for(job, units) is not none
}

// However coarse her dial is, a count that she's given is the cut, and the same in either unit.
pub proof fn count_comes_to_the_cut(job: Job, units: Units, other_units: Units) {
  claim if cut_for(job, units) is some(cut) and cut.graduations is some(count) {
    cut_for(job, other_units) == cut and count > 0 and match job.dial {
      :not_given => false
      :diameter => count * job.graduation == 2 * cut.radius
      :radius => count * job.graduation == cut.radius
    }
  }
}

pub proof fn dial_only_rounds_the_cut(job: Job, units: Units, dial: Dial, graduation: Graduation) {
  spec other = Job { ..job, dial, graduation }
  claim band_of(other) == band_of(job)
  claim verdict_of(other) == verdict_of(job)

  // Where there's no count, the cut is the one that takes no notice of a dial.
  claim if dial == :not_given or cut_for(other, units)?.graduations is none {
    cut_for(other, units)
      == if verdict_of(job) == :rough {
        uncounted_roughing_cut(job, units)
      } else {
        uncounted_last_cut(job, units)
      }
  }
}

pub proof fn agreeing_readings_change_nothing(job: Job, units: Units) {
  require readings_agree(job)

  spec alone = Job { ..job, earlier: [] }
  claim band_of(job) == band_of(alone)
  claim verdict_of(job) == verdict_of(alone)
  claim cut_for(job, units) == cut_for(alone, units)
}
