// Decides what to do with a part, and what cut to take.
import ./cooling { guess_matters }
import ./job { Dial, Graduation, Job, greatest_diameter }
import ./readings { readings_agree, widest_gap }
import ./units { Units, inch, is_exact_in, micron, millimeter, notation, tenth }
import ./working { Band, band_of }

pub type Verdict =
  | good
  | cut
  | rough  // No last cut is sure yet, but there's plenty to take off.
  | wait
  | too_close  // To call, though the guess at the part's temperature has stopped mattering.
  | spoiled
  | disagree      // No one size lies in the bands of all her readings.
  | no_tolerance  // The limits are equal or crossed.

// A cut is printed to 0.0001 mm or 0.00001 in on the radius. The coarser of those moves the
// diameter this many nanometers, so with this much room there's a safe cut to print in either
// system.
const room_to_round = 2 * 254

// A part is roughed if it has this much to spare on the diameter, and is left with this much.
const plenty = 200 * micron
const left_for_last_cut = 100 * micron

// A roughing cut is a multiple of this, on the diameter.
table roughing_step(units: Units) -> Int {
  :metric   => 10 * micron
  :imperial => 10 * tenth
}

// The metal that's left on the diameter.
data Stock {
  // What has to come off, to bring the fullest size in the band to its limit.
  needed: Int,
  // What can come off, before the leanest size in the band passes its limit.
  allowed: Int,
}

fn stock_of(job: Job, band: Band) -> Stock {
  match job.feature {
    :shaft => Stock { needed: band.most - job.upper, allowed: band.least - job.lower }
    :bore => Stock { needed: job.lower - band.least, allowed: job.upper - band.most }
  }
}

// What has to come off, before even the leanest size in the band reaches the limits.
fn sure_excess(job: Job) -> Int { stock_of(job, band_of(job)).needed - band_of(job).width() }

// Whether the band is narrow enough for a cut to be sure of putting it between the limits.
pub fn band_fits(job: Job) -> Bool { band_of(job).width() + room_to_round <= job.tolerance() }

pub fn may_be_spoiled(job: Job) -> Bool {
  claim if job.feature == :shaft { result == (band_of(job).least < job.lower) }
  claim if job.feature == :bore { result == (band_of(job).most > job.upper) }

  stock_of(job, band_of(job)).allowed < 0
}

pub fn verdict_of(job: Job) -> Verdict {
  claim never panics
  spec sizes = band_of(job)
  claim (result == :no_tolerance) == (job.upper <= job.lower)
  claim (result == :disagree) == (job.lower < job.upper and not readings_agree(job))
  spec can_judge = job.lower < job.upper and readings_agree(job)
  claim (result == :good) == (can_judge and job.lower <= sizes.least and sizes.most <= job.upper)

  // A part is never given up while it could be good, or could be cut to size.
  spec is_lost = if job.feature == :shaft {
    sizes.most < job.lower
  } else {
    sizes.least > job.upper
  }

  claim (result == :spoiled) == (can_judge and is_lost)

  // She's never kept waiting for a guess that doesn't matter, or for a cut that's needed and safe.
  claim if result == :wait { guess_matters(job) }
  spec is_full = if job.feature == :shaft {
    sizes.least > job.upper
  } else {
    sizes.most < job.lower
  }

  spec has_room = sizes.most - sizes.least + 2 * inch / 100_000 <= job.upper - job.lower
  claim if can_judge and is_full and has_room { result == :cut }

  // Nor is she told to cut a part that waiting might show to be good, or to give up on waiting.
  claim if result == :cut and not is_full { not guess_matters(job) }
  claim if result == :too_close { not guess_matters(job) }

  // A roughing cut is for a part that's at least 0.2 mm off, and can't be given its last.
  spec has_plenty = if job.feature == :shaft {
    sizes.least - job.upper >= millimeter / 5
  } else {
    job.lower - sizes.most >= millimeter / 5
  }

  claim (result == :rough) == (can_judge and has_plenty and not has_room)

  // With those, this leaves just one verdict for every job.
  spec may_be_full = if job.feature == :shaft {
    sizes.most > job.upper
  } else {
    sizes.least < job.lower
  }

  claim (result == :cut)
    == (can_judge and has_room and (is_full or (may_be_full and not guess_matters(job))))

  if job.tolerance() <= 0 { return :no_tolerance }
  if widest_gap(job) is not none { return :disagree }
  band = band_of(job)
  stock = stock_of(job, band)
  if stock.needed <= 0 <= stock.allowed { return :good }
  if stock.allowed + band.width() < 0 { return :spoiled }

  // Where the part may be good already and waiting could show it, waiting beats a whisker of a cut.
  can_cut = stock.needed > 0 and band_fits(job)
  surely_needs_cut = sure_excess(job) > 0
  if can_cut and (surely_needs_cut or not guess_matters(job)) { return :cut }
  if sure_excess(job) >= plenty { return :rough }
  if guess_matters(job) { :wait } else { :too_close }
}

// The tool moves by the radius, and the metal comes off both sides.
pub data Cut {
  radius: Int where 0 < it <= greatest_diameter,
  // It has a count only if it ends on a line of her dial.
  graduations: Int? = none,
}

pub fn Cut.diameter(self) -> Int { 2 * @radius }

// The cut that she's told to take, of either kind.
pub fn cut_for(job: Job, units: Units) -> Cut? {
  claim never panics
  claim (result is not none) == (verdict_of(job) is :cut | :rough)
  claim if dialed_cut(job) is some(dialed) {
    result == dialed
  } else {
    result == last_cut(job, units) or result == roughing_cut(job, units)
  }

  claim if result is some(cut) { is_sound(job, 2 * cut.radius) }

  if dialed_cut(job) is some(cut) { return cut }
  if verdict_of(job) == :rough { roughing_cut(job, units) } else { last_cut(job, units) }
}

// The cut in whole graduations of her dial. It's none if no count would be safe.
pub fn dialed_cut(job: Job) -> Cut? {
  claim never panics
  claim if job.dial == :not_given { result is none }
  claim if job.dial != :not_given and result is none {
    every count: Int { not is_sound(job, fed(job, count)) }
  }

  claim if result is some(cut) {
    cut.graduations is some(count)
      and 2 * cut.radius == fed(job, count)
      and is_sound(job, fed(job, count))
  }

  claim if verdict_of(job) == :cut and result?.graduations is some(count) {
    every other: Int {
      if other < count {
        off_middle(job, fed(job, count)) < off_middle(job, fed(job, other))
      } else {
        off_middle(job, fed(job, count)) <= off_middle(job, fed(job, other))
      }
    }
  }

  claim if verdict_of(job) == :rough and result?.graduations is some(count) {
    not leaves_enough(job, fed(job, count + 1))
  }

  step = try job.dial_step()
  stock = stock_of(job, band_of(job))
  count = match verdict_of(job) {
    // This is the nearest to the middle of the safe cuts, and the fewer in a tie.
    :cut => (stock.needed + stock.allowed + step - 1) / (2 * step)
    :rough => (sure_excess(job) - left_for_last_cut) / step
    else => return none
  }

  if not is_safe(job, count * step) { return none }
  Cut { radius: count * step / 2, graduations: count }
}

// What comes off the diameter, if she feeds this many graduations.
pub spec fn fed(job: Job, count: Int) -> Int {
  if job.dial == :radius { 2 * (count * job.graduation) } else { count * job.graduation }
}

// The band's ends, after this cut on the diameter.
spec fn ends_after(job: Job, diameter: Int) -> (Int, Int) {
  match job.feature {
    :shaft => (band_of(job).least - diameter, band_of(job).most - diameter)
    :bore => (band_of(job).least + diameter, band_of(job).most + diameter)
  }
}

// Twice the distance from the band's middle to the limits', after this cut on the diameter.
spec fn off_middle(job: Job, diameter: Int) -> Int {
  (least, most) = ends_after(job, diameter)
  (least + most - job.lower - job.upper).abs()
}

// Whether a cut on the diameter removes metal, and leaves the band where the verdict promises to.
spec fn is_sound(job: Job, diameter: Int) -> Bool {
  (least, most) = ends_after(job, diameter)
  diameter > 0 and match verdict_of(job) {
    :cut => job.lower <= least and most <= job.upper
    :rough => leaves_enough(job, diameter)
    else => false
  }
}

// Whether a cut on the diameter does what the verdict asks of it.
fn is_safe(job: Job, diameter: Int) -> Bool {
  if verdict_of(job) == :rough { return 0 < diameter <= sure_excess(job) - left_for_last_cut }
  stock = stock_of(job, band_of(job))
  stock.needed <= diameter <= stock.allowed
}

// The lengths that are printed for a cut.
pub data StatedCut { diameter: Int, radius: Int }

// Only a metric dial's cut has to be rounded, and only in inches. She may go by either figure, so
// each has to be safe too.
pub fn stated_cut(job: Job, units: Units, cut: Cut) -> StatedCut {
  require cut_for(job, units) == cut
  claim never panics
  claim is_exact_in(units, result.diameter) and is_exact_in(units, result.radius)

  // A graduation in inches is a multiple of their last digit.
  spec digit_in_inches = inch / 100_000
  claim if units == :metric or cut.graduations is none or job.graduation % digit_in_inches == 0 {
    result.diameter == 2 * cut.radius and result.radius == cut.radius
  }

  claim (result.diameter - 2 * cut.radius).abs() < digit_in_inches
  claim (result.radius - cut.radius).abs() < digit_in_inches
  claim is_sound(job, result.diameter) and is_sound(job, 2 * result.radius)

  if is_exact_in(units, cut.radius) {
    return StatedCut { diameter: cut.diameter(), radius: cut.radius }
  }

  digit = notation(:length, units).digit
  StatedCut {
    diameter: safe_multiple(job, cut.diameter(), digit),
    radius: safe_multiple(job, cut.diameter(), 2 * digit) / 2,
  }
}

// The multiple of `step` that's nearest to a cut on the diameter, or if that one isn't safe, the
// one on its other side.
fn safe_multiple(job: Job, diameter: Int, step: Int) -> Int {
  below = diameter / step * step
  (nearer, farther) = if 2 * (diameter - below) < step {
    (below, below + step)
  } else {
    (below + step, below)
  }

  if is_safe(job, nearer) { nearer } else { farther }
}

// The largest round cut that leaves enough for the last.
pub fn roughing_cut(job: Job, units: Units) -> Cut? {
  claim never panics
  claim (result is not none) == (verdict_of(job) == :rough)
  claim if result is some(cut) { cut.radius % notation(:length, units).digit == 0 }

  spec step = if units == :metric { millimeter / 100 } else { inch / 1000 }
  claim if result is some(cut) {
    2 * cut.radius % step == 0
      and leaves_enough(job, 2 * cut.radius)
      and not leaves_enough(job, 2 * cut.radius + step)
  }

  if verdict_of(job) != :rough { return none }
  steps = (sure_excess(job) - left_for_last_cut) / roughing_step(units)
  Cut { radius: steps * roughing_step(units) / 2 }
}

// Whether the whole band is still 0.1 mm outside the limits, after this cut on the diameter.
spec fn leaves_enough(job: Job, diameter: Int) -> Bool {
  match job.feature {
    :shaft => band_of(job).least - diameter >= job.upper + millimeter / 10
    :bore => band_of(job).most + diameter <= job.lower - millimeter / 10
  }
}

// The cut that brings the band nearest to the middle of the limits, in a round number of `units`.
pub fn last_cut(job: Job, units: Units) -> Cut? {
  claim never panics
  claim (result is not none) == (verdict_of(job) == :cut)

  // It's printed without rounding, so the cut that she reads is the one that's proved safe.
  claim if result is some(cut) { cut.radius % notation(:length, units).digit == 0 }

  // Whatever size the part really is, the cut removes metal and leaves it within the limits.
  claim if result is some(cut) {
    every size in band_of(job).least..=band_of(job).most {
      match job.feature {
        :shaft => cut.radius > 0 and job.lower <= size - 2 * cut.radius <= job.upper
        :bore => cut.radius > 0 and job.lower <= size + 2 * cut.radius <= job.upper
      }
    }
  }

  // It aims at the middle of the limits, and misses by at most 0.001 mm or 0.0001 in.
  claim if result is some(cut) {
    after = band_after(job, cut)
    miss = if units == :metric { micron } else { tenth }
    (after.least + after.most - job.lower - job.upper).abs() <= 2 * miss
  }

  if verdict_of(job) != :cut { return none }
  stock = stock_of(job, band_of(job))
  lengths = notation(:length, units)
  round = stock.middle_radius(lengths.notch * lengths.digit)
  is_safe = stock.needed <= 2 * round <= stock.allowed
  Cut { radius: if is_safe { round } else { stock.middle_radius(lengths.digit) } }
}

// The multiple of `step` that's nearest to the middle of the safe cuts, on the radius.
fn Stock.middle_radius(self, step: Int) -> Int {
  (@needed + @allowed + 2 * step) / (4 * step) * step
}

pub fn band_after(job: Job, cut: Cut) -> Band {
  claim never panics
  spec before = band_of(job)
  claim result.most - result.least == before.most - before.least
  claim if job.feature == :shaft { before.least - result.least == 2 * cut.radius }
  claim if job.feature == :bore { result.least - before.least == 2 * cut.radius }

  band = band_of(job)
  change = if job.feature == :shaft { -cut.diameter() } else { cut.diameter() }
  Band { least: band.least + change, most: band.most + change }
}

pub proof fn band_after_the_cut_is_good(job: Job, units: Units) {
  claim if verdict_of(job) == :cut and cut_for(job, units) is some(cut) {
    job.lower <= band_after(job, cut).least and band_after(job, cut).most <= job.upper
  }
}

// Whatever size the part really is, roughing removes metal, and leaves 0.1 mm for the last cut.
pub proof fn roughing_never_spoils_a_part(job: Job, units: Units, size: Int) {
  require verdict_of(job) == :rough, band_of(job).least <= size <= band_of(job).most

  claim cut_for(job, units) is some(cut) and cut.radius > 0 and match job.feature {
    :shaft => size - 2 * cut.radius - job.upper >= millimeter / 10
    :bore => job.lower - (size + 2 * cut.radius) >= millimeter / 10
  }
}

// However wide the band is, she's never left without a cut while there's plenty to take off.
pub proof fn plenty_left_on_is_cut(job: Job, units: Units) {
  require job.lower < job.upper, readings_agree(job)
  require match job.feature {
    :shaft => band_of(job).least >= job.upper + 200 * micron
    :bore => band_of(job).most <= job.lower - 200 * micron
  }

  claim cut_for(job, units) is not none
}

// However coarse her dial is, a count that she's given is the cut, and the same in either unit.
pub proof fn count_comes_to_the_cut(job: Job, units: Units, other_units: Units) {
  claim if cut_for(job, units) is some(cut) and cut.graduations is some(count) {
    cut_for(job, other_units) == cut and count > 0 and match job.dial {
      :not_given => false
      :diameter => count * job.graduation == 2 * cut.radius
      :radius => count * job.graduation == cut.radius
    }
  }
}

pub proof fn dial_only_rounds_the_cut(job: Job, units: Units, dial: Dial, graduation: Graduation) {
  spec other = Job { ..job, dial, graduation }
  claim band_of(other) == band_of(job)
  claim verdict_of(other) == verdict_of(job)

  // Where there's no count, the cut is the one that takes no notice of a dial.
  claim if dial == :not_given or cut_for(other, units)?.graduations is none {
    cut_for(other, units)
      == if verdict_of(job) == :rough { roughing_cut(job, units) } else { last_cut(job, units) }
  }
}

pub proof fn agreeing_readings_change_nothing(job: Job, units: Units) {
  require readings_agree(job)

  spec alone = Job { ..job, earlier: [] }
  claim band_of(job) == band_of(alone)
  claim verdict_of(job) == verdict_of(alone)
  claim cut_for(job, units) == cut_for(alone, units)
}
