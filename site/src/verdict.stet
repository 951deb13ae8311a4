// Decides what to do with a part.
import ./cooling { guess_matters }
import ./job { Job }
import ./readings { readings_agree, widest_gap }
import ./units { inch, micron, millimeter, notation }
import ./working { Band, band_of }

pub type Verdict =
  | good
  | cut
  | rough  // No last cut is sure yet, but there's plenty to take off.
  | wait
  | too_close  // To call, though the guess at the part's temperature has stopped mattering.
  | spoiled
  | disagree      // No one size lies in the bands of all her readings.
  | no_tolerance  // The limits are equal or crossed.

// A cut is printed to 0.0001 mm or 0.00001 in on the radius. The coarser of those moves the
// diameter this many nanometers, so with this much room there's a safe cut to print in either
// system.
const room_to_round = 2 * notation(:length, :imperial).digit

// A part is roughed if it has this much to spare on the diameter.
const plenty = 200 * micron

// The metal that's left on the diameter.
pub data Stock {
  // What has to come off, to bring the fullest size in the band to its limit.
  needed: Int,
  // What can come off, before the leanest size in the band passes its limit.
  allowed: Int,
}

// Whether taking this much off the diameter leaves the whole band within the limits.
pub fn Stock.allows(self, diameter: Int) -> Bool { @needed <= diameter <= @allowed }

pub fn stock_of(job: Job, band: Band) -> Stock {
  match job.feature {
    :shaft => Stock { needed: band.most - job.upper, allowed: band.least - job.lower }
    :bore => Stock { needed: job.lower - band.least, allowed: job.upper - band.most }
  }
}

// What has to come off, before even the leanest size in the band reaches the limits.
pub fn sure_excess(job: Job) -> Int { stock_of(job, band_of(job)).needed - band_of(job).width() }

// Whether the band is narrow enough for a cut to be sure of putting it between the limits.
pub fn band_fits(job: Job) -> Bool { band_of(job).width() + room_to_round <= job.tolerance() }

pub fn may_be_spoiled(job: Job) -> Bool {
  claim if job.feature == :shaft { result == (band_of(job).least < job.lower) }
  claim if job.feature == :bore { result == (band_of(job).most > job.upper) }

  stock_of(job, band_of(job)).allowed < 0
}

pub fn verdict_of(job: Job) -> Verdict {
  claim never panics
  spec sizes = band_of(job)
  claim (result == :no_tolerance) == (job.upper <= job.lower)
  claim (result == :disagree) == (job.lower < job.upper and not readings_agree(job))
  spec can_judge = job.lower < job.upper and readings_agree(job)
  claim (result == :good) == (can_judge and job.lower <= sizes.least and sizes.most <= job.upper)

  // A part is never given up while it could be good, or could be cut to size.
  spec is_lost = if job.feature == :shaft {
    sizes.most < job.lower
  } else {
    sizes.least > job.upper
  }

  claim (result == :spoiled) == (can_judge and is_lost)

  // She's never kept waiting for a guess that doesn't matter, or for a cut that's needed and safe.
  claim if result == :wait { guess_matters(job) }
  spec is_full = if job.feature == :shaft {
    sizes.least > job.upper
  } else {
    sizes.most < job.lower
  }

  spec has_room = sizes.most - sizes.least + 2 * inch / 100_000 <= job.upper - job.lower
  claim if can_judge and is_full and has_room { result == :cut }

  // Nor is she told to cut a part that waiting might show to be good, or to give up on waiting.
  claim if result == :cut and not is_full { not guess_matters(job) }
  claim if result == :too_close { not guess_matters(job) }

  // A roughing cut is for a part that's at least 0.2 mm off, and can't be given its last.
  spec has_plenty = if job.feature == :shaft {
    sizes.least - job.upper >= millimeter / 5
  } else {
    job.lower - sizes.most >= millimeter / 5
  }

  claim (result == :rough) == (can_judge and has_plenty and not has_room)

  // With those, this leaves just one verdict for every job.
  spec may_be_full = if job.feature == :shaft {
    sizes.most > job.upper
  } else {
    sizes.least < job.lower
  }

  claim (result == :cut)
    == (can_judge and has_room and (is_full or (may_be_full and not guess_matters(job))))

  if job.tolerance() <= 0 { return :no_tolerance }
  if widest_gap(job) is not none { return :disagree }
  band = band_of(job)
  stock = stock_of(job, band)
  if stock.allows(0) { return :good }
  if stock.allowed + band.width() < 0 { return :spoiled }

  // Where the part may be good already and waiting could show it, waiting beats a whisker of a cut.
  can_cut = stock.needed > 0 and band_fits(job)
  surely_needs_cut = sure_excess(job) > 0
  if can_cut and (surely_needs_cut or not guess_matters(job)) { return :cut }
  if sure_excess(job) >= plenty { return :rough }
  if guess_matters(job) { :wait } else { :too_close }
}
