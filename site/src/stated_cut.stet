// Gives the figures that are printed for a cut, which her units may not be able to write exactly.
import ./cut { Cut, cut_for, is_safe, is_sound }
import ./job { Job }
import ./units { Units, inch, is_exact_in, notation }

// The lengths that are printed for a cut.
pub data StatedCut { diameter: Int, radius: Int }

// Only a metric dial's cut has to be rounded, and only in inches. She may go by either figure, so
// each has to be safe too.
pub fn stated_cut(job: Job, units: Units, cut: Cut) -> StatedCut {
  require cut_for(job, units) == cut
  claim never panics
  claim is_exact_in(units, result.diameter) and is_exact_in(units, result.radius)

  // A graduation in inches is a multiple of their last digit.
  spec digit_in_inches = inch / 100_000
  claim if units == :metric or cut.graduations is none or job.graduation % digit_in_inches == 0 {
    result.diameter == 2 * cut.radius and result.radius == cut.radius
  }

  claim (result.diameter - 2 * cut.radius).abs() < digit_in_inches
  claim (result.radius - cut.radius).abs() < digit_in_inches
  claim is_sound(job, result.diameter) and is_sound(job, 2 * result.radius)

  if is_exact_in(units, cut.radius) {
    return StatedCut { diameter: cut.diameter(), radius: cut.radius }
  }

  digit = notation(:length, units).digit
  StatedCut {
    diameter: safe_multiple(job, cut.diameter(), digit),
    radius: safe_multiple(job, cut.diameter(), 2 * digit) / 2,
  }
}

// The multiple of `step` that's nearest to a cut on the diameter, or if that one isn't safe, the
// one on its other side.
fn safe_multiple(job: Job, diameter: Int, step: Int) -> Int {
  below = diameter / step * step
  (nearer, farther) = if 2 * (diameter - below) < step {
    (below, below + step)
  } else {
    (below + step, below)
  }

  if is_safe(job, nearer) { nearer } else { farther }
}
