import ./job { Job }
import ./units { Units }
import ./verdict { Verdict, cut_for, verdict_of }

// A job, and the units that it's being read in.
pub data Sheet { job: Job, units: Units }

pub fn Sheet.verdict(self) -> Verdict { verdict_of(@job) }

pub fn Sheet.switch_to(edit self, units: Units) {
  claim @units == units and identical(@job, old @job)
  claim @verdict() == old @verdict()

  @units = units
}
