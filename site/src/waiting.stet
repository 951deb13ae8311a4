import ./advice { the_wait }
import ./cooling { guess_matters }
import ./cooling_figure { CoolingFigure }
import ./number { Number }
import ./sheet { Sheet }
import ./working { doubt_from }

pub view Waiting(sheet: Sheet) {
  <section id="waiting">
    <aside class="note">
      "This is Newton’s law of cooling. The minutes are the roughest figure here, so trust a thermometer over the clock."
    </aside>
    <h2>"6. How far it must cool."</h2>
    <p>
      "The part starts at " <Number entry={:part_warmth} label="Starting temperature" stop=","/>
      " give or take " <Number entry={:part_leeway} label="Start, give or take" stop="."/>
      " The shop is at " <Number entry={:shop} stop=","/>
      " and the part gets halfway there every " <Number entry={:half_life} stop="."/>
      " The error in the guess is halved along with it."
    </p>
    <CoolingFigure sheet={sheet}/>
    <aside class="note">
      "The gauge maker’s rule of ten: measure ten times as finely as you mean to work."
    </aside>
    <p class="finding">{finding(sheet)}</p>
  </section>
}

fn finding(sheet: Sheet) -> Text {
  job = sheet.job
  rule = "A guess stops mattering when it spans only a tenth of the tolerance"
  if job.tolerance() <= 0 { return "{rule}, and these limits leave none." }

  (allowed, worth) =
    (sheet.length(job.tolerance() / 20), sheet.length(doubt_from(job, :part_guess)))
  outcome = if not guess_matters(job) {
    "So it has stopped mattering already."
  } else if sheet.verdict() == :wait {
    "So let the part {the_wait(sheet)}."
  } else if sheet.verdict() == :disagree {
    "To be rid of it, let the part {the_wait(sheet)}. But first find why the readings disagree."
  } else {
    "To be rid of it, let the part {the_wait(sheet)}. But the answer holds without waiting."
  }

  "{rule}, which here is ±\u{a0}{allowed}. This one is worth ±\u{a0}{worth}. {outcome}"
}
