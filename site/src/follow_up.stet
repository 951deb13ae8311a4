// The buttons by the answer, and the dialog that each opens.
import widgets/dialog

import ./desk
import ./field_events { is_at_focus, replay_of }
import ./form { FollowUp, Form, Question }
import ./readings { can_measure_again }
import ./sheet { Sheet }

pub view FollowUps() {
  var asking: FollowUp? = none

  fn ask(follow_up: FollowUp) {
    desk.notice(:other_change)
    @asking = follow_up
  }

  <div class="follow-ups">
    for follow_up in FollowUp.all {
      <button
        disabled={follow_up == :measure_again and not can_measure_again(desk.sheet.job)}
        on.click={ask(follow_up)}
      >
        {follow_up.title}
      </button>
    }
    <NoRoom/>
  </div>
  if @asking is some(follow_up) {
    <dialog.Dialog aria-labelledby="follow-up-title" on.close={@asking = none}>
      // Another tab may switch the units, and what she has typed was meant for the old.
      <Questions key={desk.sheet.units} follow_up={follow_up} on.close={@asking = none}/>
    </dialog.Dialog>
  }
}

view NoRoom() {
  if not can_measure_again(desk.sheet.job) {
    <p class="no-room">
      "There are eight earlier readings. Strike one out before measuring again."
    </p>
  }
}

view Questions(follow_up: FollowUp, on.close) {
  var filled = Form { follow_up, units: desk.sheet.units }

  <form on.submit={if desk.confirm(@filled) { on.close() }}>
    <h2 id="follow-up-title">"{follow_up.title}."</h2>
    if follow_up == :measure_again { <Supposed sheet={desk.sheet}/> }
    for question in follow_up.questions() { <Field question={question} filled={edit @filled}/> }
    if follow_up == :measure_again { <NoRoom/> }
    <footer>
      <button type="button" on.click={on.close()}>"Cancel"</button>
      <button disabled={@filled.outcome(desk.sheet) is none}>"Confirm"</button>
    </footer>
  </form>
}

// The page can't know whether these figures are right, and wrong ones can pass a bad part.
view Supposed(sheet: Sheet) {
  job = sheet.job
  micrometer = sheet.guess(job.micrometer.warmth, job.micrometer.leeway)

  <p class="supposed">
    "The part is taken to go halfway to the shop’s {sheet.amount(:temperature, job.shop)} every "
    "{job.half_life.with_noun("minute", "minutes")}. If that is wrong, cancel and correct step 6 first."
  </p>
  <p class="supposed">
    "The micrometer is taken to be still at "
    <span class="unbroken">{sheet.with_unit(:temperature, micrometer)}</span>
    ". If that has changed, correct it after you confirm."
  </p>
}

// As in the prose, a number isn't refused until she presses Enter or leaves its field.
view Field(question: Question, edit filled: Form) {
  var is_finished = false
  live refusal = if @is_finished { @filled.refusal(question) } else { none }

  <div>
    <label>
      "{question.label} ({desk.sheet.symbol(question.quantity)})"
      <input
        inputmode="decimal"
        autocomplete="off"
        aria-invalid={@refusal is not none}
        value={@filled.text(question)}
        on.beforeinput={
          if replay_of(event.handle) is not none and not is_at_focus(event.handle) {
            event.prevent_default()
          }
        }
        on.input={
          @filled.typed[question] = value
          @is_finished = false
        }
        on.blur={if not is_at_focus(event.handle) { @is_finished = @filled.typed.has(question) }}
        on.keydown.enter={@is_finished = true}
      />
    </label>
    <p class="refusal" aria-live="polite">
      if @refusal is some(reason) { "{reason}." }
    </p>
  </div>
}
