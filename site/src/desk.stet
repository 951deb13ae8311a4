// The sheet that's being worked on, and every way that it can change. The rules for a half-typed
// number are in `typing`, and those for a drag, a finished number and Undo are in `editor`.
import storage
import widgets/toasts

import ./editor { Editor }
import ./entries { Entry }
import ./examples { Example }
import ./form { Form }
import ./job { Dial, EarlierReading, Feature }
import ./materials { Material }
import ./readings
import ./sheet { Sheet }
import ./typing { Draft, Occasion, Typing }
import ./units { Units }

live kept = storage.slot("sheet", Example.bearing_seat.sheet(), on.outside_change: forget())
var editing = Editor()
pub var her_typing = Typing()

pub live sheet = @editing.shown(@kept.value)
pub live dragged = @editing.dragged()
pub live can_undo = @editing.can_undo()
pub live can_redo = @editing.can_redo()

// A tab that's frozen or in the back/forward cache doesn't hear what other tabs save.
task catch_up {
  loop {
    await Window.wait_for(["visibilitychange", "pageshow"])
    @kept.read_again()
  }
}

// Takes one of the editor's steps, and leaves a half-typed number as it is.
fn save_step<E>(step: pure fn(edit Editor, edit Sheet) fails E) fails E {
  // The whole sheet is saved, so the step has to start from the newest.
  @kept.read_again()
  var next = copy @kept.value
  step(edit @editing, edit next)
  if next != @kept.value { @kept.set(next) }
}

// The same, but a half-typed number counts first.
fn save_step_after_typing(step: pure fn(edit Editor, edit Sheet)) {
  notice(:other_change)
  save_step(step)
}

// Makes a plain change to the sheet into such a step, which Undo can take back.
fn save_undoable_change(make_change: pure fn(edit Sheet)) {
  save_step_after_typing((it, next) => it.change(edit next, make_change))
}

// Once another tab has changed the sheet, an undo or a drag here would overwrite its work.
fn forget() { @editing = Editor() }

pub fn undo() { save_step_after_typing((it, next) => it.undo(edit next)) }

pub fn redo() { save_step_after_typing((it, next) => it.redo(edit next)) }

pub fn open(example: Example) { save_undoable_change(it => it = example.in_place_of(it)) }

pub fn restore_rates() { save_undoable_change(it => it.job.restore_rates()) }

pub fn switch_to(units: Units) {
  save_step_after_typing((it, next) => it.switch_to(edit next, units))
}

pub fn set_feature(feature: Feature) { save_undoable_change(it => it.job.feature = feature) }

pub fn set_dial(dial: Dial) { save_undoable_change(it => it.job.dial = dial) }

pub fn set_part_material(material: Material) {
  save_undoable_change(it => it.job.part.material = material)
}

pub fn set_micrometer_material(material: Material) {
  save_undoable_change(it => it.job.micrometer.material = material)
}

// Returns false if the form can't be confirmed, which another tab's change may have brought about.
pub fn confirm(filled: Form) -> Bool {
  save_step((it, next) => it.confirm(edit next, filled)) catch _ { return false }
  true
}

pub fn strike_out(at: Int, seen: EarlierReading) {
  save_undoable_change(it => readings.strike_out(edit it.job, at, seen))
}

// Enters the half-typed number, if this is when it counts. Returns false if it's refused.
pub fn notice(occasion: Occasion) -> ignorable Bool {
  draft = @her_typing.hear(occasion) else return true
  save_step((it, next) => it.enter(edit next, draft)) catch refusal {
    entry = draft.entry
    amount = @sheet.amount(entry.quantity, entry.value_in(@sheet.job))
    toasts.show("{entry.label()} is still {amount}. {refusal.reason}.", kind: :error, duration: 8s)
    return false
  }

  true
}

// A keystroke ends any drag, or the band would follow a number that her typing hides.
pub fn type_in(field: Str, entry: Entry, text: Str) {
  notice(:keystroke(field, Draft { entry, units: @sheet.units, text }))
  save_step((it, next) => it.end_drag(edit next))
}

// Every field calls this at a switch of units, and each edit would have them all look again.
pub fn drop_typing(field: Str) {
  if @her_typing.has_keystrokes(field) { @her_typing.drop() }
}

pub fn nudge(entry: Entry, notches: Int) {
  if notice(:enter) {
    save_undoable_change(it => entry.nudge(edit it.job, it.units, notches))
  }
}

pub fn grab(entry: Entry, pointer: Int, x: F64) { save_step((it, _) => it.grab(entry, pointer, x)) }

pub fn drag_to(pointer: Int, x: F64) {
  if @editing.would_move(pointer, x) { notice(:drag) }
  @editing.drag_to(pointer, x)
}

pub fn let_go(pointer: Int) { save_step((it, next) => it.let_go(edit next, pointer)) }

pub fn lose_pointer(pointer: Int) { @editing.lose_pointer(pointer) }

pub fn cancel_drag() { @editing.cancel_drag() }
