// The sheet that's being worked on, and every way that it can change. The rules are in `editor`.
import storage
import widgets/toasts

import ./editor { Draft, Editor }
import ./entries { Entry }
import ./examples { Example }
import ./form { Form }
import ./job { Dial, EarlierReading, Feature }
import ./materials { Material }
import ./readings
import ./sheet { Sheet }
import ./units { Units }

// Some entries have two fields, so this says which one she's typing in.
data Typing {
  field: Text,
  draft: Draft,
  // What the field has held after each of her keystrokes.
  texts: List<Text>,
  // The browser's undo has taken them all back, though its redo may yet restore them.
  is_undone: Bool = false,
  has_left: Bool = false,
}

live kept = storage.slot("sheet", Example.bearing_seat.sheet(), on.outside_change: forget())
var editing = Editor()
var typing: Typing? = none
var is_pressing = false

pub live sheet = @editing.shown(@kept.value)
pub live dragged = @editing.dragged()
pub live can_undo = @editing.can_undo()
pub live can_redo = @editing.can_redo()

// A tab that's frozen or in the back/forward cache doesn't hear what other tabs save.
task catch_up {
  loop {
    await Window.wait_for(["visibilitychange", "pageshow"])
    @kept.read_again()
  }
}

fn apply<E>(step: pure fn(edit Editor, edit Sheet) fails E) fails E {
  // The whole sheet is saved, so the step has to start from the newest.
  @kept.read_again()
  var next = copy @kept.value
  step(edit @editing, edit next)
  if next != @kept.value { @kept.set(next) }
}

// A finger can do anything else without leaving the field, so what she has typed is counted first.
fn act(step: pure fn(edit Editor, edit Sheet)) {
  finish_typing()
  apply(step)
}

fn change(make_change: pure fn(edit Sheet)) { act((it, next) => it.change(edit next, make_change)) }

// Once another tab has changed the sheet, an undo or a drag here would overwrite its work.
fn forget() { @editing = Editor() }

pub fn undo() { act((it, next) => it.undo(edit next)) }

pub fn redo() { act((it, next) => it.redo(edit next)) }

pub fn open(example: Example) { change(it => it = example.in_place_of(it)) }

pub fn restore_rates() { change(it => it.job.restore_rates()) }

pub fn switch_to(units: Units) { act((it, next) => it.switch_to(edit next, units)) }

pub fn set_feature(feature: Feature) { change(it => it.job.feature = feature) }

pub fn set_dial(dial: Dial) { change(it => it.job.dial = dial) }

pub fn set_part_material(material: Material) { change(it => it.job.part.material = material) }

pub fn set_micrometer_material(material: Material) {
  change(it => it.job.micrometer.material = material)
}

// Returns false if the form can't be confirmed, which another tab's change may have brought about.
pub fn confirm(filled: Form) -> Bool {
  apply((it, next) => it.confirm(edit next, filled)) catch _ { return false }
  true
}

pub fn strike_out(at: Int, seen: EarlierReading) {
  change(it => readings.strike_out(edit it.job, at, seen))
}

pub fn is_typing_in(field: Str) -> Bool { @typing?.field == field }

pub fn typed_in(field: Str) -> Text? {
  if @typing is some(typing) and typing.field == field and not typing.is_undone {
    typing.draft.text
  } else {
    none
  }
}

pub fn type_in(field: Str, entry: Entry, text: Str) {
  if not is_typing_in(field) { finish_typing() }
  var texts: List<Text> = @typing?.texts else []
  texts.push(text)
  @typing = Typing { field, draft: Draft { entry, units: @sheet.units, text }, texts }
  apply((it, next) => it.end_drag(edit next))
}

// The browser's undo or redo has put this text in a field. Any but one of her own stands for the
// number as it's kept, and so does the number as it's shown, which may be a rounded conversion.
pub fn revisit(field: Str, text: Str, shown: Str) {
  if edit @typing is some(typing) and typing.field == field {
    typing.is_undone = text == shown or not typing.texts.has(text)
    typing.draft.text = text
  }
}

pub fn cancel_typing(field: Str) {
  if is_typing_in(field) { @typing = none }
}

// Returns false if what she typed is refused. A field that wasn't typed in is never read back,
// since it may be showing a rounded conversion.
pub fn finish_typing() -> ignorable Bool {
  Typing { draft, is_undone, .. } = @typing.take() else return true
  if is_undone { return true }
  apply((it, next) => it.enter(edit next, draft)) catch refusal {
    entry = draft.entry
    amount = @sheet.amount(entry.quantity, entry.value_in(@sheet.job))
    toasts.show("{entry.label()} is still {amount}. {refusal.reason}.", kind: :error, duration: 8s)
    return false
  }

  true
}

// When a number counts, the new answer may move the text. So if she leaves its field by pressing
// another number or a button, it waits for the release, when the browser has settled what she hit.
pub fn leave_field() {
  if edit @typing is some(typing) { typing.has_left = true }
  if not @is_pressing { finish_typing() }
}

pub fn begin_press() { @is_pressing = true }

pub fn end_press() {
  @is_pressing = false
  if @typing?.has_left == true { finish_typing() }
}

pub fn nudge(entry: Entry, notches: Int) {
  if finish_typing() { change(it => entry.nudge(edit it.job, it.units, notches)) }
}

pub fn grab(entry: Entry, pointer: Int, x: F64) { apply((it, _) => it.grab(entry, pointer, x)) }

// Until a press moves its number it may yet be a tap, so what she has typed only counts then.
pub fn drag_to(pointer: Int, x: F64) {
  if @editing.would_move(pointer, x) { finish_typing() }
  @editing.drag_to(pointer, x)
}

pub fn let_go(pointer: Int) { apply((it, next) => it.let_go(edit next, pointer)) }

pub fn lose_pointer(pointer: Int) { @editing.lose_pointer(pointer) }

pub fn cancel_drag() { @editing.cancel_drag() }
