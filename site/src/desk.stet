// The sheet that's being worked on, and every way that it can change.
import storage
import widgets/toasts

import extra/undo { History }

import ./entries { Entry }
import ./examples { Example }
import ./job { Feature }
import ./materials { Material }
import ./sheet { Sheet }
import ./units { Units }

const pixels_per_notch = 8.0

data Drag { entry: Entry, pointer: Int, start_x: F64, notches: Int = 0, has_moved: Bool = false }

live kept = storage.slot("sheet", Example.bearing_seat.sheet(), on.outside_change: forget())
var history = History<Sheet>.new()
var drag: Drag? = none

// A drag is laid over the kept sheet until it's let go, so one that's interrupted leaves no trace.
pub live sheet = with_drag(@kept.value, @drag)
pub live dragged: Entry? = if @drag is some(drag) and drag.has_moved { drag.entry } else { none }

fn with_drag(take under: Sheet, held: Drag?) -> Sheet {
  if held is some(it) { it.entry.nudge(edit under.job, under.units, it.notches) }
  under
}

fn change(make_change: pure fn(edit Sheet)) {
  // The change is to the sheet that she sees, so a drag that's under way is kept and ended.
  var next = copy @sheet
  if @dragged is not none { @drag = none }
  make_change(edit next)
  keep(next)
}

fn keep(next: Sheet) {
  if next == @kept.value { return }
  @history.record(@kept.value)
  @kept.set(next)
}

// Once another tab has changed the sheet, an undo or a drag here would overwrite its work.
fn forget() {
  @history.clear()
  cancel_drag()
}

pub live can_undo = @history.can_undo()
pub live can_redo = @history.can_redo()

pub fn undo() {
  cancel_drag()
  var earlier = copy @kept.value
  if @history.undo(edit earlier) { @kept.set(earlier) }
}

pub fn redo() {
  cancel_drag()
  var later = copy @kept.value
  if @history.redo(edit later) { @kept.set(later) }
}

pub fn open(example: Example) { change(it => it = example.in_place_of(it)) }

pub fn restore_rates() { change(it => it.job.own_rates.clear()) }

pub fn switch_to(units: Units) { change(it => it.switch_to(units)) }

pub fn set_feature(feature: Feature) { change(it => it.job.feature = feature) }

pub fn set_part_material(material: Material) { change(it => it.job.part.material = material) }

pub fn set_micrometer_material(material: Material) {
  change(it => it.job.micrometer.material = material)
}

pub fn set_typed(entry: Entry, typed: Str) {
  value = entry.read(@sheet.units, typed) catch refusal {
    amount = @sheet.amount(entry.quantity, entry.value_in(@sheet.job))
    toasts.show("{entry.label()} is still {amount}. {refusal.reason}.", kind: :error, duration: 8s)
    return
  }

  change(it => entry.put(edit it.job, value))
}

pub fn nudge(entry: Entry, notches: Int) {
  change(it => entry.nudge(edit it.job, it.units, notches))
}

// A second finger can't take over a drag that's under way.
pub fn grab(entry: Entry, pointer: Int, x: F64) {
  if @dragged is none { @drag = Drag { entry, pointer, start_x: x } }
}

pub fn drag_to(pointer: Int, x: F64) {
  if edit @drag is some(drag) and drag.pointer == pointer {
    drag.notches = ((x - drag.start_x) / pixels_per_notch).trunc().to_int() else return
    if drag.notches != 0 { drag.has_moved = true }
  }
}

pub fn let_go(pointer: Int) {
  if @drag?.pointer != pointer { return }
  keep(@sheet)
  @drag = none
}

pub fn lose_pointer(pointer: Int) {
  if @drag?.pointer == pointer { cancel_drag() }
}

pub fn cancel_drag() { @drag = none }
