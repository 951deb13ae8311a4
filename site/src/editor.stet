// The rules for changing a sheet, where a drag, a typed number, a switch of units and Undo meet.
// Each takes the sheet that's kept in the browser, which is the one that a reload would bring back.
import extra/undo { History }

import ./entries { Entry, Refusal }
import ./form { Form }
import ./sheet { Sheet }
import ./typing { Draft }
import ./units { Units }

const pixels_per_notch = 8.0

data Drag { entry: Entry, pointer: Int, start_x: F64, notches: Int = 0, has_moved: Bool = false }

fn Drag.notches_at(self, x: F64) -> Int? { ((x - @start_x) / pixels_per_notch).trunc().to_int() }

pub type Editor { history: History<Sheet>, drag: Drag? }
  claim if @drag is some(drag) { drag.has_moved or drag.notches == 0 }
  claim @history.max_steps > 0

pub fn Editor.new() -> Editor { Editor { history: History<Sheet>.new(), drag: none } }

// A drag is laid over the kept sheet until it's let go, so one that's interrupted leaves no trace.
pub fn Editor.shown(self, kept: Sheet) -> Sheet {
  claim result.units == kept.units
  claim if @dragged() is none { identical(result, kept) }
  claim if @dragged() is some(entry) { entry.is_all_that_differs(result.job, kept.job) }

  var sheet = copy kept
  if @drag is some(drag) { drag.entry.nudge(edit sheet.job, sheet.units, drag.notches) }
  sheet
}

pub fn Editor.dragged(self) -> Entry? {
  if @drag is some(drag) and drag.has_moved { drag.entry } else { none }
}

// The change is to the sheet that she sees, so a drag that's under way is kept and ended first.
pub fn Editor.change(edit self, edit kept: Sheet, make_change: pure fn(edit Sheet)) {
  if @dragged() is not none { @end_drag(edit kept) }
  var next = copy kept
  make_change(edit next)
  @keep(edit kept, next)
}

fn Editor.keep(edit self, edit kept: Sheet, take next: Sheet) {
  if next != kept { @history.record(kept) }
  kept = next
}

pub fn Editor.switch_to(edit self, edit kept: Sheet, units: Units) {
  spec before = (old self).shown(old kept)
  claim kept.units == units
    and identical(kept.job, before.job)
    and kept.verdict() == before.verdict()

  // No drag is left over, whose notches would be of another size in the new units.
  claim @dragged() is none and identical(@shown(kept), kept)

  @change(edit kept, it => it.switch_to(units))
}

pub fn Editor.enter(edit self, edit kept: Sheet, draft: Draft) fails Refusal {
  claim kept.units == old kept.units
  claim if draft.entry.read(draft.units, draft.text) succeeds { never fails }
  claim if fails or draft.units != kept.units {
    identical(kept, old kept)
  } else {
    draft.entry.notation(draft.units).meaning(draft.text.trim()) == draft.entry.value_in(kept.job)
      and draft.entry.is_all_that_differs(kept.job, (old self).shown(old kept).job)
      and identical(@shown(kept), kept)
  }

  if draft.units != kept.units { return }
  value = draft.entry.read(draft.units, draft.text)
  @change(edit kept, it => draft.entry.put(edit it.job, value))
}

pub data Unconfirmed {}

pub fn Editor.confirm(edit self, edit kept: Sheet, filled: Form) fails Unconfirmed {
  spec outcome = filled.outcome((old self).shown(old kept))
  claim fails == (outcome is none)
  claim if fails {
    identical(kept, old kept)
  } else {
    outcome == kept.job and kept.units == old kept.units and identical(@shown(kept), kept)
  }

  job = filled.outcome(@shown(kept)) else fail Unconfirmed {}
  @change(edit kept, it => it.job = copy job)
}

pub fn Editor.can_undo(self) -> Bool { @history.can_undo() }

pub fn Editor.can_redo(self) -> Bool { @history.can_redo() }

pub fn Editor.undo(edit self, edit kept: Sheet) {
  claim @drag is none

  @cancel_drag()
  @history.undo(edit kept)
}

pub fn Editor.redo(edit self, edit kept: Sheet) {
  claim @drag is none

  @cancel_drag()
  @history.redo(edit kept)
}

// A second finger can't take over a drag that's under way.
pub fn Editor.grab(edit self, entry: Entry, pointer: Int, x: F64) {
  if @dragged() is none { @drag = Drag { entry, pointer, start_x: x } }
}

pub fn Editor.would_move(self, pointer: Int, x: F64) -> Bool {
  @drag is some(drag) and drag.pointer == pointer and drag.notches_at(x) != drag.notches
}

pub fn Editor.drag_to(edit self, pointer: Int, x: F64) {
  if edit @drag is some(drag) and drag.pointer == pointer {
    drag.notches = drag.notches_at(x) else return
    if drag.notches != 0 { drag.has_moved = true }
  }
}

pub fn Editor.let_go(edit self, edit kept: Sheet, pointer: Int) {
  claim identical(@shown(kept), (old self).shown(old kept))

  if @drag?.pointer == pointer { @end_drag(edit kept) }
}

pub fn Editor.end_drag(edit self, edit kept: Sheet) {
  next = @shown(kept)
  @keep(edit kept, next)
  @drag = none
}

pub fn Editor.lose_pointer(edit self, pointer: Int) {
  if @drag?.pointer == pointer { @cancel_drag() }
}

pub fn Editor.cancel_drag(edit self) { @drag = none }

// Whatever came before, Undo and Redo take a switch back and forth, and leave the job alone. This
// is only here to be proved, since a claim can't make calls that edit.
pub fn switch_is_undone_alone(
  take editor: Editor,
  take kept: Sheet,
  units: Units,
) -> ProofOnly<Bool> {
  require units != kept.units
  claim result

  before = editor.shown(kept)
  editor.switch_to(edit kept, units)
  editor.undo(edit kept)
  undone = copy kept
  editor.redo(edit kept)
  proof_only(identical(undone, before) and identical(kept, Sheet { job: before.job, units }))
}
