import ./samples { certain }

type Step =
  | grab
  | pull(i8)
  | let_go
  | escape
  | type_in(Units)
  | switch_to(Units)
  | undo
  | redo
  | reload

// The reading in nanometers, and the units.
type Seen = (Int, Units)

// A notch is 0.001 mm or 0.0001 in. This walks a nanometer at a time, counting those that it meets.
fn pulled(from: Seen, notches: Int) -> Seen {
  var reading = from.0, left = notches.abs()
  while left > 0 {
    reading += notches.sign()
    if reading % (if from.1 == :metric { 1000 } else { 2540 }) == 0 { left -= 1 }
  }

  (reading, from.1)
}

// Every version of the sheet in a plain list, and which one she's at.
data Model { versions: List<Seen>, at: Int = 0, is_held: Bool = false, notches: Int? = none }

fn Model.seen(self) -> Seen { pulled(@versions[@at], @notches else 0) }

fn Model.add(edit self, version: Seen) {
  if version == @versions[@at] { return }
  @at += 1
  @versions.truncate(@at)
  @versions.push(version)
}

fn Model.release(edit self) {
  @is_held = false
  @notches = none
}

fn Model.keep_pull(edit self) {
  if @notches is none { return }
  @add(@seen())
  @release()
}

test "any session agrees with a plain list of versions" (steps: List<Step>) {
  var editor = Editor(), kept = Sheet { job: certain, units: :metric }
  var model = Model { versions: [(certain.reading, Units.metric)] }
  for step in steps {
    (reading, units) = model.seen()
    match step {
      :grab => {
        editor.grab(:reading, 1, 0.0)
        model.is_held = true
      }
      :pull(pixels) => {
        editor.drag_to(1, F64(pixels))
        notches = Int(pixels) / 8
        if model.is_held and (notches != 0 or model.notches is not none) { model.notches = notches }
      }
      :let_go => {
        editor.let_go(edit kept, 1)
        model.keep_pull()
        model.release()
      }
      :escape => {
        editor.cancel_drag()
        model.release()
      }
      :type_in(typed_in) => {
        editor.enter(edit kept, Draft { entry: :reading, units: typed_in, text: "4" })
        if typed_in == units {
          model.keep_pull()
          model.add((if units == :metric { 4_000_000 } else { 101_600_000 }, units))
        }
      }
      :switch_to(other) => {
        editor.switch_to(edit kept, other)
        model.keep_pull()
        model.add((reading, other))
      }
      :undo => {
        editor.undo(edit kept)
        model.release()
        model.at = max(model.at - 1, 0)
      }
      :redo => {
        editor.redo(edit kept)
        model.release()
        model.at = min(model.at + 1, model.versions.size - 1)
      }
      :reload => {
        editor = Editor()
        model = Model { versions: [model.versions[model.at]] }
      }
    }

    shown = editor.shown(kept)
    expect (shown.job.reading, shown.units) == model.seen()
    expect (kept.job.reading, kept.units) == model.versions[model.at]
    expect (editor.can_undo(), editor.can_redo())
      == (model.at > 0, model.at < model.versions.size - 1)
  }
}
