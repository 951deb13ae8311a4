// The rules for a number in the prose that she has begun to type. It's *half-typed* until it counts
// or is dropped, and till then the sheet knows nothing of it. `number` reports what happens in the
// browser, `Typing.hear` decides whether the number counts, and if so `desk` enters it.
import ./entries { Entry }
import ./units { Units }

// What she has typed in a field, and what the field was asking for at the time.
pub data Draft { entry: Entry, units: Units, text: Text }

// The browser's own undo and redo, by key or by menu. Their steps are the keystrokes in every field
// of the page, and outlast the numbers and the units that they were typed in.
pub type Replay = undo | redo

// What may happen while she types. Some entries have two fields, so a field goes by its label.
pub type Occasion =
  | keystroke(field: Text, draft: Draft)
  // The browser has put `text` in a field, whose number in the sheet is printed as `shown`.
  | replay(field: Text, text: Text, shown: Text)
  // Enter, or an arrow key, which steps from what she has typed.
  | enter
  // A press has moved its number, and so can't be a tap.
  | drag
  | other_change
  | leave
  // A press on a number or a button.
  | press
  | release
  // A look at another tab or window.
  | look_away

data Keystrokes {
  field: Text,
  draft: Draft,
  // What the field has held after each of them.
  texts: List<Text>,
  // The browser's undo has taken them all back. So the number isn't half-typed any more, though
  // the browser's redo may yet restore them.
  are_undone: Bool = false,
  // She has left the field by a press that hasn't ended.
  waits_for_release: Bool = false,
}

pub type Typing { keystrokes: Keystrokes?, is_pressing: Bool }
  // A number never waits for a release that isn't coming.
  claim if @keystrokes is some(keys) and keys.waits_for_release { @is_pressing }

pub fn Typing.new() -> Typing { Typing { keystrokes: none, is_pressing: false } }

// Returns the number that now counts, if one does.
pub fn Typing.hear(edit self, occasion: Occasion) -> Draft? {
  // A field that wasn't typed in is never read back, since it may be showing a rounded conversion.
  claim if result is some(draft) {
    (old @keystrokes) is some(keys) and draft == keys.draft and not keys.are_undone
  }

  match occasion {
    :keystroke(field, draft) => {
      other_number = if @has_keystrokes(field) { none } else { @finish() }
      @add_keystroke(field, draft)
      return other_number
    }
    :replay(field, text, shown) => @revisit(field, text, shown)

    // A finger can drag or change anything else without leaving the field.
    :enter | :drag | :other_change => return @finish()

    // When a number counts, the new answer may move the text. So if she leaves by pressing another
    // number or a button, it waits for the release, when the browser has decided what she hit.
    :leave if not @is_pressing => return @finish()
    :leave => if edit @keystrokes is some(keys) { keys.waits_for_release = true }
    :press => @is_pressing = true
    :release => {
      left_behind = if @keystrokes?.waits_for_release == true { @finish() } else { none }
      @is_pressing = false
      return left_behind
    }

    // She may only be checking the drawing, and will type on when she comes back.
    :look_away => {}
  }

  none
}

// Escape drops a number. So does a field that's taken away, since what she can't see mustn't count,
// or one that now asks for other units or another material's rate than she meant.
pub fn Typing.drop(edit self) { @keystrokes = none }

// What this field shows in place of its number, if that's half-typed.
pub fn Typing.half_typed(self, field: Str) -> Text? {
  if @keystrokes is some(keys) and keys.field == field and not keys.are_undone {
    keys.draft.text
  } else {
    none
  }
}

// A press on any other number may begin a drag, and otherwise selects all of it.
pub fn Typing.press_places_caret(self, field: Str) -> Bool { @half_typed(field) is not none }

// The browser may only take back or restore the keystrokes in the number that she's typing.
pub fn Typing.allows(self, field: Str, replay: Replay) -> Bool {
  match replay {
    :undo => @half_typed(field) is not none
    :redo => @has_keystrokes(field)
  }
}

// Unlike `half_typed`, this still holds once they're all undone.
pub fn Typing.has_keystrokes(self, field: Str) -> Bool { @keystrokes?.field == field }

fn Typing.add_keystroke(edit self, field: Str, draft: Draft) {
  var texts: List<Text> = @keystrokes?.texts else []
  texts.push(draft.text)
  @keystrokes = Keystrokes { field, draft, texts }
}

// Any text but one of her own stands for the number as it's kept, and so does the number as it's
// shown, which may be a rounded conversion.
fn Typing.revisit(edit self, field: Str, text: Str, shown: Str) {
  if edit @keystrokes is some(keys) and keys.field == field {
    keys.are_undone = text == shown or not keys.texts.has(text)
    keys.draft.text = text
  }
}

fn Typing.finish(edit self) -> Draft? {
  Keystrokes { draft, are_undone, .. } = try @keystrokes.take()
  if are_undone { none } else { draft }
}
