import browser

import ./desk
import ./entries { Entry }

// One of her numbers, set in the prose. What she types counts once she presses Enter or leaves it.
pub view Number(entry: Entry, label: Str? = none) {
  var draft: Text? = none
  live text = @draft else desk.sheet.number(entry.quantity, entry.value_in(desk.sheet.job))

  // A field that wasn't typed in is never read back, since it may be showing a rounded conversion.
  fn finish_typing() {
    if @draft.take() is some(typed) { desk.enter(entry, typed) }
  }

  <label class="entry" class.pending={@draft is not none}>
    <input
      aria-label="{label else entry.label()} ({desk.sheet.symbol(entry.quantity)})"
      inputmode="decimal"
      autocomplete="off"
      style.--figures={@text.char_count()}
      value={@text}
      on.input={@draft = value}
      on.mount={select_on_focus(element)}
      on.blur={finish_typing()}
      on.keydown.enter={finish_typing()}
      on.keydown.escape={@draft = none}
    />
    " {desk.sheet.symbol(entry.quantity)}"
  </label>
}

fn select_on_focus(field: HTMLInputElement) { field.on_focus(_ => field.select()) }
