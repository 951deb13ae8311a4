import browser

import ./desk
import ./editor { Draft }
import ./entries { Entry }

// One of her numbers, set in the prose. She can drag it sideways, step it with the arrow keys, or
// type over it. What she types counts once she presses Enter or leaves the field. `stop` is the
// comma or period that follows it, which could otherwise wrap to the next line by itself.
pub view Number(entry: Entry, label: Str? = none, stop: Str = "") {
  var draft: Draft? = none
  var was_dragged = false
  live text = @draft?.text else desk.sheet.number(entry.quantity, entry.value_in(desk.sheet.job))

  // Another tab may switch the units or the material, and what she has typed was meant for the old.
  task drop_stale_draft {
    restart on desk.sheet.units, entry

    @draft = none
  }

  // A field that wasn't typed in is never read back, since it may be showing a rounded conversion.
  fn finish_typing() {
    if @draft.take() is some(typed) { desk.set_typed(typed) }
  }

  fn step(notches: Int) {
    finish_typing()
    desk.nudge(entry, notches)
  }

  fn press(event: PointerEvent) {
    @was_dragged = false

    // While she's typing, a press is for placing the caret.
    if event.button == 0 and @draft is none { desk.grab(entry, event.id, event.client_x) }
  }

  fn move(event: PointerEvent) {
    desk.drag_to(event.id, event.client_x)
    if desk.dragged == entry { @was_dragged = true }
  }

  <label
    class="entry"
    role="presentation"
    class.pending={@draft is not none}
    class.dragged={desk.dragged == entry}
    on.pointerdown={press(event)}
    on.pointermove={move(event)}
    on.pointerup={desk.let_go(event.id)}
    on.pointercancel={desk.lose_pointer(event.id)}
    on.lostpointercapture={desk.lose_pointer(event.id)}
    on.dragstart={event.prevent_default()}
    on.click={if @was_dragged { event.prevent_default() }}
  >
    <input
      aria-label="{label else entry.label()} ({desk.sheet.symbol(entry.quantity)})"
      inputmode="decimal"
      autocomplete="off"
      style.--figures={@text.char_count()}
      value={@text}
      on.input={@draft = Draft { entry, units: desk.sheet.units, text: value }}
      on.mount={select_on_focus(element)}
      on.blur={finish_typing()}
      on.keydown.enter={finish_typing()}
      on.keydown.up.prevent={step(1)}
      on.keydown.down.prevent={step(-1)}
      on.keydown.escape={@draft = none}
    />
    " {desk.sheet.symbol(entry.quantity)}"
    if not stop.is_empty() { <span class="stop">{stop}</span> }
  </label>
}

fn select_on_focus(field: HTMLInputElement) { field.on_focus(_ => field.select()) }
