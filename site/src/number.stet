import browser

import ./desk
import ./entries { Entry }
import ./field_events { Replay, is_at_focus, replay_of }

// One of her numbers, set in the prose. She can drag it sideways, step it with the arrow keys, or
// type over it. What she types counts once she presses Enter or turns to anything else. `stop` is
// the comma or period that follows it, which could otherwise wrap to the next line by itself.
// A second field for the same entry needs a `label` of its own, by which desk tells them apart.
pub view Number(entry: Entry, label: Str? = none, stop: Str = "") {
  var was_dragged = false
  live field: Text = label else entry.label()
  live typed = desk.typed_in(@field)
  live shown = desk.sheet.number(entry.quantity, entry.value_in(desk.sheet.job))
  live text = @typed else @shown

  // Another tab may switch the units or the material, and what she has typed was meant for the old.
  // It may also take this field away, and what she can't see mustn't count.
  task drop_stale_typing {
    restart on desk.sheet.units, entry

    on_exit(() => desk.cancel_typing(@field))
    await until false
  }

  fn press(event: PointerEvent) {
    @was_dragged = false

    // While she's typing, a press is for placing the caret.
    if event.button == 0 and @typed is none { desk.grab(entry, event.id, event.client_x) }
  }

  fn move(event: PointerEvent) {
    desk.drag_to(event.id, event.client_x)
    if desk.dragged == entry { @was_dragged = true }
  }

  // A half-typed number keeps its caret, as when she comes back from another tab or window.
  fn select_to_type_over(input: HTMLInputElement) {
    input.on_focus(_ => if @typed is none { input.select() })
    input.on_click(_ => if @typed is none { input.select() })

    // Otherwise a click within the selection would end by placing the caret.
    input.on_mousedown(event => if event.button == 0 and @typed is none { event.prevent_default() })
  }

  fn may_edit(replay: Replay?) -> Bool {
    match replay {
      none => true
      some(:undo) => @typed is not none
      some(:redo) => desk.is_typing_in(@field)
    }
  }

  <label
    class="entry"
    role="presentation"
    class.pending={@typed is not none}
    class.dragged={desk.dragged == entry}
    on.pointerdown={press(event)}
    on.pointermove={move(event)}
    on.pointerup={desk.let_go(event.id)}
    on.pointercancel={desk.lose_pointer(event.id)}
    on.lostpointercapture={desk.lose_pointer(event.id)}
    on.dragstart={event.prevent_default()}
    // A browser may take a short drag for a tap, on whatever has moved under the finger.
    on.touchend={if @was_dragged { event.prevent_default() }}
    on.click={if @was_dragged { event.prevent_default() }}
  >
    <input
      aria-label="{@field} ({desk.sheet.symbol(entry.quantity)})"
      inputmode="decimal"
      autocomplete="off"
      data-allow-double-press=""
      style.--figures={@text.char_count()}
      value={@text}
      on.beforeinput={if not may_edit(replay_of(event.handle)) { event.prevent_default() }}
      on.input={
        if replay_of(event.handle) is none {
          desk.type_in(@field, entry, value)
        } else {
          desk.revisit(@field, value, @shown)
        }
      }
      on.mount={select_to_type_over(element)}
      on.blur={if not is_at_focus(event.handle) { desk.leave_field() }}
      on.keydown.enter={desk.finish_typing()}
      on.keydown.up.prevent={desk.nudge(entry, 1)}
      on.keydown.down.prevent={desk.nudge(entry, -1)}
      on.keydown.escape={desk.cancel_typing(@field)}
    />
    " {desk.sheet.symbol(entry.quantity)}"
    if not stop.is_empty() { <span class="stop">{stop}</span> }
  </label>
}
