import browser

import ./desk
import ./entries { Entry }
import ./field_events { is_at_focus, replay_of }

// One of her numbers, set in the prose. She can drag it sideways, step it with the arrow keys, or
// type over it. `typing` says when what she types counts. `stop` is the comma or period that
// follows it, which could otherwise wrap to the next line by itself. A second field for the same
// entry needs a `label` of its own, to tell the two apart.
pub view Number(entry: Entry, label: Str? = none, stop: Str = "") {
  var was_dragged = false
  live field: Text = label else entry.label()
  live half_typed = desk.her_typing.half_typed(@field)
  live shown = desk.sheet.number(entry.quantity, entry.value_in(desk.sheet.job))
  live text = @half_typed else @shown

  // Another tab may switch the units or the material, or take this field away.
  task drop_stale_typing {
    restart on desk.sheet.units, entry

    on_exit(() => desk.drop_typing(@field))
    await until false
  }

  fn places_caret() -> Bool { desk.her_typing.press_places_caret(@field) }

  fn press(event: PointerEvent) {
    @was_dragged = false
    if event.button == 0 and not places_caret() { desk.grab(entry, event.id, event.client_x) }
  }

  fn move(event: PointerEvent) {
    desk.drag_to(event.id, event.client_x)
    if desk.dragged == entry { @was_dragged = true }
  }

  // A half-typed number keeps its caret, as when she comes back from another tab or window.
  fn select_to_type_over(input: HTMLInputElement) {
    input.on_focus(_ => if not places_caret() { input.select() })
    input.on_click(_ => if not places_caret() { input.select() })

    // Otherwise a click within the selection would end by placing the caret.
    input.on_mousedown(event => if event.button == 0 and not places_caret() {
      event.prevent_default()
    })
  }

  <label
    class="entry"
    role="presentation"
    class.pending={@half_typed is not none}
    class.dragged={desk.dragged == entry}
    on.pointerdown={press(event)}
    on.pointermove={move(event)}
    on.pointerup={desk.let_go(event.id)}
    on.pointercancel={desk.lose_pointer(event.id)}
    on.lostpointercapture={desk.lose_pointer(event.id)}
    on.dragstart={event.prevent_default()}
    // A browser may take a short drag for a tap, on whatever has moved under the finger.
    on.touchend={if @was_dragged { event.prevent_default() }}
    on.click={if @was_dragged { event.prevent_default() }}
  >
    <input
      aria-label="{@field} ({desk.sheet.symbol(entry.quantity)})"
      inputmode="decimal"
      autocomplete="off"
      data-allow-double-press=""
      style.--figures={@text.char_count()}
      value={@text}
      on.beforeinput={
        if replay_of(event.handle) is some(replay) and not desk.her_typing.allows(@field, replay) {
          event.prevent_default()
        }
      }
      on.input={
        if replay_of(event.handle) is none {
          desk.type_in(@field, entry, value)
        } else {
          desk.notice(:replay(@field, value, @shown))
        }
      }
      on.mount={select_to_type_over(element)}
      on.blur={desk.notice(if is_at_focus(event.handle) { :look_away } else { :leave })}
      on.keydown.enter={desk.notice(:enter)}
      on.keydown.up.prevent={desk.nudge(entry, 1)}
      on.keydown.down.prevent={desk.nudge(entry, -1)}
      on.keydown.escape={desk.drop_typing(@field)}
    />
    " {desk.sheet.symbol(entry.quantity)}"
    if not stop.is_empty() { <span class="stop">{stop}</span> }
  </label>
}

// A tap sends a mousedown and a mouseup too, once the finger has lifted. A select is left out,
// since it opens at the press, and its list may swallow the release.
pub fn watch_presses() {
  window.on_mousedown(event => {
    control = event.target?.as<Element>()?.closest("button, .entry")
    if event.button == 0 and control is not none { desk.notice(:press) }
  })

  window.on_mouseup(_ => desk.notice(:release))

  // A release over a disabled button sends only this.
  window.on_pointerup(_ => desk.notice(:release))
}
