// What a browser does to a text field by itself, which has to be told apart from her own typing.
import browser

import ./typing { Replay }

pub fn replay_of(handle: EventHandle) -> Replay? {
  match try browser.event_of(handle)?.as<InputEvent>()?.input_type {
    "historyUndo" => :undo
    "historyRedo" => :redo
    else => none
  }
}

// Whether the event's field is the page's focused element. One that's blurred by a look at another
// tab or window still is.
pub fn is_at_focus(handle: EventHandle) -> Bool {
  browser.event_of(handle)?.target?.as<Element>() == document.active_element
}
