// The Name field, which lets in just as many characters as a link would keep.
import browser
import ./boat_name
import ./office

pub view NameField() {
  <label for="name">"Name"</label>
  <input
    id="name"
    autocomplete="off"
    value={office.commission.name}
    on.beforeinput={set_length_limit(event.handle, input_event(event.handle)?.data)}
    on.paste={set_length_limit(event.handle, event.text)}
    on.input={enter_name(value, event.handle)}
  />
}

// The browser does the refusing and cutting, which keeps the caret, Undo and input methods right.
// But its limit isn't in characters, so it's set afresh just before each edit.
fn set_length_limit(handle: EventHandle, coming: Str?) {
  field = browser.event_of(handle)?.target?.as<HTMLInputElement>()
    else panic("a name is typed in a field")

  // An edit that brings no text, such as Undo, may restore any name.
  added = coming else {
    field.max_length = boat_name.most_utf16_units
    return
  }

  (some(from), some(to)) =
    (field.selection_start, field.selection_end) else panic("a text field has a selection")
  kept =
    String.slice(field.value, 0, from) + String.slice(field.value, to, field.value.utf16_size())

  // The field turns a line break into one space.
  field.max_length = boat_name.utf16_limit(kept, added.replace("\r\n", " "))
}

// An input method's draft may run over, and is cut once it's done. If it were saved before then,
// the end of the name would be cut instead.
fn enter_name(name: Str, handle: EventHandle) {
  if boat_name.is_too_long(name) and input_event(handle)?.is_composing == true { return }
  office.set_name(name)
}

fn input_event(handle: EventHandle) -> InputEvent? { browser.event_of(handle)?.as<InputEvent>() }
