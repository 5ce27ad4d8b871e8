// What's been typed in the cursor's field, and hasn't taken effect yet. Any field that can have
// such typing says in `data-entered` what it holds without it.
import browser

fn cursor_field() -> HTMLInputElement? {
  try (try document.query_selector("input[data-entered]:focus")).as<HTMLInputElement>()
}

fn entered_in(field: HTMLInputElement) -> Text {
  field.get_attribute("data-entered") else panic("the field was found by that attribute")
}

// The browser gives no text for an entry that isn't a number.
pub fn is_waiting() -> Bool {
  field = cursor_field() else return false
  field.value != entered_in(field) or field.validity.bad_input
}

// This types over it, since a field's own handlers don't hear of a value that's assigned.
pub fn take_back() {
  field = cursor_field() else return
  field.select()
  _ = document.exec_command(:insert_text, entered_in(field))
  await enter()
}

// Enters it as leaving the field would, but keeps the cursor there. Until then the page holds back
// any new value for the field, even if what's typed there is just what it had.
pub fn enter() {
  field = cursor_field() else return
  field.blur()
  field.focus(prevent_scroll: true)
  await next_draw()
}

// Takes the cursor out of the field, which enters it. A mouse does that by pressing anywhere else,
// but a finger's drag doesn't. If this returns true, the entry takes effect by the next draw.
pub fn leave() -> ignorable Bool {
  field = cursor_field() else return false
  field.blur()
  true
}
