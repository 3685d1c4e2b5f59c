// Moves the focus without scrolling. `autofocus` and `Window.focus` scroll to what they focus,
// which in a small window takes the wall out of view.
import browser

pub const main_button_id = "main-button"

pub fn focus_in_place(id: Str) {
  if document.get_element_by_id(id) is some(element) { element.focus(prevent_scroll: true) }
}

pub fn focus_main_button() { focus_in_place(main_button_id) }

pub fn is_main_button_focused() -> Bool { document.active_element?.id == main_button_id }
