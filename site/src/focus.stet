// `autofocus` and `Window.focus` scroll to what they focus, which in a small window takes the wall
// out of view.
import browser

pub fn focus_in_place(id: Str) {
  if document.get_element_by_id(id) is some(element) { element.focus(prevent_scroll: true) }
}
