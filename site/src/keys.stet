// What the keys do, wherever the focus is.
import ./focus { is_main_button_focused }
import ./game
import ./waits

// During play, and while a border waits, Space is the main button whichever one has the focus.
// Enter still works that one, as the browser's own click.
pub fn down(event: KeyEvent) {
  match event.key {
    "Enter" if waits.before_enter.is_running and is_main_button_focused() => {}
    _ if event.ctrl or event.alt or event.meta => return
    " " | "Enter" | "Backspace" if event.repeat => {}
    " " if game.phase is :playing | :waiting or event.target_is_self => game.press()
    "Backspace" => game.peel()
    "ArrowRight" => game.hurry(true)
    "Escape" if game.phase == :playing => game.pause()
    else => return
  }

  event.prevent_default()
}

pub fn up(event: KeyEvent) {
  if event.key == "ArrowRight" { game.hurry(false) }
}
