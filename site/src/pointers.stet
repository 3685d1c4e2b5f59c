// What a mouse, a pen or a finger does on the wall and the main button, which both pass their
// pointer events here.
import ./game
import ./touches { Contact, Target, Touches }

var touches = Touches()

// A mouse or a pen acts at once. A finger may be starting a pinch or a swipe, so it has to wait.
pub fn down(event: PointerEvent, target: Target) {
  claim if event.touch { game.press never called }

  if event.touch {
    @touches.land(contact_of(event), target, game.takes_presses())
  } else if event.button == 0 {
    game.press()
  }
}

pub fn move(event: PointerEvent) {
  if event.touch { @touches.move(contact_of(event)) }
}

pub fn up(event: PointerEvent) {
  claim before game.press { Touches.lift returned true }
  claim game.press.calls.size <= 1

  if event.touch and @touches.lift(contact_of(event)) { game.press() }
}

pub fn cancel(event: PointerEvent) {
  if event.touch { @touches.forget(event.id) }
}

// A click that has no pointer behind it comes from a keyboard or a screen reader.
pub fn click(event: PointerEvent) {
  claim if event.click_count != 0 { game.press never called }

  if event.click_count == 0 { game.press() }
}

pub fn contact_of(event: PointerEvent) -> Contact {
  Contact { finger: event.id, x: event.client_x, y: event.client_y, time: event.time_stamp }
}

// Another control has been used, so no finger that's down now will tap.
pub fn call_off_tap() { @touches.call_off() }

// A finger is never heard to lift from a target that has left the page.
pub fn forget_fingers_on(target: Target) { @touches.forget_all_on(target) }

pub fn pass_time(now: F64) { @touches.pass_time(now) }

pub fn allowed_pace(pace: F64) -> F64 { @touches.allowed_pace(pace) }
