// Follows one touch from its landing to its lift, to show which touches are taps. Each event does
// what game.stet does with it. The page never runs this.
import ./motion { Motion }
import ./pace { frame_seconds }
import ./touches { Contact, Touches }

// All that can happen while a finger is down. `control` is a peel, a press or a pause that's made
// in another way, or the choice of a wall.
pub type Event =
  | land(Contact, may_tap: Bool)
  | move(Contact)
  | lift(Contact)
  | cancel(finger: Int)
  | frame(now: F64, length: F64, pace: F64)
  | control

spec fn has_stayed(landing: Contact, later: Contact) -> Bool {
  (later.x - landing.x).hypot(later.y - landing.y) <= 10.0
}

spec fn leaves_a_tap(landing: Contact, event: Event) -> Bool {
  match event {
    :land(_, _) | :control => false
    :move(contact) => contact.finger != landing.finger or has_stayed(landing, contact)
    :lift(contact) => contact.finger != landing.finger
    :cancel(finger) => finger != landing.finger
    :frame(now, _, _) => now - landing.time <= 500.0
  }
}

// Returns whether the touch acts as it lifts.
pub fn touch(
  edit touches: Touches,
  edit motion: Motion,
  landing: Contact,
  may_tap: Bool,
  events: [Event],
  lift: Contact,
) -> Bool {
  // The same finger lands once and lifts.
  require not touches.fingers.has(landing.finger) and lift.finger == landing.finger
  require every event in events {
    if event is :land(contact, _) { contact.finger != landing.finger }
  }

  spec is_alone = (old touches).fingers.is_empty()
  spec is_undisturbed = every event in events { leaves_a_tap(landing, event) }
  spec is_quick = lift.time - landing.time <= 500.0
  claim result
    == (may_tap and is_alone and is_undisturbed and is_quick and has_stayed(landing, lift))
  claim if result and (old motion).is_in_range() { motion.hinge() == (old motion).hinge() }

  touches.land(landing, may_tap)
  for at, event in events {
    invariant (touches.pending?.finger == landing.finger)
      == (may_tap and is_alone and every past in events[..at] { leaves_a_tap(landing, past) })
    invariant if touches.pending is some(pending) and pending.finger == landing.finger {
      identical(pending, landing)
    }

    invariant if touches.pending?.finger == landing.finger and (old motion).is_in_range() {
      motion.is_in_range() and motion.hinge() == (old motion).hinge()
    }

    match event {
      :land(contact, other_may_tap) => touches.land(contact, other_may_tap)
      :move(contact) => touches.move(contact)
      :lift(contact) => _ = touches.lift(contact)
      :cancel(finger) => touches.forget(finger)
      :frame(now, length, pace) => {
        touches.pass_time(now)
        _ = motion.advance(frame_seconds(length), touches.allowed_pace(pace))
      }
      :control => touches.call_off()
    }
  }

  touches.lift(lift)
}
