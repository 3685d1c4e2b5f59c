// Follows one touch from its first contact to its lift, to show which touches are taps. Each event
// does what pointers.stet does with it. The page never runs this.
import ./motion { Motion }
import ./pace { frame_seconds }
import ./touches { Contact, Target, Touches }

// All that can happen while a finger is down. `control` is a peel, a press or a pause that's made
// in another way, or the choice of a wall. `remove` is a target leaving the page.
pub type Event =
  | land(Contact, Target, may_tap: Bool)
  | move(Contact)
  | lift(Contact)
  | cancel(finger: Int)
  | remove(Target)
  | frame(now: F64, length: F64, pace: F64)
  | control

spec fn has_stayed(touchdown: Contact, later: Contact) -> Bool {
  (later.x - touchdown.x).hypot(later.y - touchdown.y) <= 10.0
}

spec fn leaves_a_tap(touchdown: Contact, target: Target, event: Event) -> Bool {
  match event {
    :land(_, _, _) | :control => false
    :move(contact) => contact.finger != touchdown.finger or has_stayed(touchdown, contact)
    :lift(contact) => contact.finger != touchdown.finger
    :cancel(finger) => finger != touchdown.finger
    :remove(gone) => gone != target
    :frame(now, _, _) => now - touchdown.time <= 500.0
  }
}

// Returns whether the touch acts as it lifts.
pub fn touch(
  edit touches: Touches,
  edit motion: Motion,
  touchdown: Contact,
  target: Target,
  may_tap: Bool,
  events: [Event],
  lift: Contact,
) -> Bool {
  // The same finger lands once and lifts.
  require not touches.fingers.has(touchdown.finger) and lift.finger == touchdown.finger
  require every event in events {
    if event is :land(contact, _, _) { contact.finger != touchdown.finger }
  }

  spec is_alone = (old touches).fingers.is_empty()
  spec is_undisturbed = every event in events { leaves_a_tap(touchdown, target, event) }
  spec is_quick = lift.time - touchdown.time <= 500.0
  claim result
    == (may_tap and is_alone and is_undisturbed and is_quick and has_stayed(touchdown, lift))
  claim if result and (old motion).is_in_range() { motion.hinge() == (old motion).hinge() }

  touches.land(touchdown, target, may_tap)
  for at, event in events {
    invariant (touches.pending?.finger == touchdown.finger)
      == (may_tap
        and is_alone
        and every past in events[..at] { leaves_a_tap(touchdown, target, past) })
    invariant if touches.pending is some(pending) and pending.finger == touchdown.finger {
      identical(pending, touchdown) and touches.fingers.get(touchdown.finger) == target
    }

    invariant if touches.pending?.finger == touchdown.finger and (old motion).is_in_range() {
      motion.is_in_range() and motion.hinge() == (old motion).hinge()
    }

    match event {
      :land(contact, other_target, other_may_tap) =>
        touches.land(contact, other_target, other_may_tap)
      :move(contact) => touches.move(contact)
      :lift(contact) => _ = touches.lift(contact)
      :cancel(finger) => touches.forget(finger)
      :remove(gone) => touches.forget_all_on(gone)
      :frame(now, length, pace) => {
        touches.pass_time(now)
        _ = motion.advance(frame_seconds(length), touches.allowed_pace(pace))
      }
      :control => touches.call_off()
    }
  }

  touches.lift(lift)
}
