// Tells a tap from a pinch, a swipe, a long hold or a touch that's interrupted. The fingers in one
// Touches count against each other. pointers.stet has one for the wall and the main button
// together, and PeelButton in controls.stet has one of its own.

// These are in milliseconds and in pixels.
const longest_tap = 500.0
const farthest_stray = 10.0

pub type Target = wall | main_button | peel_button

// Where a finger was, and when.
pub data Contact { finger: Int, x: F64, y: F64, time: F64 }

fn Contact.is_near(self, other: Contact) -> Bool {
  (other.x - @x).hypot(other.y - @y) <= farthest_stray
}

fn Contact.is_recent(self, now: F64) -> Bool { now - @time <= longest_tap }

// `fingers` has each finger that's down, with what it landed on. `pending` is a finger's first
// contact, for as long as its touch could still turn out to be a tap.
pub type Touches {
  pub readonly fingers: Map<Int, Target> = Map(),
  pub readonly pending: Contact? = none,
}
  // That finger is still down, and no other is.
  claim if @pending is some(touchdown) { @fingers.has(touchdown.finger) and @fingers.size == 1 }

pub fn Touches.new() -> Touches { Touches {} }

// The sheet waits for what may be a tap, so that a tap is never late.
pub fn Touches.holds_sheet(self) -> Bool { @pending is not none }

pub fn Touches.allowed_pace(self, pace: F64) -> F64 {
  // The sheet is never left held once no finger is down.
  claim if @fingers.is_empty() { identical(result, pace) }

  if @holds_sheet() { 0.0 } else { pace }
}

// A finger that may not tap is still down, and counts against any other.
pub fn Touches.land(edit self, contact: Contact, target: Target, may_tap: Bool) {
  claim every finger: Int {
    @fingers.get(finger)
      == if finger == contact.finger { target } else { (old @fingers).get(finger) }
  }

  @fingers[contact.finger] = target
  @pending = if may_tap and @fingers.size == 1 { contact } else { none }
}

pub fn Touches.move(edit self, contact: Contact) {
  claim identical(@fingers, old @fingers)

  touchdown = @pending else return
  if contact.finger == touchdown.finger and not touchdown.is_near(contact) { @call_off() }
}

// Returns whether the touch was a tap.
pub fn Touches.lift(edit self, contact: Contact) -> Bool {
  claim every finger: Int {
    @fingers.get(finger) == if finger == contact.finger { none } else { (old @fingers).get(finger) }
  }

  // A tap is used up, so it can't act twice.
  claim if result { (old self).holds_sheet() and not @holds_sheet() }

  is_tap = @pending is some(touchdown)
    and touchdown.finger == contact.finger
    and touchdown.is_near(contact)
    and touchdown.is_recent(contact.time)

  @forget(contact.finger)
  is_tap
}

// Ends a touch without a tap.
pub fn Touches.forget(edit self, gone: Int) {
  claim every finger: Int {
    @fingers.get(finger) == if finger == gone { none } else { (old @fingers).get(finger) }
  }

  if @pending?.finger == gone { @call_off() }
  _ = @fingers.swap_remove(gone)
}

// Ends every touch on one target, without a tap.
pub fn Touches.forget_all_on(edit self, gone: Target) {
  claim every finger: Int {
    was = (old @fingers).get(finger)
    @fingers.get(finger) == if was == gone { none } else { was }
  }

  if @pending is some(touchdown) and @fingers.get(touchdown.finger) == gone { @call_off() }
  @fingers.retain((_, target) => target != gone)
}

pub fn Touches.pass_time(edit self, now: F64) {
  claim identical(@fingers, old @fingers)

  // The sheet is let go after half a second, even if the browser never reports the lift.
  claim if @pending is some(touchdown) { now - touchdown.time <= 500.0 }

  touchdown = @pending else return
  if not touchdown.is_recent(now) { @call_off() }
}

// No finger that's down now will tap.
pub fn Touches.call_off(edit self) {
  claim identical(@fingers, old @fingers)

  @pending = none
}
