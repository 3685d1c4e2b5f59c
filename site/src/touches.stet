// Tells a tap from a pinch, a swipe, a long hold or a touch that's interrupted. The main button
// counts as part of the wall here.

// These are in milliseconds and in pixels.
const longest_tap = 500.0
const farthest_stray = 10.0

// Where a finger was, and when.
pub data Contact { finger: Int, x: F64, y: F64, time: F64 }

fn Contact.is_near(self, other: Contact) -> Bool {
  (other.x - @x).hypot(other.y - @y) <= farthest_stray
}

fn Contact.is_recent(self, now: F64) -> Bool { now - @time <= longest_tap }

// `pending` is how a finger landed, for as long as its touch could still turn out to be a tap.
pub type Touches { pub readonly fingers: Set<Int> = Set(), pub readonly pending: Contact? = none }
  // That finger is still on the wall, and it's alone there.
  claim if @pending is some(landing) { @fingers.has(landing.finger) and @fingers.size == 1 }

pub fn Touches.new() -> Touches { Touches {} }

// The sheet waits for what may be a tap, so that a tap is never late.
pub fn Touches.holds_sheet(self) -> Bool { @pending is not none }

pub fn Touches.allowed_pace(self, pace: F64) -> F64 {
  // The sheet is never left held once no finger is on the wall.
  claim if @fingers.is_empty() { identical(result, pace) }

  if @holds_sheet() { 0.0 } else { pace }
}

// A finger that may not tap is still on the wall, and counts against any other.
pub fn Touches.land(edit self, contact: Contact, may_tap: Bool) {
  claim every finger: Int {
    @fingers.has(finger) == (finger == contact.finger or (old @fingers).has(finger))
  }

  @fingers.add(contact.finger)
  @pending = if may_tap and @fingers.size == 1 { contact } else { none }
}

pub fn Touches.move(edit self, contact: Contact) {
  claim identical(@fingers, old @fingers)

  landing = @pending else return
  if contact.finger == landing.finger and not landing.is_near(contact) { @call_off() }
}

// Returns whether the touch was a tap.
pub fn Touches.lift(edit self, contact: Contact) -> Bool {
  claim every finger: Int {
    @fingers.has(finger) == (finger != contact.finger and (old @fingers).has(finger))
  }

  // A tap is used up, so it can't act twice.
  claim if result { (old self).holds_sheet() and not @holds_sheet() }

  is_tap = @pending is some(landing)
    and landing.finger == contact.finger
    and landing.is_near(contact)
    and landing.is_recent(contact.time)

  @forget(contact.finger)
  is_tap
}

// Ends a touch without a tap.
pub fn Touches.forget(edit self, gone: Int) {
  claim every finger: Int {
    @fingers.has(finger) == (finger != gone and (old @fingers).has(finger))
  }

  if @pending?.finger == gone { @call_off() }
  @fingers.swap_remove(gone)
}

pub fn Touches.pass_time(edit self, now: F64) {
  claim identical(@fingers, old @fingers)

  // The sheet is let go after half a second, even if the browser never reports the lift.
  claim if @pending is some(landing) { now - landing.time <= 500.0 }

  landing = @pending else return
  if not landing.is_recent(now) { @call_off() }
}

// No finger that's down now will tap.
pub fn Touches.call_off(edit self) {
  claim identical(@fingers, old @fingers)

  @pending = none
}
