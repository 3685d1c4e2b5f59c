// How the sheet moves: it slides clockwise, and stands still while it's turned over and back.

// These are the seconds that a flip spends falling, pressed to the wall, and lifting.
const fall_time = 0.26
const press_time = 0.18
const lift_time = 0.36

// After a flip the sheet waits this long, so that the new tiles are seen before it slides over
// them.
const rest_time = 0.6

// A step is less than a column, so that there's a frame in which to press at every joint.
const longest_step = 0.991

// The moments of a flip at which something happens to the tiles.
pub type Beat = slapped | lifted

// `position` is how many columns the leading edge has traveled from the top.
pub type Motion {
  pub readonly position: F64 = 0.0,
  pub readonly flip_time: F64? = none,
  pub readonly rest_left: F64 = 0.0,
}
  claim 0.0 <= @rest_left <= rest_time
  claim if @flip_time is some(time) { time >= 0.0 }

pub fn Motion.new() -> Motion { Motion {} }

// The joint nearest the leading edge, which is where a flip would turn.
pub fn Motion.hinge(self) -> Int {
  claim if @is_in_range() { (F64(result) - @position).abs() <= 0.501 }

  @position.round().to_int() else panic("the sheet is lost")
}

pub fn Motion.is_sliding(self) -> Bool { @flip_time is none and @rest_left == 0.0 }

pub fn Motion.flip(edit self) {
  claim if (old self).next_beat() is none {
    @next_beat() == :slapped
  } else {
    identical(self, old self)
  }

  claim if (old self).is_in_range() { @is_in_range() and @hinge() == (old self).hinge() }

  if @flip_time is not none { return }
  proof rounding_twice(@position)
  @position = @position.round()
  @flip_time = 0.0
}

// After a peel, there are no new tiles to be seen.
pub fn Motion.end_rest(edit self) { @rest_left = 0.0 }

// `pace` is in columns a second. However long a step is, a flip has both its beats, in order.
pub fn Motion.advance(edit self, seconds: F64, pace: F64) -> Beat? {
  require seconds >= 0.0
  claim match result {
    none => @next_beat() == (old self).next_beat()
    some(:slapped) => (old self).next_beat() == :slapped and @next_beat() == :lifted
    some(:lifted) => (old self).next_beat() == :lifted and @next_beat() is none
  }

  // The sheet stands still all through a flip.
  claim (old self).next_beat() is none or identical(@position, old @position)

  // With no pace, it stays just where it is.
  claim if (old self).is_in_range() and seconds.is_finite() and pace == 0.0 {
    @position == old @position and @hinge() == (old self).hinge()
  }

  // No step passes a joint by, however long or fast it is.
  claim if (old self).is_in_range() and seconds.is_finite() and pace.is_finite() and pace >= 0.0 {
    0 <= @hinge() - (old self).hinge() <= 1
  }

  // Between flips, each step uses up some of the rest or moves the sheet on.
  claim if old @flip_time is none
      and (old self).is_in_range()
      and 0.0009 <= seconds <= 0.11
      and 1.0 <= pace <= 9.0 {
    old @position <= @position <= old @position + 1.0
      and @position - @rest_left >= old @position - old @rest_left + 0.0008
  }

  before = @flip_time else {
    step = min(max(seconds - @rest_left, 0.0) * pace, longest_step)
    prove if seconds.is_finite() and pace.is_finite() and pace >= 0.0 {
      0.0 <= step <= longest_step
    }

    prove if seconds <= 0.11 and 1.0 <= pace <= 9.0 { step >= seconds - @rest_left - 1e-6 }
    proof rounding_a_step(@position, step)
    @position += step
    @rest_left = max(@rest_left - seconds, 0.0)
    return none
  }

  after = before + seconds
  @flip_time = after
  if before < fall_time <= after { return :slapped }
  if after < fall_time + press_time + lift_time { return none }
  @flip_time = none
  @rest_left = rest_time
  :lifted
}

// How far the sheet is turned over, from 0 when it's face up to 1 when it's flat on the wall.
pub fn Motion.turned(self) -> F64 {
  time = @flip_time else return 0.0
  if time < fall_time { return (time / fall_time).pow(1.6) }
  lift = ((time - fall_time - press_time) / lift_time).clamp(0.0, 1.0)
  1.0 - lift * lift * (3.0 - 2.0 * lift)
}

// What the flip that's under way will do next, or none if there isn't one.
pub spec fn Motion.next_beat(self) -> Beat? {
  if (try @flip_time) < fall_time { :slapped } else { :lifted }
}

// Rounding grows with the position. A hurried sheet would take over a year to get this far.
pub spec fn Motion.is_in_range(self) -> Bool { 0.0 <= @position <= 1e9 }

proof fn rounding_twice(position: F64) {
  claim if 0.0 <= position <= 1e9 {
    position.round().round().to_int() == position.round().to_int()
  }
}

proof fn rounding_a_step(position: F64, step: F64) {
  claim if 0.0 <= position <= 1e9 and 0.0 <= step <= longest_step {
    position.round().to_int() is some(from)
      and (position + step).round().to_int() is some(to)
      and from <= to <= from + 1
  }
}
