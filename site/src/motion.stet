// How the sheet moves: it slides clockwise, and stands still while it's turned over and back.

// These are the seconds that a flip spends falling, pressed to the wall, and lifting.
const fall_time = 0.26
const press_time = 0.18
const lift_time = 0.36

// After a flip the sheet waits this long, so that the new tiles are seen before it slides over
// them.
const rest_time = 0.6

// The moments of a flip at which something happens to the tiles.
pub type Beat = slapped | lifted

// `position` is how many columns the leading edge has traveled from the top.
pub type Motion { pub readonly position: F64 = 0.0, flip_time: F64? = none, rest_left: F64 = 0.0 }

pub fn Motion.new() -> Motion { Motion {} }

// The joint nearest the leading edge, which is where a flip would turn.
pub fn Motion.hinge(self) -> Int { @position.round().to_int() else panic("the sheet is lost") }

pub fn Motion.is_sliding(self) -> Bool { @flip_time is none and @rest_left == 0.0 }

pub fn Motion.flip(edit self) {
  if @flip_time is not none { return }
  @position = @position.round()
  @flip_time = 0.0
}

// `pace` is in columns a second. However long a step is, a flip has both its beats, in order.
pub fn Motion.advance(edit self, seconds: F64, pace: F64) -> Beat? {
  before = @flip_time else {
    @position += max(seconds - @rest_left, 0.0) * pace
    @rest_left = max(@rest_left - seconds, 0.0)
    return none
  }

  after = before + seconds
  @flip_time = after
  if before < fall_time <= after { return :slapped }
  if after < fall_time + press_time + lift_time { return none }
  @flip_time = none
  @rest_left = rest_time
  :lifted
}

// How far the sheet is turned over, from 0 when it's face up to 1 when it's flat on the wall.
pub fn Motion.turned(self) -> F64 {
  time = @flip_time else return 0.0
  if time < fall_time { return (time / fall_time).pow(1.6) }
  lift = ((time - fall_time - press_time) / lift_time).clamp(0.0, 1.0)
  1.0 - lift * lift * (3.0 - 2.0 * lift)
}
