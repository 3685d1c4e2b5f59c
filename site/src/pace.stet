// How fast the sheet goes.
import ./levels { Level }

// A frame that comes later than this counts as this many milliseconds, so the sheet never jumps.
const longest_frame = 100.0
const hurry_factor = 3.0
const guided_pace = 2.0

// This is in columns a second.
pub fn pace_for(level: Level, is_guided: Bool, is_hurrying: Bool) -> F64 {
  claim result.is_finite() and result >= 1.0
  claim is_hurrying or result <= 9.0

  steady = if is_guided { guided_pace } else { level.pace }
  if is_hurrying { steady * hurry_factor } else { steady }
}

// How much of the game's time passes in a frame. If it ran backward, a flip could land twice.
pub fn frame_seconds(milliseconds: F64) -> F64 {
  claim 0.0 <= result <= 0.11
  claim if milliseconds >= 1.0 { result >= 0.0009 }

  if milliseconds > 0.0 { min(milliseconds, longest_frame) / 1000.0 } else { 0.0 }
}
