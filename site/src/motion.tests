test "a flip turns on the nearest joint, whether that's ahead or behind" {
  var motion = Motion()
  seconds = each(0.13, 0.17)
  for _ in 0..10 { _ = motion.advance(seconds, 2.0) }
  motion.flip()
  expect motion.position == 3.0 and motion.hinge() == 3
}

test "the sheet lies flat when it's slapped, and a second press doesn't start the flip over" {
  var motion = Motion()
  motion.flip()
  expect motion.advance(0.2, 2.0) is none and 0.0 < motion.turned() < 1.0
  motion.flip()
  expect motion.advance(0.1, 2.0) == :slapped and motion.turned() == 1.0
  expect motion.advance(0.6, 2.0) == :lifted and motion.turned() == 0.0
  expect motion.position == 0.0
}

test "a flip slaps once and then lifts once, however the frames fall" (milliseconds: List<u16>) {
  var motion = Motion(), beats = List<Beat>()
  motion.flip()
  for step in milliseconds + [1000, 1000] {
    if motion.advance(F64(step) / 1000.0, 2.0) is some(beat) { beats.push(beat) }
  }

  expect beats == [Beat.slapped, Beat.lifted]
}

test "the sheet rests after a flip, and then slides on" {
  var motion = Motion()
  motion.flip()
  _ = motion.advance(0.5, 2.0)
  expect motion.advance(0.5, 2.0) == :lifted
  _ = motion.advance(0.6, 2.0)
  expect motion.position == 0.0
  for _ in 0..2 { _ = motion.advance(0.25, 2.0) }
  expect motion.position == 1.0
}
