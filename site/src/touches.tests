const touchdown = Contact { finger: 1, x: 100.0, y: 200.0, time: 7000.0 }
const second = Contact { ..touchdown, finger: 2 }

fn landed(may_tap: Bool = true) -> Touches {
  var touches = Touches()
  touches.land(touchdown, :wall, may_tap)
  touches
}

test "a tap may last half a second and no longer, even if no frame comes in that time" {
  (time, is_tap) = each((7000.0, true), (7500.0, true), (7500.1, false))
  var touches = landed()
  if each(false, true) {
    touches.pass_time(time)
    expect touches.holds_sheet() == is_tap
  }

  expect touches.lift(Contact { ..touchdown, time }) == is_tap
  expect not touches.holds_sheet()
}

test "a tap may stray 10 pixels in any direction and no farther, even if it comes back" {
  (x, y, is_tap) =
    each((110.0, 200.0, true), (94.0, 192.0, true), (100.0, 189.9, false), (108.0, 208.0, false))
  var touches = landed()
  strayed = Contact { ..touchdown, x, y }
  comes_back = each(false, true)
  if comes_back { touches.move(strayed) }
  expect touches.lift(if comes_back { touchdown } else { strayed }) == is_tap
}

test "a finger that can't tap holds no sheet, but keeps others from tapping until it lifts" {
  why = each("ignored", "slow", "called off")
  var touches = landed(may_tap: why != "ignored")
  if why == "slow" { touches.pass_time(8000.0) }
  if why == "called off" { touches.call_off() }
  expect not touches.holds_sheet()

  touches.land(second, :wall, true)
  expect not touches.holds_sheet()
  expect not touches.lift(second)
  expect not touches.lift(touchdown)
  touches.land(second, :wall, true)
  expect touches.lift(second)
}

test "a lift that's reported twice taps once" {
  var touches = landed()
  expect touches.lift(touchdown)
  expect not touches.lift(touchdown)
}

test "a target that goes takes only its own fingers with it" {
  gone = each(Target.wall, :main_button)
  var touches = landed()
  touches.forget_all_on(gone)
  expect touches.holds_sheet() == (gone != :wall)
  touches.land(second, :main_button, true)
  expect touches.lift(second) == (gone == :wall)
}
