// Generated gestures on the wall and the main button, in a real browser.
import test_tabs { BrowserTab, wait }
import ./player { Earplugs, main_button, open_phone, position, speed, start, tally, wall }
import ./sound { Speaker }

with test_tabs, Speaker = Earplugs {}

// A nudge is 6 pixels, so it takes two to stray. A slide is far enough for the browser to take
// over.
type Step = land(Spot) | nudge | nudge_back | slide | linger | lift_oldest | lift_newest | interrupt
type Spot = on_wall | on_button

// `strayed` is how far the finger is to the right of where it landed.
data Finger { number: Int, spot: Spot, strayed: F64 = 0.0 }

fn Finger.place(self) -> (Text, F64, F64) {
  match @spot {
    :on_wall => (wall, 150.0 + @strayed, 90.0 + 20.0 * F64(@number))
    :on_button => (main_button, 80.0 + @strayed, 5.0 + 6.0 * F64(@number))
  }
}

// Lands a finger, takes steps for as long as any is down, and lifts those that are left.
// It returns whether that was a tap, and expects the sheet to stand just while it could be.
fn gesture(tab: BrowserTab, first: Spot, steps: [Step], is_playing: Bool) -> Bool {
  var down = List<Finger>(), landings = 0, time = 0ms, is_tap = true
  for step in [Step.land(first)] + steps {
    match step {
      :land(spot) => {
        landings += 1
        finger = Finger { number: landings, spot }
        (target, x, y) = finger.place()
        tab.finger_down(target, x, y, finger: finger.number)
        down.push(finger)
        if landings > 1 { is_tap = false }
      }
      :nudge | :nudge_back | :slide => {
        edit finger = down[0]
        finger.strayed += match step {
          :nudge => -6.0
          :nudge_back => 6.0
          else => -24.0
        }

        (target, x, y) = finger.place()
        tab.finger_move(target, x, y, finger: finger.number)
        if finger.strayed.abs() > 10.0 { is_tap = false }
      }
      :linger => {
        before = position(tab)
        wait(350ms)
        time += 350ms
        if time > 500ms { is_tap = false }
        expect (position(tab) > before) == (is_playing and not is_tap)
      }
      :lift_oldest => tab.finger_up(finger: down.remove(0).number)
      :lift_newest => tab.finger_up(finger: down.remove(down.size - 1).number)
      :interrupt => {
        tab.cancel_touch()
        return false
      }
    }

    if down.is_empty() { break }
  }

  for finger in down { tab.finger_up(finger: finger.number) }

  is_tap
}

type State = ready | playing | paused
type Steps = List<Step> where it.size <= 6

test "of all gestures only a tap acts, and none leaves the sheet held or spoils the next tap" (
  state: State,
  first: Spot,
  steps: Steps,
) {
  set_time_limit(240s)
  tab = open_phone()
  if state != :ready { start(tab, by_touch: true) }
  if state == :paused { tab.press("escape") }

  is_tap = gesture(tab, first, steps, state == :playing)
  is_playing = is_tap or state == :playing
  flips = if is_tap and state == :playing { 1 } else { 0 }
  wait(2s)
  expect (speed(tab), tally(tab)[2]) == (if is_playing { 3.0 } else { 0.0 }, flips)

  tab.tap(wall)
  wait(2s)
  expect (speed(tab), tally(tab)[2]) == (3.0, if is_playing { flips + 1 } else { 0 })
}

test "two fingers on Resume are no tap" {
  tab = open_phone()
  start(tab, by_touch: true)
  tab.press("escape")
  expect not gesture(tab, :on_button, [:land(:on_button)], false)
  expect tab.is_visible("Resume")
}
