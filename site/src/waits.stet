// The short waits that keep one press too many from doing harm.

// A press that comes this soon after another may be the second half of a double one.
const double_press_time = 350ms

// A press that comes this soon after the last flip, or the verdict, was probably meant for Flip.
const time_to_look = 1s

// A double click on Start or Resume mustn't also flip.
pub live before_flip = countdown(double_press_time)

// Peel hands the focus to the main button, so Enter twice on Peel mustn't also press that.
pub live before_enter = countdown(double_press_time)

// A border that has only just begun to wait mustn't be set.
pub live before_setting = countdown(time_to_look)

// A border that has only just been finished mustn't be cleared away.
pub live before_new_wall = countdown(time_to_look)

helper countdown(length: Duration) {
  pub live is_running = start.running

  pub action start() {
    restart if running

    await sleep(length)
  }

  pub fn stop() { start.stop() }
}
