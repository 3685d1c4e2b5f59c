// The game in progress: its phases, and the moves that lead from one to another.
import widgets/dialog
import ./cutter
import ./focus { focus_main_button, main_button_id }
import ./levels { Level }
import ./motion { Motion }
import ./pointers
import ./round { Round }
import ./saved
import ./sound { Speaker }
import ./tunes
import ./waits

pub type Phase = ready | playing | paused | waiting | finished

pub var level = saved.portfolio.next_level()
pub var round = new_round(@level)
pub var motion = Motion()
pub var phase = Phase.ready
pub var is_hurrying = false
pub var marks_mistakes = true

// Once the last sheet has been put away, the border waits, or else it has set and has its verdict.
tested claim (@phase is :waiting | :finished) == (@round.in_hand is none)
tested claim (@phase == :waiting) == @round.is_waiting()
tested claim (@phase == :finished) == @round.is_finished()

pub live border = @round.border()
pub live wet_cells = @round.wet_cells()
pub live has_unfinished_work = @round.flips > 0 and @phase != :finished

// The first wall always has the guide, since that's what teaches the mirror.
pub live has_guide = saved.settings.is_guided or @level == :ostia

fn new_round(wall: Level) -> Round { Round(cutter.deal(wall, Random.below(1_000_000_000))) }

// Cuts a wall afresh, and waits for the player to start.
pub fn begin(wall: Level) {
  if @phase == :finished and waits.before_new_wall.is_running { return }
  @level = wall
  @round = new_round(wall)
  @motion = Motion()
  @phase = :ready
  @is_hurrying = false
  pointers.call_off_tap()
  Window.focus(main_button_id)
  Window.scroll("html", 0, 0)
}

// Choosing the wall that's in play starts it over.
pub action choose(wall: Level) {
  skip if running

  if @has_unfinished_work {
    pause()
    question = if wall == @level { "Start this wall over?" } else { "Leave for {wall.title}?" }

    is_sure = await dialog.confirm(
      question,
      detail: "The tiles that you've laid here will be chipped out.",
      accept: "Chip them out",
      decline: "Keep working",
    )
    if not is_sure { return }
  }

  begin(wall)
}

pub fn mark_mistakes(is_on: Bool) { @marks_mistakes = is_on }

// The game's one button.
pub fn press() {
  Speaker.wake()
  if not takes_presses() { return }
  pointers.call_off_tap()
  match @phase {
    :playing => @motion.flip()
    :waiting => finish()
    else => play()
  }
}

pub fn takes_presses() -> Bool {
  match @phase {
    :ready | :paused => true
    :playing => not waits.before_flip.is_running and @motion.flip_time is none
    :waiting => not waits.before_setting.is_running and not choose.running
    :finished => false
  }
}

// The only dialog is the one that `choose` opens.
pub fn can_peel() -> Bool {
  @round.has_wet_tiles() and @motion.flip_time is none and not choose.running
}

pub fn peel() {
  if not can_peel() { return }
  pointers.call_off_tap()
  @round.peel()
  @motion.end_rest()
  waits.before_enter.start()

  // A waiting border goes back into play, and can be flipped at once.
  if @phase == :waiting {
    @phase = :playing
    waits.before_flip.stop()
  }
}

fn play() {
  @phase = :playing
  waits.before_flip.start()
}

pub fn pause() {
  if @phase == :playing {
    @phase = :paused
    focus_main_button()
  }

  @is_hurrying = false
  pointers.call_off_tap()
}

pub fn hurry(is_held: Bool) { @is_hurrying = is_held and @phase == :playing }

// Lets one frame's time pass. `pace` is in columns a second.
pub fn advance(seconds: F64, pace: F64) {
  beat = @motion.advance(seconds, pace) else return
  match beat {
    :slapped => {
      @round.slap(@motion.hinge())
      if @round.last_move is some(:flipped(report)) { sound.play(tunes.slap(report)) }
    }
    :lifted => {
      @round.lift()
      if @round.is_waiting() { wait_to_set() } else if @round.in_hand is none { finish() }
    }
  }
}

fn wait_to_set() {
  @phase = :waiting
  @is_hurrying = false
  focus_main_button()
  waits.before_setting.start()
}

fn finish() {
  @round.let_set()
  @phase = :finished
  waits.before_new_wall.start()

  // The verdict takes the main button's place.
  pointers.forget_fingers_on(:main_button)
}
