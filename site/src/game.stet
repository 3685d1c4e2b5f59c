// The game in progress, and everything that the player can do to it.
import ./cutter
import ./levels { Level }
import ./motion { Motion }
import ./round { Round }

// A frame that comes later than this counts as this many milliseconds, so the sheet never jumps.
const longest_frame = 100.0

pub type Phase = ready | playing | finished

pub var level = Level.ostia
pub var round = new_round(@level)
pub var motion = Motion()
pub var phase = Phase.ready

pub live border = @round.border()

fn new_round(wall: Level) -> Round { Round(cutter.deal(wall, Random.below(1_000_000_000))) }

// The game's one button.
pub fn press() {
  match @phase {
    :ready => play()
    :playing => if not settle.running { @motion.flip() }
    :finished => {}
  }
}

fn play() {
  @phase = :playing
  settle()
}

// Presses are ignored while this runs, so that a double click on Start doesn't also flip.
action settle() {
  restart if running

  await sleep(350ms)
}

task animate {
  run while @phase == :playing

  var last_frame = await Window.next_frame()
  loop {
    now = await Window.next_frame()
    advance(min(now - last_frame, longest_frame) / 1000.0)
    last_frame = now
  }
}

fn advance(seconds: F64) {
  beat = @motion.advance(seconds, @level.pace) else return
  match beat {
    :slapped => @round.slap(@motion.hinge())
    :lifted => {
      @round.lift()
      if @round.in_hand is none { @phase = :finished }
    }
  }
}
