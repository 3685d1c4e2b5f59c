// Moves the game on with each of the browser's frames.
import ./game
import ./pace { frame_seconds, pace_for }
import ./pointers
import ./saved

live pace = pace_for(game.level, saved.settings.is_guided, game.is_hurrying)

task animate {
  run while game.phase == :playing

  var last_frame = await Window.next_frame()
  loop {
    now = await Window.next_frame()
    pointers.pass_time(now)
    game.advance(frame_seconds(now - last_frame), pointers.allowed_pace(@pace))
    last_frame = now
  }
}
