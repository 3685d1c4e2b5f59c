// What happens when the player leaves the window, or the page.
import router
import ./game
import ./saved

// This also ends a hurry, since a key that's let go in another window is never reported.
task pause_when_away {
  loop {
    await Window.wait_for(["blur"])
    game.pause()
  }
}

task ask_before_leaving {
  run while game.has_unfinished_work or saved.has_unsaved_border

  await router.ask_before_leaving("Leave, and lose the tiles that you've laid?")
}
