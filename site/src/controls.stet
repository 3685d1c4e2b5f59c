// The score so far, and the buttons that play the game.
import icons { Icon }
import ./game
import ./levels { advice }
import ./wording { describe_landing }

pub view Controls() {
  <section class="controls" aria-label="Play">
    <Tally/>
    <p class="report" role="status">
      if game.round.last_landing is some(landing) {
        {describe_landing(landing)}
      } else {
        {advice(game.level)}
      }
    </p>
    <div class="buttons"><MainButton/></div>
  </section>
}

view Tally() {
  <dl class="tally">
    <div><dt>"On paper"</dt><dd>{game.border.gap_count()}</dd></div>
    <div><dt>"Wrong"</dt><dd>{game.border.wrong_count()}</dd></div>
    <div><dt>"Flips"</dt><dd>{game.round.flips}</dd></div>
  </dl>
}

// Timing is the game, so this acts as the pointer goes down. A click that has no pointer behind it
// comes from a keyboard or a screen reader.
view MainButton() {
  <button
    class="primary main"
    autofocus
    on.pointerdown={if event.button == 0 { game.press() }}
    on.click={if event.click_count == 0 { game.press() }}
  >
    if game.phase == :playing {
      <Icon name={icons.flip_vertical_2}/>"Flip"
    } else {
      <Icon name={icons.play}/>"Start"
    }
  </button>
}
