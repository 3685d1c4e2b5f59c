// The score so far, and the buttons that play the game.
import icons { Icon }
import ./focus { focus_main_button, main_button_id }
import ./game
import ./levels { advice }
import ./pointers { contact_of }
import ./touches { Contact, Touches }
import ./wording { describe_flip, describe_peel, reason_for_waiting }

pub view Controls() {
  <section class="controls" aria-label="Play">
    <Tally/>
    <p class="report" role="status">
      match game.round.last_move {
        some(:flipped(report)) => "{describe_flip(report)}"
        some(:peeled(tiles)) => "{describe_peel(tiles, game.round.peels_left())}"
        none => "{advice(game.level)}"
      }
      if game.phase == :waiting { " {reason_for_waiting}" }
    </p>
    <div class="buttons"><HurryButton/><MainButton/><PeelButton/><PauseButton/></div>
    <p class="keys">
      <kbd>"Space"</kbd>" flips · "<kbd>"Backspace"</kbd>" peels · hold "
      <kbd>"→"</kbd>" to hurry · "<kbd>"Esc"</kbd>" pauses"
    </p>
  </section>
}

view Tally() {
  <dl class="tally">
    <div><dt>"On paper"</dt><dd>{game.border.gap_count()}</dd></div>
    <div><dt>"Wrong"</dt><dd>{game.border.wrong_count()}</dd></div>
    <div><dt>"Flips"</dt><dd>{game.round.flips}</dd></div>
  </dl>
}

// Pointers and fingers work here just as they do on the wall.
view MainButton() {
  <button
    id={main_button_id}
    class="primary main"
    on.mount={focus_main_button()}
    on.pointerdown={pointers.down(event, :main_button)}
    on.pointermove={pointers.move(event)}
    on.pointerup={pointers.up(event)}
    on.pointercancel={pointers.cancel(event)}
    on.click={pointers.click(event)}
  >
    if game.phase == :playing {
      <Icon name={icons.flip_vertical_2}/>"Flip"
    } else if game.phase == :waiting {
      "Let it set"
    } else {
      <Icon name={icons.play}/>
      if game.phase == :paused { "Resume" } else { "Start" }
    }
  </button>
}

// Having a handler for moves makes the button hear a release that's outside it.
view HurryButton() {
  <button
    class="hurry"
    aria-pressed={game.is_hurrying}
    disabled={game.phase != :playing}
    on.pointerdown={game.hurry(event.button == 0)}
    on.pointermove={}
    on.pointerup={game.hurry(false)}
    on.pointercancel={game.hurry(false)}
    on.contextmenu.prevent={}
    on.click={if event.click_count == 0 { game.hurry(not game.is_hurrying) }}
  >
    <Icon name={icons.fast_forward}/>"Hurry"
  </button>
}

// This waits for a click, so that a swipe that starts here spends no peel. A browser makes no click
// of a tap while another finger is down, as on Hurry, so the button also tells taps for itself.
view PeelButton() {
  var touches = Touches()
  live left = game.round.peels_left()

  // A button that's disabled under a finger may never hear it lift, so each touch starts afresh.
  fn land(contact: Contact) {
    @touches = Touches()
    @touches.land(contact, :peel_button, game.can_peel())
  }

  // A peel disables this button, so the focus has to go elsewhere.
  fn peel() {
    game.peel()
    focus_main_button()
  }

  <button
    class="peel"
    aria-label="Peel ({@left} left)"
    disabled={not game.can_peel()}
    on.click={peel()}
    on.pointerdown={if event.touch { land(contact_of(event)) }}
    on.pointermove={@touches.move(contact_of(event))}
    on.pointerup={if @touches.lift(contact_of(event)) { peel() }}
  >
    <Icon name={icons.undo_2}/><span>"Peel "<b>{@left}</b></span>
  </button>
}

view PauseButton() {
  <button aria-label="Pause" disabled={game.phase != :playing} on.click={game.pause()}>
    <Icon name={icons.pause}/>
  </button>
}
