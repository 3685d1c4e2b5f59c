// What takes the controls' place once a border is finished.
import icons { Icon }
import ./focus { focus_in_place }
import ./game
import ./score { Score }
import ./wording { describe_score, headline }

// This takes the focus itself, so that one press too many doesn't skip past the finished border.
pub view Verdict(score: Score) {
  <section
    id="verdict"
    class="verdict"
    aria-label="Result"
    tabindex="-1"
    on.mount={focus_in_place("verdict")}
    on.keydown.space={if event.target_is_self { event.prevent_default() }}
  >
    <div class="honors">
      <Stars count={score.stars()}/>
      if score.shows_sure_hand() { <SureHand/> }
    </div>
    <h3>{headline(score.stars())}</h3>
    <p role="status">{describe_score(score)}</p>
    if score.wrong > 0 {
      <label>
        <input
          type="checkbox"
          role="switch"
          checked={game.marks_mistakes}
          on.change={game.mark_mistakes(checked)}
        />
        "Mark the wrong tiles"
      </label>
    }
    <div class="buttons onward">
      <button on.click={game.begin(game.level)}>"Play again"</button>
      if game.level.next() is some(next) {
        <button class="primary" on.click={game.begin(next)}>"On to {next.title}"</button>
      }
    </div>
  </section>
}

pub view Stars(count: Int) {
  <span class="stars" role="img" aria-label="{count} of 3 stars">
    for star in 0..3 {
      <span class.earned={star < count}><Icon name={icons.star}/></span>
    }
  </span>
}

pub view SureHand() {
  <span class="sure-hand">"Sure hand"</span>
}
