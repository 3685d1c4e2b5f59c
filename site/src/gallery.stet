// All the walls, to choose from. A finished one shows the player's best border there, and each
// border is offered for that as it's finished.
import ./border { border_of }
import ./cutter
import ./game
import ./levels { Level }
import ./portfolio { Work }
import ./roundel { Roundel }
import ./saved
import ./sound
import ./tunes
import ./verdict { Stars, SureHand }
import ./wording { describe_effort }

// A save can run other handlers, so it's kept out of the press that finishes a border. No new wall
// can start for a second, so this never misses one.
task hang_when_finished {
  run while game.phase == :finished

  hang()
}

fn hang() {
  work = Work(game.level, game.round)
  saved.offer(work)
  sound.play(tunes.fanfare(work.score.stars()))
}

pub view Gallery() {
  <nav class="gallery" aria-label="Walls">
    for level in Level.all { <Choice level={level}/> }
  </nav>
}

view Choice(level: Level) {
  live best = saved.portfolio.best(level)
  live border = @best?.border() else border_of(cutter.deal(level, 0))
  live stars = @best?.score.stars() else 0
  live is_marked = @best?.score.shows_sure_hand() else false

  <button
    class="plain choice-{level.name}"
    aria-label={if @is_marked { "{level.title} (Sure hand)" } else { level.title }}
    aria-current={if level == game.level { "true" }}
    data-tip={
      if @best is some(work) {
        "Best: {work.score.percent()}% in {describe_effort(work.score)}"
      } else {
        "Not finished yet"
      }
    }
    on.click={game.choose(level)}
  >
    <Roundel level={level} border={@border} aria-hidden="true"/>
    {level.title}
    <Stars count={@stars}/>
    if @is_marked { <SureHand/> }
  </button>
}
