// A game of flipping sheets of tiles into a mosaic's border. This file lays out the page. It
// imports frames.stet and leaving.stet for their tasks, which start with the page.
import widgets/dialog
import widgets/tooltips
import ./controls { Controls }
import ./frames
import ./gallery { Gallery }
import ./game
import ./header { Header }
import ./keys
import ./leaving
import ./mosaic { Mosaic }
import ./motion { Motion }
import ./notice { SaveNotice }
import ./pointers
import ./portfolio { Work }
import ./round { Round }
import ./saved
import ./sound { Speaker, WebAudio }
import ./stage { Stage }
import ./verdict { Verdict }

with Speaker = WebAudio {}

// Only a flip's beats lay tiles or change the sheet, and only a finished round is saved. These hold
// for every handler, including any that's added later.
claim never uses Mosaic.flipped except [Round.slap]
claim never uses Round.slap except [game.advance]
claim never uses Round.lift except [game.advance]
claim never uses Motion.advance except [game.advance]
claim never uses game.advance except [frames.animate]
claim never uses saved.offer except [gallery.hang]
claim before Round.slap { Motion.advance returned some(:slapped) }
claim before Round.lift { Motion.advance returned some(:lifted) }

claim before Round.slap(_, hinge) {
  any Motion.hinge returned joint { joint == hinge }
}

claim before saved.offer(work) {
  any Work.new returned made { made == work }
}

// Only the player's peel takes tiles off, and only when it's allowed. Wet tiles are only told to
// set as the border is finished.
claim never uses Round.peel except [game.peel]
claim before Round.peel { game.can_peel returned true }
claim never uses Round.let_set except [game.finish]

// Only a press starts a flip, and no touch but a tap makes a press. Each of these functions either
// handles keys or has a claim that says so.
claim never uses Motion.flip except [game.press]

claim never uses game.press except [keys.down, pointers.down, pointers.up, pointers.click]

// Window.focus can scroll the wall out of view, so it's only for where the page then goes to the
// top.
claim never uses Window.focus except [game.begin]

// A reload would otherwise go back to where the page was scrolled, as to the gallery.
task open_at_the_wall {
  await next_draw()
  Window.scroll("html", 0, 0)
}

view Page() {
  <main on.keydown={keys.down(event)} on.keyup={keys.up(event)}>
    <Header/>
    <Stage/>
    <div class="panel">
      <hgroup>
        <h2>{game.level.title}</h2>
        <p>{game.level.pattern}</p>
      </hgroup>
      if game.phase == :finished { <Verdict score={game.round.score()}/> } else { <Controls/> }
      <Gallery/>
    </div>
    <SaveNotice/>
    <dialog.ConfirmDialog/>
    <tooltips.Tooltips/>
  </main>
}
