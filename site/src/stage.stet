// The wall, and the sheet that rides around it. The sheet is a picture of its own, so that the
// browser can turn it without painting the wall again.
import ./game
import ./marks { Crosses, Flash, Guide }
import ./pointers
import ./roundel { Roundel }
import ./sheet { Sheet }

pub view Stage() {
  <div
    class="stage"
    class.finished={game.phase == :finished}
    on.pointerdown={pointers.down(event, :wall)}
    on.pointermove={pointers.move(event)}
    on.pointerup={pointers.up(event)}
    on.pointercancel={pointers.cancel(event)}
  >
    <Roundel
      class="wall"
      level={game.level}
      border={game.border}
      role="img"
      aria-label="The border at {game.level.title}"
    />
    <Marks/>
    if game.round.in_hand is some(sheet) { <Carriage sheet={sheet}/> }
  </div>
}

view Marks() {
  <svg viewBox="-500 -500 1000 1000" aria-hidden="true">
    if game.phase == :finished {
      if game.marks_mistakes {
        <Crosses class="mistakes" ring={game.border.ring} cells={game.border.cells}/>
      }
    } else if game.round.last_move is some(:flipped(report)) {
      <Flash
        key={game.round.flips}
        ring={game.border.ring}
        stuck={report.stuck}
        wet={game.wet_cells}
      />
    }
  </svg>
}

view Carriage(sheet: Size) {
  live tiles = game.round.tiles_on(sheet)
  live width = game.round.width_of(sheet)
  live offcut = game.round.offcut_of(sheet)
  live turns = game.motion.position / F64(game.border.ring.columns)
  live turned = game.motion.turned()
  live hinge = game.motion.hinge()

  if game.has_guide and game.motion.is_sliding() {
    <svg viewBox="-500 -500 1000 1000" aria-hidden="true">
      <Guide ring={game.border.ring} tiles={@tiles} hinge={@hinge}/>
    </svg>
  }
  <div class="carriage" data-turns={@turns} style.rotate="{@turns}turn" aria-hidden="true">
    <svg
      class="sheet"
      key={sheet}
      viewBox="-500 -500 1000 1000"
      style.rotate="y {@turned / 2.0}turn"
    >
      <Sheet
        ring={game.border.ring}
        tiles={@tiles}
        width={@width}
        offcut={@offcut}
        is_face_down={@turned > 0.5}
      />
    </svg>
  </div>
}
