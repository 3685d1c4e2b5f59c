// The sentences that report how the game is going.
import ./round { FlipReport }
import ./score { Score }

pub fn describe_flip(report: FlipReport) -> Text {
  stuck = report.stuck.size
  wrong = report.wrong_count()
  if stuck == 0 { return "No room there. The whole sheet rides back." }

  verdict = if wrong == 0 { "none wrong" } else { "{wrong} wrong" }
  rest = match report.returned {
    0 => ""
    1 => " 1 rides back."
    else => " {report.returned} ride back."
  }

  "{stuck.with_noun("tile", "tiles")} stuck, {verdict}.{rest}"
}

pub const reason_for_waiting = "That flip is still wet: peel it off, or let it set."

pub fn describe_peel(tiles: Int, left: Int) -> Text {
  "{tiles.with_noun("tile", "tiles")} peeled off. {left.with_noun("peel", "peels")} left."
}

pub table headline(stars: Int) -> Str {
  3    => "Flawless!"
  2    => "The patron may never notice."
  1    => "It looks fine from the street."
  else => "Let's call it modern art."
}

pub fn describe_score(score: Score) -> Text {
  if score.wrong == 0 {
    return "All {score.tiles} tiles are right, in {describe_effort(score)}."
  }

  mistakes = score.wrong.with_noun("wrong tile", "wrong tiles")
  effort = describe_effort(score)
  "{score.percent()}% right, in {effort}. The wall keeps {mistakes} for all to see."
}

pub fn describe_effort(score: Score) -> Text {
  if score.peels == 0 { return "{score.flips} flips" }
  "{score.flips} flips and {score.peels.with_noun("peel", "peels")}"
}
