// The sentences that report how the game is going.
import ./round { Landing }

pub fn describe_landing(landing: Landing) -> Text {
  stuck = landing.stuck.size
  wrong = landing.wrong_count()
  if stuck == 0 { return "No room there. The whole sheet rides back." }

  verdict = if wrong == 0 { "none wrong" } else { "{wrong} wrong" }
  rest = match landing.returned {
    0 => ""
    1 => " 1 rides back."
    else => " {landing.returned} ride back."
  }

  "{stuck.with_noun("tile", "tiles")} stuck, {verdict}.{rest}"
}
