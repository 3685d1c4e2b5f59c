// How a finished border is judged.
import json { Json }

// `tiles` counts only those that the player laid.
pub data Score { tiles: Size, wrong: Size, flips: Int } where 0 < tiles and wrong <= tiles
Score is Json

// This rounds down, so that a border with a wrong tile is never shown as 100% right.
pub fn Score.percent(self) -> Int {
  claim 0 <= result <= 100
  claim (result == 100) == (@wrong == 0)
  claim result * @tiles <= 100 * (@tiles - @wrong) < (result + 1) * @tiles

  100 * (@tiles - @wrong) / @tiles
}

pub fn Score.stars(self) -> Int {
  claim 0 <= result <= 3
  claim (result == 3) == (@wrong == 0)
  claim (result >= 2) == (10 * @wrong <= @tiles)
  claim (result >= 1) == (10 * @wrong <= 3 * @tiles)

  stars_for(@percent())
}

// The percentage comes first, since two cuts of a wall may not have as many tiles to lay.
pub fn Score.beats(self, other: Score) -> Bool {
  claim result
    == if @percent() != other.percent() {
      @percent() > other.percent()
    } else if @wrong != other.wrong {
      @wrong < other.wrong
    } else {
      @flips < other.flips
    }

  (-@percent(), @wrong, @flips) < (-other.percent(), other.wrong, other.flips)
}

table stars_for(percent: Int) -> Int {
  100     => 3
  90..=99 => 2
  70..=89 => 1
  else    => 0
}

test "the stars change at 100%, 90% and 70%" {
  scores = [0, 1, 20, 21, 60, 61].map(wrong => Score { tiles: 200, wrong, flips: 6 })
  expect scores.map(score => score.stars()) == [3, 2, 2, 1, 1, 0]
}

test "flips only settle a tie" {
  score = Score { tiles: 200, wrong: 4, flips: 9 }
  expect score.beats(Score { ..score, wrong: 5, flips: 6 })
  expect score.beats(Score { ..score, flips: 10 })
  expect not score.beats(score)
}
