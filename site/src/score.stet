// How a finished border is judged.
import json { Json }

pub const most_peels = 3

pub type Peels = Int where 0 <= it <= most_peels

// `tiles` counts only those that the player laid. An older save has no `peels`.
pub data Score { tiles: Size, wrong: Size, flips: Int, peels: Peels = 0 }
  where 0 < tiles and wrong <= tiles

Score is Json

// This rounds down, so that a border with a wrong tile is never shown as 100% right.
pub fn Score.percent(self) -> Int {
  claim 0 <= result <= 100
  claim (result == 100) == (@wrong == 0)
  claim result * @tiles <= 100 * (@tiles - @wrong) < (result + 1) * @tiles

  100 * (@tiles - @wrong) / @tiles
}

pub fn Score.stars(self) -> Int {
  claim 0 <= result <= 3
  claim (result == 3) == (@wrong == 0)
  claim (result >= 2) == (10 * @wrong <= @tiles)
  claim (result >= 1) == (10 * @wrong <= 3 * @tiles)

  stars_for(@percent())
}

pub fn Score.shows_sure_hand(self) -> Bool {
  claim result == (@stars() == 3 and @peels == 0)

  @wrong == 0 and @peels == 0
}

// The percentage comes first, since two cuts of a wall may not have as many tiles to lay.
pub fn Score.beats(self, other: Score) -> Bool {
  claim result
    == if @percent() != other.percent() {
      @percent() > other.percent()
    } else if @wrong != other.wrong {
      @wrong < other.wrong
    } else if @peels != other.peels {
      @peels < other.peels
    } else {
      @flips < other.flips
    }

  (-@percent(), @wrong, @peels, @flips) < (-other.percent(), other.wrong, other.peels, other.flips)
}

table stars_for(percent: Int) -> Int {
  100     => 3
  90..=99 => 2
  70..=89 => 1
  else    => 0
}

test "the stars change at 100%, 90% and 70%" {
  scores = [0, 1, 20, 21, 60, 61].map(wrong => Score { tiles: 200, wrong, flips: 6 })
  expect scores.map(score => score.stars()) == [3, 2, 2, 1, 1, 0]
}

test "flips only settle a tie" {
  score = Score { tiles: 200, wrong: 4, flips: 9 }
  expect score.beats(Score { ..score, wrong: 5, flips: 6 })
  expect score.beats(Score { ..score, flips: 10 })
  expect not score.beats(score)
}

test "peels count after wrong tiles and before flips" {
  score = Score { tiles: 1000, wrong: 4, flips: 9, peels: 1 }
  expect score.beats(Score { ..score, wrong: 5, peels: 0 })
  expect score.beats(Score { ..score, peels: 2, flips: 6 })
  expect not score.beats(Score { ..score, peels: 0, flips: 20 })
}
