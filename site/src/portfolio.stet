// The best border that the player has finished on each wall, kept with all of its mistakes.
import json { Json }
import ./border { Border, border_of }
import ./colors { Color }
import ./designs
import ./levels { Level }
import ./mosaic { Mosaic }
import ./round { Round }
import ./score { Score }

// `tiles` has each cell's color, a row at a time.
pub data Work { level: Level, score: Score, tiles: List<Color> }
Work is Json

pub data Portfolio { works: List<Work> = [] }
Portfolio is Json

data UnreadPortfolio { works: List<json.RawJson> }
UnreadPortfolio is Json

// If some of the borders can't be read, this still gives the others.
pub fn read_portfolio(text: Str) -> Portfolio? {
  if json.try_decode<Portfolio>(text) is some(whole) { return whole }
  unread = try json.try_decode<UnreadPortfolio>(text)
  Portfolio { works: unread.works.filter_map(work => json.try_decode<Work>(work.text())) }
}

pub fn Portfolio.best(self, level: Level) -> Work? {
  claim if result is some(work) { work.level == level and work.is_valid() and @works.has(work) }
  claim (result is none) == every work in @works { work.level != level or not work.is_valid() }

  // Whatever was saved, the score that's shown counts the wrong tiles that are drawn.
  claim if result is some(work) { work.border()?.wrong_count() == work.score.wrong }

  @works.first_where(work => work.level == level and work.is_valid())
}

pub fn Portfolio.offer(edit self, work: Work) {
  require work.is_valid()

  // A wall's first border is always taken, and a later one exactly when it's better.
  claim @best(work.level) == match old @best(work.level) {
    some(kept) if not work.score.beats(kept.score) => kept
    else => work
  }

  // A wall never shows less than the player has earned there, whether just now or earlier.
  claim @has_credit_for(work)
  claim if old @best(work.level) is some(kept) { @has_credit_for(kept) }

  claim every level: Level { level == work.level or @best(level) == old @best(level) }

  // A saved border is only ever given up for a better one of the same wall.
  claim every kept in old @works {
    @works.has(kept)
      or (kept.level == work.level and work.score.beats(kept.score) and @works.has(work))
  }

  if @works.find_where(kept => kept.level == work.level and kept.is_valid()) is some(at) {
    if work.score.beats(@works[at].score) { @works[at] = work }
  } else {
    @works.push(work)
  }
}

// No border of either gallery is given up, except for one of the same wall that's at least as good.
pub fn Portfolio.offer_all(edit self, other: Portfolio) {
  claim every kept in old @works { @has_as_good_as(kept) }
  claim every work in other.works { not work.is_valid() or @has_as_good_as(work) }

  for at, work in other.works {
    invariant every kept in old @works { @has_as_good_as(kept) }
    invariant every past in other.works[..at] { not past.is_valid() or @has_as_good_as(past) }

    if work.is_valid() { @offer(work) }
  }
}

spec fn Portfolio.has_as_good_as(self, work: Work) -> Bool {
  any kept in @works {
    kept.level == work.level
      and (kept.is_valid() or not work.is_valid())
      and not work.score.beats(kept.score)
  }
}

spec fn Portfolio.has_credit_for(self, work: Work) -> Bool {
  @best(work.level) is some(shown)
    and shown.score.stars() >= work.score.stars()
    and shown.score.percent() >= work.score.percent()
    and (shown.score.shows_sure_hand() or not work.score.shows_sure_hand())
}

// The first wall that hasn't been finished, or else the first with the fewest stars.
pub fn Portfolio.next_level(self) -> Level {
  claim every level: Level {
    if @best(result) is some(chosen) {
      @best(level) is some(other) and chosen.score.stars() <= other.score.stars()
    }
  }

  Level.all.min_by(level => @best(level)?.score.stars() else -1) else panic("there are no walls")
}

// The copy of a finished round that's saved.
pub fn Work.new(level: Level, round: Round) -> Work {
  require round.is_finished()
  claim result.level == level and result.score == round.score()
  claim result.tiles.size == round.border().cells.size
  claim every i, cell in round.border().cells { cell.laid == result.tiles[i] }

  cells = round.border().cells
  Work { level, score: round.score(), tiles: cells.map(cell => cell.laid else never) }
}

// A save that was edited, or made by another version of the page, may not have a tile for each
// cell, or the score that its tiles earn. The gallery keeps such a save, but passes over it.
pub fn Work.is_valid(self) -> Bool { @border()?.wrong_count() == @score.wrong }

// Returns none unless there's one tile for each of the wall's cells.
pub fn Work.border(self) -> Border? {
  spec design = designs.design(@level)
  claim (result is not none) == (@tiles.size == design.rows.size * design.columns)
  claim if result is some(border) {
    border.has_design(design) and every i, cell in border.cells { cell.laid == @tiles[i] }
  }

  var border = border_of(Mosaic.cut(designs.design(@level), []))
  if @tiles.size != border.cells.size { return none }
  for i, color in @tiles { border.cells[i].laid = color }
  border
}
