// A careful player, who shows that a perfect border can be made with the game's one button. They
// only let frames go by and press, and each frame does what game.advance does. The page never runs
// this.
import ./cutter
import ./designs
import ./levels { Level }
import ./mosaic { Mosaic }
import ./motion { Beat, Motion }
import ./pace { frame_seconds, pace_for }
import ./round { Round }

// The times between a browser's frames, in milliseconds. The list repeats, and can be of any
// length.
pub data Frames { lengths: List<F64>, at: Size = 0 }
  where at < lengths.size and every length in lengths { length >= 1.0 }

fn Frames.next_seconds(edit self) -> F64 {
  claim 0.0009 <= result <= 0.11

  @at = (@at + 1) % @lengths.size
  frame_seconds(@lengths[@at])
}

// Every cut of every wall can be made perfect with one flip for each sheet, at any frame rate.
pub fn play_carefully(level: Level, seed: Int, is_guided: Bool, frames: Frames) -> Round {
  claim result.in_hand is none and result.flips <= result.dealt.homes.size
  claim result.mosaic.has_design(designs.design(level))
  claim result.mosaic.loose_count() == 0 and result.mosaic.misplaced_count() == 0

  play_out(cutter.deal(level, seed), pace_for(level, is_guided, false), frames)
}

fn play_out(dealt: Mosaic, pace: F64, take frames: Frames) -> Round {
  proved require dealt.is_on_course() and 1.0 <= pace <= 9.0
  proved require dealt.columns <= 10_000
    and dealt.rows.size <= 10_000
    and dealt.homes.size <= 10_000
  claim terminates
  claim never panics
  claim result.dealt == dealt and result.in_hand is none and result.flips <= dealt.homes.size
  claim result.mosaic.loose_count() == 0 and result.mosaic.misplaced_count() == 0

  var round = Round(dealt), motion = Motion()
  while round.in_hand is some(sheet) {
    invariant round.dealt == dealt and round.mosaic.is_on_course()
    invariant round.in_hand == round.mosaic.top_sheet() and round.trimmed is none
    invariant 0 <= round.flips <= (round.in_hand else dealt.homes.size)
    invariant motion.next_beat() is none and motion.is_in_range()
    invariant 0 <= motion.hinge() <= 10_000 * round.flips
    decreases dealt.homes.size - round.flips

    proof flip_at_home(round.mosaic, sheet)
    flip_at(edit round, edit motion, dealt.homes[sheet], pace, edit frames)
  }

  prove every row in round.mosaic.rows { row.loose_count() == 0 and row.misplaced_count() == 0 }
  round
}

// Any joint comes around within a lap, and a press there flips a whole sheet at that joint.
fn flip_at(edit round: Round, edit motion: Motion, joint: Size, pace: F64, edit frames: Frames) {
  proved require motion.next_beat() is none and motion.is_in_range() and 1.0 <= pace <= 9.0
  proved require joint < round.mosaic.columns <= 10_000 and 0 <= motion.hinge() <= 100_000_000
  proved require round.in_hand is not none
    and round.trimmed is none
    and round.flips <= 10_000
    and round.mosaic.rows.size <= 10_000
  claim terminates
  claim never panics
  claim if old round.in_hand is some(sheet) {
    round.mosaic == (old round.mosaic).flipped(sheet, joint)
  }

  claim round.in_hand == round.mosaic.top_sheet()
  claim round.in_hand == old round.in_hand or round.trimmed is none
  claim round.flips == old round.flips + 1 and round.dealt == old round.dealt
  claim motion.next_beat() is none and motion.is_in_range()
  claim 0 <= motion.hinge() - (old motion).hinge() < round.mosaic.columns

  ahead = motion.hinge() + (joint - motion.hinge()).floor_mod(round.mosaic.columns)
  prove ahead.floor_mod(round.mosaic.columns) == joint
  wait_for_joint(edit motion, ahead, pace, edit frames)
  motion.flip()
  prove motion.is_in_range() and motion.hinge() == ahead
  wait_for_beat(edit motion, :slapped, pace, edit frames)
  prove motion.is_in_range() and motion.hinge() == ahead
  round.slap(motion.hinge())
  wait_for_beat(edit motion, :lifted, pace, edit frames)
  round.lift()
}

fn wait_for_joint(edit motion: Motion, joint: Int, pace: F64, edit frames: Frames) {
  proved require motion.next_beat() is none and motion.is_in_range() and 1.0 <= pace <= 9.0
  proved require 0 <= motion.hinge() <= joint <= 200_000_000
  claim terminates
  claim never panics
  claim motion.hinge() == joint and motion.next_beat() is none and motion.is_in_range()

  spec var waited = 0
  while motion.hinge() != joint {
    invariant motion.next_beat() is none and motion.is_in_range() and 0 <= motion.hinge() <= joint
    invariant 0 <= waited <= 1_000_000_000_000
    invariant has_kept_up(motion.position - motion.rest_left, waited)
    decreases 1_000_000_000_000 - waited

    spec before = motion.position - motion.rest_left
    _ = motion.advance(frames.next_seconds(), pace)
    proof keeps_up(before, motion, waited)
    spec waited += 1
  }
}

fn wait_for_beat(edit motion: Motion, beat: Beat, pace: F64, edit frames: Frames) {
  proved require motion.next_beat() == beat
  claim terminates
  claim never panics
  claim identical(motion.position, old motion.position)
  claim if beat == :slapped { motion.next_beat() == :lifted } else { motion.next_beat() is none }

  spec var waited = 0
  loop {
    invariant motion.next_beat() == beat and identical(motion.position, old motion.position)
    invariant 0 <= waited <= 10_000
    invariant motion.flip_time is some(time) and time >= 0.0005 * F64(waited)
    decreases 10_000 - waited

    if motion.advance(frames.next_seconds(), pace) == beat { return }
    spec waited += 1
  }
}

// Each frame makes some headway, which is why the wait for a joint comes to an end.
spec fn has_kept_up(headway: F64, frames: Int) -> Bool {
  opaque

  headway >= 0.0005 * F64(frames) - 1.0
}

proof fn keeps_up(before: F64, motion: Motion, frames: Int) {
  require 0 <= frames <= 1_000_000_000_000 and has_kept_up(before, frames)
  require 0.0 <= motion.position <= 3e8 and -1.0 <= before <= 3e8
  require motion.position - motion.rest_left >= before + 0.0008
  claim frames < 1_000_000_000_000 and has_kept_up(motion.position - motion.rest_left, frames + 1)
}

proof fn flip_at_home(mosaic: Mosaic, sheet: Size) {
  require mosaic.is_on_course()
    and sheet < mosaic.homes.size
    and mosaic.has_laid_sheets_before(sheet)

  spec after = mosaic.flipped(sheet, mosaic.homes[sheet])
  claim after.is_on_course() and after.has_laid_sheets_before(sheet + 1)
}
