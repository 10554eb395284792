// The shape of a detour. A zigzag is a row of teeth, each of which leaves a straight, comes to a
// rounded tip and returns.
import math { pi }
import ./geometry { Pose }
import ./track { Track }

// A part of a straight that one tooth can replace. `along` is how far into the track it begins.
// Its width is over four times `radius`, so a tooth of any height fits it.
pub data Slot { start: Pose, along: F64, width: F64, radius: F64 }

pub table Side | sign: F64 {
  left         | -1
  right        | 1
}

// The tooth turns off the straight by `angle`, and grows without limit as that nears a right angle.
pub data Tooth { slot: Slot, side: Side, angle: F64 }

// The tallest tooth that makes the track no more than `extra` longer.
pub fn Tooth.adding(slot: Slot, side: Side, extra: F64) -> Tooth {
  var low = 0.0, high = pi / 2
  for _ in 0..52 {
    angle = (low + high) / 2
    if (Tooth { slot, side, angle }).extra() <= extra { low = angle } else { high = angle }
  }

  Tooth { slot, side, angle: low }
}

fn Tooth.leg(self) -> F64 {
  (@slot.width - 4 * @slot.radius * @angle.sin()) / (2 * @angle.cos())
}

// How much longer it is than the straight that it replaces.
pub fn Tooth.extra(self) -> F64 { 4 * @slot.radius * @angle + 2 * @leg() - @slot.width }

// The same teeth, cut down to add only `extra` together. Each keeps within the floor that it had.
pub fn lowered(teeth: [Tooth], extra: F64) -> List<Tooth> {
  share = extra / teeth.sum(tooth => tooth.extra())
  teeth.map(tooth => Tooth.adding(tooth.slot, tooth.side, tooth.extra() * share))
}

fn Tooth.add_to(self, edit line: Track) {
  turn = @angle * @side.sign
  line.bend(turn, @slot.radius)
  line.add(@leg())
  line.bend(-2 * turn, @slot.radius)
  line.add(@leg())
  line.bend(turn, @slot.radius)
}

pub fn Tooth.track(self) -> Track {
  var line = Track.new(@slot.start)
  @add_to(edit line)
  line
}

// The teeth have to be in order, and their slots on the straights of `bare_track`.
pub fn with_teeth(bare_track: Track, teeth: [Tooth]) -> Track {
  claim if teeth.is_empty() { identical(result, bare_track) }

  if teeth.is_empty() { return bare_track }
  var line = Track.new(bare_track.start), next = 0
  for piece in bare_track.pieces {
    var done = piece.along
    end = piece.along + piece.length
    while teeth.get(next) is some(tooth) and tooth.slot.along + tooth.slot.width / 2 < end {
      line.add(tooth.slot.along - done)
      tooth.add_to(edit line)
      done = tooth.slot.along + tooth.slot.width
      next += 1
    }

    line.add(end - done, piece.turn)
  }

  line
}
