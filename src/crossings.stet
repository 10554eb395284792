// Finds where paths cross. Their middle lines are followed by chords between whole micrometers, so
// the test is exact, and one line can't slip between two chords of another.
import vectors { vec2 }
import ./design { Design }
import ./geometry { Bounds, Point, Spot, spot_below }
import ./layout { Course }
import ./units

// Two paths, or one with itself, by their positions in the design.
pub data Crossing { first: Size, second: Size, at: Point }

const micrometers_per_millimeter = 1000.0

// A chord of a bend turns by at most this many radians. With the usual tile, that keeps it within
// a hundredth of a millimeter of the bend.
const chord_turn = 0.03

// Rounding could turn a chord that's any shorter, in millimeters, back on the one before it.
const shortest_chord = 0.01

// An end of a chord. Chords that are joined have one with the same number.
data Knot { number: Int, spot: Spot }
data Chord { path: Size, from: Knot, to: Knot }

fn Knot.new(number: Int, at: Point) -> Knot {
  Knot { number, spot: spot_below(at * micrometers_per_millimeter + vec2(0.5, 0.5)) }
}

fn Knot.point(self) -> Point {
  vec2(F64(@spot.x), F64(@spot.y)) / micrometers_per_millimeter
}

// Carries a line on from `end`, and moves that to the new point.
fn extend(edit chords: List<Chord>, path: Size, edit end: Knot, to: Point) {
  if (to - end.point()).length() < shortest_chord { return }
  next = Knot(chords.size + 1, to)
  chords.push(Chord { path, from: end, to: next })
  end = next
}

// A fork belongs to the path before it, and has a line from that one's end to each branch's start.
fn middle_lines(design: Design, courses: [Course]) -> List<Chord> {
  var chords = List<Chord>(), ends = List<Knot>()
  for path, course in courses {
    var end = Knot(0, course.track.start.at)
    if design.paths[path].parent is some(parent) {
      end = ends[parent]
      extend(edit chords, parent, edit end, course.track.start.at)
    }

    for piece in course.track.pieces {
      count = max(1, units.whole((piece.turn.abs() / chord_turn).ceil()))
      for step in 1..=count {
        extend(edit chords, path, edit end, piece.pose_at(piece.length * F64(step) / F64(count)).at)
      }
    }

    ends.push(end)
  }

  chords
}

fn Chord.bounds(self) -> Bounds {
  Bounds { low: @from.spot, high: @from.spot }.joined(Bounds { low: @to.spot, high: @to.spot })
}

// Its sign says which side of the chord the knot is on, and it grows with the distance.
fn Chord.offset_of(self, knot: Knot) -> i128 {
  i128(@to.spot.x - @from.spot.x) * i128(knot.spot.y - @from.spot.y)
    - i128(@to.spot.y - @from.spot.y) * i128(knot.spot.x - @from.spot.x)
}

fn Chord.is_to_one_side_of(self, other: Chord) -> Bool {
  (from, to) = (other.offset_of(@from), other.offset_of(@to))
  min(from, to) > 0 or max(from, to) < 0
}

// Whether the two share any point, though they aren't joined.
fn Chord.crosses(self, other: Chord) -> Bool {
  // This is what lets a search by bounds find every crossing.
  claim if result { @bounds().meets(other.bounds()) }

  @bounds().meets(other.bounds())
    and not [@from, @to].any(knot => knot == other.from or knot == other.to)
    and not @is_to_one_side_of(other)
    and not other.is_to_one_side_of(self)
}

// A point that's on both. If they're in one line, that's the second of their four ends along it.
fn Chord.meeting_with(self, other: Chord) -> Point {
  (from, to) = (F64(other.offset_of(@from)), F64(other.offset_of(@to)))
  if from != to { return @from.point().mix(@to.point(), from / (from - to)) }
  ends = [@from, @to, other.from, other.to].sorted_by(knot => (knot.spot.x, knot.spot.y))
  ends[1].point()
}

// The first of the chords that crosses any of the others, and the first one that it crosses. Each
// half of the chords is only compared with the others that come within its bounds.
fn first_pair(chords: [Chord], others: [Chord]) -> (Chord, Chord)? {
  claim if result is some((chord, other)) {
    chords.has(chord) and others.has(other) and chord.crosses(other)
  } else {
    every chord in chords {
      every other in others { not chord.crosses(other) }
    }
  }

  first = try chords.first()
  if chords.size == 1 {
    return (first, try others.first_where(other => first.crosses(other)))
  }

  near = within_bounds(chords, others)
  half = chords.size / 2
  first_pair(chords[..half], near) else first_pair(chords[half..], near)
}

// The others that come within a box around all the chords.
fn within_bounds(chords: [Chord], others: [Chord]) -> List<Chord> {
  require not chords.is_empty()
  claim every other in result { others.has(other) }
  claim every chord in chords {
    every other in others {
      if chord.bounds().meets(other.bounds()) { result.has(other) }
    }
  }

  var area = chords[0].bounds()
  for chord in chords { area = area.joined(chord.bounds()) }

  others.filter(other => area.meets(other.bounds()))
}

pub spec fn none_cross(design: Design, courses: [Course]) -> Bool {
  chords = middle_lines(design, courses)
  every chord in chords {
    every other in chords { not chord.crosses(other) }
  }
}

// Fails with the first crossing, in the design's order. Lines that just touch count as crossing.
pub fn check(design: Design, courses: [Course]) {
  claim succeeds == none_cross(design, courses)

  chords = middle_lines(design, courses)
  if first_pair(chords, chords) is some((chord, other)) {
    fail Crossing { first: chord.path, second: other.path, at: chord.meeting_with(other) }
  }
}
