// Finds room on the floor for a zigzag, clear of every path and of the zigzags before it.
import vectors { vec2 }
import ./design { Design, Floor }
import ./geometry { Bounds, Point, spot_below }
import ./grid { Grid }
import ./layout { Course }
import ./spacing
import ./track { Piece, Track }
import ./zigzag { Side, Slot, Tooth }

// A point that tiles will stand near. On a path's track it's `along` that, and in a fork it's not.
data Mark { at: Point, path: Size, along: F64? }

// Tracks are marked, and teeth are tried, at points `step` apart. A mark takes the floor within
// `berth` of it.
pub type Room {
  marks: Grid<Mark>,
  berth: F64,
  floor: Floor?,
  edge_margin: F64,
  step: F64,
  radius: F64,
}

// These are in bend radii. A tooth that adds `easy_extra` turns off its line by about 70 degrees.
pub const narrowest_slot = 4.05
const usual_slot = 4.5
const easy_extra = 2.5

// Lengths that differ by less than this many millimeters count as the same.
const negligible = 0.001

pub fn Room.around(design: Design, courses: [Course]) -> Room {
  clearance = design.tile.clearance()
  step = clearance / 5
  var room = Room {
    marks: Grid.new<Mark>(spacing.whole((clearance + step).ceil())),
    berth: clearance + step,
    floor: design.floor,
    edge_margin: design.tile.thickness.hypot(design.tile.width) / 2 + step / 10,
    step,
    radius: layout.bend_radius(design),
  }

  for path, course in courses {
    for along in course.track.stations(step) {
      room.add(Mark { at: course.track.pose_at(along).at, path, along })
    }

    for row in 1..=course.fork.added_rows() {
      for lane in 0..=row {
        room.add(Mark { at: course.fork.pose(row, lane).at, path, along: none })
      }
    }
  }

  room
}

fn Room.add(edit self, mark: Mark) { @marks.add(spot_below(mark.at), mark) }

// Whether a tile could stand at `point`, as a part of `path` between the distances `from` and `to`.
// The part of the path that leads in and out of there isn't in its way.
fn Room.is_free(self, point: Point, path: Size, from: F64, to: F64) -> Bool {
  if @floor is some(floor) and not floor.holds(point, @edge_margin) { return false }
  lead = 1.1 * @radius
  area = Bounds.around(point - vec2(@berth, @berth), point + vec2(@berth, @berth))
  blocker = @marks.find_in(area, mark => {
    (mark.at - point).length_squared() <= @berth * @berth
      and not (mark.path == path
        and mark.along is some(along)
        and from - lead <= along <= to + lead)
  })

  blocker is none
}

fn Room.fits(self, path: Size, tooth: Tooth) -> Bool {
  line = tooth.track()
  (from, to) = (tooth.slot.along, tooth.slot.along + tooth.slot.width)
  line.stations(@step).all(along => @is_free(line.pose_at(along).at, path, from, to))
}

// A tooth's marks count their distance from its nearer foot, so that only its feet can pass for the
// way in or out of another tooth.
fn Room.occupy(edit self, path: Size, tooth: Tooth) {
  line = tooth.track()
  half = tooth.slot.width / 2
  for distance in line.stations(@step) {
    into_slot = min(distance, half) + max(half - (line.length - distance), 0)
    @add(Mark { at: line.pose_at(distance).at, path, along: tooth.slot.along + into_slot })
  }
}

// The parts of a straight, as distances into it, that have nothing else close by.
fn Room.free_spans(self, path: Size, straight: Piece) -> List<(F64, F64)> {
  var line = Track.new(straight.start), spans = List<(F64, F64)>(), from: F64? = none
  line.add(straight.length)
  for distance in line.stations(@step) {
    along = straight.along + distance
    if not @is_free(line.pose_at(distance).at, path, along, along) {
      from = none
    } else if from is some(start) {
      spans[spans.size - 1] = (start, distance)
    } else {
      from = distance
      spans.push((distance, distance))
    }
  }

  spans
}

fn Room.slots(self, path: Size, drawn: Track) -> List<Slot> {
  var slots = List<Slot>()
  for straight in drawn.pieces.filter(piece => piece.is_straight()) {
    for (from, to) in @free_spans(path, straight) {
      if to - from < narrowest_slot * @radius { continue }
      count = max(1, spacing.whole(((to - from) / (usual_slot * @radius)).floor()))
      width = (to - from) / F64(count)
      for index in 0..count {
        distance = from + width * F64(index)
        along = straight.along + distance
        slots.push(Slot { start: straight.pose_at(distance), along, width, radius: @radius })
      }
    }
  }

  slots
}

// The tallest tooth on one side that fits and adds at most `extra`. It may be flat.
fn Room.tallest_on(self, path: Size, slot: Slot, side: Side, extra: F64) -> Tooth {
  full = Tooth.adding(slot, side, extra)
  if @fits(path, full) { return full }
  var best = Tooth { slot, side, angle: 0 }, low = 0.0, high = extra
  while high - low > @step / 4 {
    middle = (low + high) / 2
    tooth = Tooth.adding(slot, side, middle)
    if @fits(path, tooth) {
      best = tooth
      low = middle
    } else {
      high = middle
    }
  }

  best
}

// The same on either side, keeping to `side` unless the other has more room.
fn Room.tallest(self, path: Size, slot: Slot, side: Side, extra: F64) -> Tooth {
  usual = @tallest_on(path, slot, side, extra)
  if usual.extra() >= extra - negligible { return usual }
  other = @tallest_on(path, slot, if side == :left { :right } else { :left }, extra)
  if other.extra() > usual.extra() { other } else { usual }
}

// A zigzag keeps to the side with more room, which leaves the other to the neighboring branch.
fn Room.open_side(self, path: Size, slots: [Slot]) -> Side {
  probe = 8 * easy_extra * @radius
  Side.all.max_by(side => slots.sum(slot => @tallest_on(path, slot, side, probe).extra()))
    else panic("there are two sides")
}

// How much each slot can add, up to a height that's raised until the slots together add `extra`.
fn Room.capacities(self, path: Size, slots: [Slot], side: Side, extra: F64) -> List<F64> {
  var level = min(extra, easy_extra * @radius)
  loop {
    each = slots.map(slot => @tallest(path, slot, side, level).extra())
    is_full = each.all(capacity => capacity < level - negligible)
    if is_full or each.sum() >= extra - negligible { return each }
    level = min(2 * level, extra)
  }
}

// Returns teeth for a path, in order, that add `extra` to its length or as much as there's room
// for. Later zigzags keep clear of them.
pub fn Room.reserve(edit self, path: Size, drawn: Track, extra: F64) -> List<Tooth> {
  slots = @slots(path, drawn)
  side = @open_side(path, slots)
  capacities = @capacities(path, slots, side, extra)

  // Use as few of the roomiest slots as will do with easy teeth, and keep the rest in reserve.
  var order =
    List.filled_by(slots.size, index => index).sorted_by(index => -capacities[index].round())
  var needed = 0, covered = 0.0
  while needed < order.size and covered < extra - negligible {
    covered += min(capacities[order[needed]], easy_extra * @radius)
    needed += 1
  }

  // The tightest go first, so that whatever one can't take is shared among the roomier ones.
  order[..needed].reverse()
  var teeth = List<Tooth>(), left = extra
  for done, index in order {
    if left <= negligible { break }
    tooth = @tallest(path, slots[index], side, left / F64(max(needed - done, 1)))
    if tooth.angle == 0 { continue }
    @occupy(path, tooth)
    left -= tooth.extra()
    teeth.push(tooth)
  }

  // On the inside of a corner, one tooth can take the room that a later one was counting on.
  for edit tooth in teeth {
    if left <= negligible { break }
    taller = @tallest_on(path, tooth.slot, tooth.side, tooth.extra() + left)
    if taller.extra() <= tooth.extra() { continue }
    @occupy(path, taller)
    left -= taller.extra() - tooth.extra()
    tooth = taller
  }

  teeth.sorted_by(tooth => tooth.slot.along)
}
