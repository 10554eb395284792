// Finds room on the floor for a zigzag, clear of every path and of the zigzags before it.
import vectors { vec2 }
import ./design { Design, Floor, TileSize }
import ./geometry { Bounds, Point, Pose, spot_below }
import ./grid { Grid }
import ./layout { Course }
import ./track { Piece, Track }
import ./units { negligible }
import ./zigzag { Side, Slot, Tooth }

// A pose that tiles will stand near. On a path's track it's `along` that, and in a fork it's not.
data Mark { pose: Pose, path: Size, along: F64? }

// Paths that follow each other with no fork between them make one strand, which is named by the
// `first` of them. A path begins `along` its strand.
data Strand { first: Size, along: F64 }

// The side of a straight that teeth stand on.
data Flank { line: Pose, side: Side }

// Tracks are marked, and teeth are tried, at points `step` apart. A mark takes the floor within
// `berth` of it. A tooth takes the floor within `overhang` on the far side of its straight, where
// its tiles fall as it bends back.
pub type Room {
  marks: Grid<Mark>,
  strands: List<Strand>,
  tile: TileSize,
  berth: F64,
  overhang: F64,
  floor: Floor?,
  edge_margin: F64,
  step: F64,
  radius: F64,
}

// These are in bend radii. A tooth that adds `easy_extra` turns off its line by about 70 degrees.
pub const narrowest_slot = 4.05
const usual_slot = 4.5
const easy_extra = 2.5

fn strands_of(design: Design, courses: [Course], uses_joins: Bool) -> List<Strand> {
  var strands = List<Strand>()
  for path, sketch in design.paths {
    var strand = Strand { first: path, along: 0 }
    if uses_joins and sketch.parent is some(parent) and courses[parent].fork.lanes == 1 {
      strand = strands[parent]
      strand.along += courses[parent].track.length
    }

    strands.push(strand)
  }

  strands
}

// Unless it `uses_joins`, each path is a strand of its own, so teeth keep clear of its ends.
pub fn Room.around(design: Design, courses: [Course], uses_joins: Bool = true) -> Room {
  tile = design.tile
  clearance = tile.clearance()
  step = clearance / 5
  radius = layout.bend_radius(design)
  var room = Room {
    marks: Grid.new<Mark>(units.whole((clearance + step).ceil())),
    strands: strands_of(design, courses, uses_joins),
    tile,
    berth: clearance + step,
    overhang: (radius + tile.width / 2).hypot(tile.height + tile.thickness / 2) - radius + step,
    floor: design.floor,
    edge_margin: tile.thickness.hypot(tile.width) / 2 + step / 10,
    step,
    radius,
  }

  for path, course in courses {
    for along in course.track.stations(step) {
      room.add(Mark { pose: course.track.pose_at(along), path, along })
    }

    for row in 1..=course.fork.added_rows() {
      for lane in 0..=row {
        room.add(Mark { pose: course.fork.pose(row, lane), path, along: none })
      }
    }
  }

  room
}

fn Room.add(edit self, mark: Mark) { @marks.add(spot_below(mark.pose.at), mark) }

// Whether a tile at this mark, standing or fallen, is too far behind the straight to meet a tooth.
fn Room.is_behind(self, mark: Mark, flank: Flank) -> Bool {
  [@tile.footprint(mark.pose), @tile.reach(mark.pose)].all(covered => {
    covered.corners().all(corner => flank.line.view_of(corner).y * flank.side.sign < -@overhang)
  })
}

// How far past the start of `path` a mark is, if it's on the same strand.
fn Room.distance_along(self, path: Size, mark: Mark) -> F64? {
  (own, marked) = (@strands[path], @strands[mark.path])
  if own.first == marked.first { (try mark.along) + (marked.along - own.along) } else { none }
}

// Whether a tile could stand at `point`, as a part of `path` between the distances `from` and `to`.
// The part of its strand that leads in and out of there isn't in its way, and nor is what's behind
// its `flank`, if it keeps to one.
fn Room.is_free(self, point: Point, path: Size, from: F64, to: F64, flank: Flank?) -> Bool {
  if @floor is some(floor) and not floor.holds(point, @edge_margin) { return false }
  lead = 1.1 * @radius
  area = Bounds.around(point - vec2(@berth, @berth), point + vec2(@berth, @berth))
  blocker = @marks.find_in(area, mark => {
    (mark.pose.at - point).length_squared() <= @berth * @berth
      and not (@distance_along(path, mark) is some(along) and from - lead <= along <= to + lead)
      and not (flank is some(kept) and @is_behind(mark, kept))
  })

  blocker is none
}

fn Room.fits(self, path: Size, tooth: Tooth) -> Bool {
  line = tooth.track()
  (from, to) = (tooth.slot.along, tooth.slot.along + tooth.slot.width)
  flank = Flank { line: tooth.slot.start, side: tooth.side }
  line.stations(@step).all(along => @is_free(line.pose_at(along).at, path, from, to, flank))
}

// A tooth's marks count their distance from its nearer foot, so that only its feet can pass for the
// way in or out of another tooth.
fn Room.occupy(edit self, path: Size, tooth: Tooth) {
  line = tooth.track()
  half = tooth.slot.width / 2
  for distance in line.stations(@step) {
    into_slot = min(distance, half) + max(half - (line.length - distance), 0)
    @add(Mark { pose: line.pose_at(distance), path, along: tooth.slot.along + into_slot })
  }
}

// The parts of a straight, as distances into it, that are long enough for a tooth and have nothing
// close by on an open side. Each of those is tried on what's left, and none stands for both.
fn Room.free_spans(self, path: Size, straight: Piece, open_sides: [Side?]) -> List<(F64, F64)> {
  var line = Track.new(straight.start), spans = List<(F64, F64)>()
  line.add(straight.length)
  stations = line.stations(@step)
  var is_taken = List.filled(stations.size, false)
  for open in open_sides {
    flank = open.map(side => Flank { line: straight.start, side })
    var first = 0
    for end in 0..=stations.size {
      if stations.get(end) is some(distance) and not is_taken[end] {
        along = straight.along + distance
        if @is_free(line.pose_at(distance).at, path, along, along, flank) { continue }
      }

      if end > first and stations[end - 1] - stations[first] >= narrowest_slot * @radius {
        spans.push((stations[first], stations[end - 1]))
        is_taken[first..end].fill(true)
      }

      first = end + 1
    }
  }

  spans
}

fn Room.slots(self, path: Size, bare_track: Track, open_sides: [Side?]) -> List<Slot> {
  var slots = List<Slot>()
  for straight in bare_track.pieces.filter(piece => piece.is_straight()) {
    for (from, to) in @free_spans(path, straight, open_sides) {
      count = max(1, units.whole(((to - from) / (usual_slot * @radius)).floor()))
      width = (to - from) / F64(count)
      for index in 0..count {
        distance = from + width * F64(index)
        along = straight.along + distance
        slots.push(Slot { start: straight.pose_at(distance), along, width, radius: @radius })
      }
    }
  }

  slots
}

// The tallest tooth on one side that fits and adds at most `extra`. It may be flat.
fn Room.tallest_on(self, path: Size, slot: Slot, side: Side, extra: F64) -> Tooth {
  full = Tooth.adding(slot, side, extra)
  if @fits(path, full) { return full }
  var best = Tooth { slot, side, angle: 0 }, low = 0.0, high = extra
  while high - low > @step / 4 {
    middle = (low + high) / 2
    tooth = Tooth.adding(slot, side, middle)
    if @fits(path, tooth) {
      best = tooth
      low = middle
    } else {
      high = middle
    }
  }

  best
}

// The same on either side, keeping to `side` unless the other has more room.
fn Room.tallest(self, path: Size, slot: Slot, side: Side, extra: F64) -> Tooth {
  usual = @tallest_on(path, slot, side, extra)
  if usual.extra() >= extra - negligible { return usual }
  other = @tallest_on(path, slot, if side == :left { :right } else { :left }, extra)
  if other.extra() > usual.extra() { other } else { usual }
}

// A zigzag keeps to the side with more room, which leaves the other to the neighboring branch.
fn Room.open_side(self, path: Size, slots: [Slot]) -> Side {
  probe = 8 * easy_extra * @radius
  Side.all.max_by(side => slots.sum(slot => @tallest_on(path, slot, side, probe).extra()))
    else panic("there are two sides")
}

// How much each slot can add, up to a height that's raised until the slots together add `extra`.
fn Room.capacities(self, path: Size, slots: [Slot], side: Side, extra: F64) -> List<F64> {
  var level = min(extra, easy_extra * @radius)
  loop {
    each = slots.map(slot => @tallest(path, slot, side, level).extra())
    is_full = each.all(capacity => capacity < level - negligible)
    if is_full or each.sum() >= extra - negligible { return each }
    level = min(2 * level, extra)
  }
}

// Where a zigzag could go, and how much each of its slots could add.
data Survey { slots: List<Slot>, side: Side, capacities: List<F64> }

fn Room.survey(self, path: Size, take slots: List<Slot>, extra: F64) -> Survey {
  side = @open_side(path, slots)
  capacities = @capacities(path, slots, side, extra)
  Survey { slots, side, capacities }
}

// Returns teeth for a path, in order, that add `extra` to its length or as much as there's room
// for. Later zigzags keep clear of them.
pub fn Room.reserve(edit self, path: Size, bare_track: Track, extra: F64) -> List<Tooth> {
  // Teeth stand back to back with a neighbor only if they have to.
  var survey = @survey(path, @slots(path, bare_track, [none]), extra)
  if survey.capacities.sum() < extra - negligible {
    survey = @survey(path, @slots(path, bare_track, [none, :left, :right]), extra)
  }

  Survey { slots, side, capacities } = take survey

  // Use as few of the roomiest slots as will do with easy teeth, and keep the rest in reserve.
  var order =
    List.filled_by(slots.size, index => index).sorted_by(index => -capacities[index].round())
  var needed = 0, covered = 0.0
  while needed < order.size and covered < extra - negligible {
    covered += min(capacities[order[needed]], easy_extra * @radius)
    needed += 1
  }

  // The tightest go first, so that whatever one can't take is shared among the roomier ones.
  order[..needed].reverse()
  var teeth = List<Tooth>(), left = extra
  for done, index in order {
    if left <= negligible { break }
    tooth = @tallest(path, slots[index], side, left / F64(max(needed - done, 1)))
    if tooth.angle == 0 { continue }
    @occupy(path, tooth)
    left -= tooth.extra()
    teeth.push(tooth)
  }

  // On the inside of a corner, one tooth can take the room that a later one was counting on.
  for edit tooth in teeth {
    if left <= negligible { break }
    taller = @tallest_on(path, tooth.slot, tooth.side, tooth.extra() + left)
    if taller.extra() <= tooth.extra() { continue }
    @occupy(path, taller)
    left -= taller.extra() - tooth.extra()
    tooth = taller
  }

  teeth.sorted_by(tooth => tooth.slot.along)
}
