import vectors { vec2 }

type Extra = Int where 0 <= it <= 50_000

test "teeth add the length that's asked for, and the track still ends where it did" (
  first: Extra,
  second: Extra,
  side: Side,
) {
  var bare_track = Track.new(Pose { at: vec2(0.0, 0.0), heading: 0 })
  bare_track.follow([vec2(1000.0, 0.0), vec2(1000.0, 1000.0)], 80)
  teeth = [(100.0, first), (1100.0, second)].map(((along, extra)) => {
    Tooth.adding(
      Slot { start: bare_track.pose_at(along), along, width: 360, radius: 80 },
      side,
      F64(extra),
    )
  })

  longer = with_teeth(bare_track, teeth)
  expect longer.length.is_near(bare_track.length + F64(first + second), 1e-4)
  expect (longer.end.at - bare_track.end.at).length() < 1e-4
  expect longer.end.heading.is_near(bare_track.end.heading, 1e-9)
}

test "a tooth points to its side" {
  slot = Slot { start: Pose { at: vec2(0.0, 0.0), heading: 0 }, along: 0, width: 360, radius: 80 }
  line = Tooth.adding(slot, :left, 300).track()
  tip = line.pose_at(line.length / 2).at
  expect tip.x.is_near(180, 1e-6) and tip.y < -200
}

test "lowered teeth keep their slots, and share what they lose" {
  slot = Slot { start: Pose { at: vec2(0.0, 0.0), heading: 0 }, along: 0, width: 360, radius: 80 }
  teeth = lowered([Tooth.adding(slot, :left, 300), Tooth.adding(slot, :right, 100)], 360)
  expect teeth.map(tooth => (tooth.slot, tooth.side, tooth.extra().round_to(6)))
    == [(slot, :left, 270.0), (slot, :right, 90.0)]
}
