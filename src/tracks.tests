fn track(name: Name, lap_hours: LapHours, crossings: [(Name, Mark)]) -> Track {
  Track { name, lap_hours, crossings: crossings.map(((at, mark)) => Crossing { name: at, mark }) }
}

test "a layout is refused unless its tracks really cross" {
  polar = track("polar", 24, [("north", 6)])
  check_layout([polar, track("low", 36, [("north", 35)])])
  expect check_layout([polar, polar]) fails :duplicate_track
  expect check_layout([polar, track("low", 36, [("north", 36)])]) fails :mark_off_track
  expect check_layout([polar, track("low", 36, [("south", 1)])]) fails :lonely_crossing

  second: (Name, Mark) = each(("north", 2), ("south", 1))
  expect check_layout([
    polar,
    track("low", 36, [("north", 1), second]),
  ]) fails :overlapping_crossings
}

test "satellites meet whenever their laps bring both to the crossing" {
  tracks = [track("polar", 24, [("north", 6)]), track("low", 36, [("north", 0)])]
  found = passes(tracks, [Slot { track: "polar", mark: 0 }, Slot { track: "low", mark: 6 }])
  expect found == [30, 102].map(hour => Pass { hour, crossing: "north", a: 0, b: 1 })
}

test "satellites on different crossings don't meet" {
  tracks = [
    track("polar", 2, [("north", 0), ("south", 1)]),
    track("low", 2, [("north", 0), ("south", 1)]),
  ]
  expect passes(tracks, [Slot { track: "polar", mark: 0 }, Slot { track: "low", mark: 1 }]) == []
}

test "three at one crossing make three passes, up to the last hour and not at the start" {
  names: List<Name> = ["x", "y", "z"]
  tracks = names.map(name => track(name, 168, [("north", 0)]))
  found = passes(tracks, names.map(name => Slot { track: name, mark: 0 }))
  expect found.map(pass => (pass.hour, pass.a, pass.b)) == [(168, 0, 1), (168, 0, 2), (168, 1, 2)]
}
