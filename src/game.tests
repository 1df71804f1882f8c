import ./samples { duel, empty_game, plan, satellite, skip_to }
import ./tracks { Crossing, Track }

test "a satellite needs a free mark on a real track, and its own name" {
  var game = empty_game("ida")
  game.place("ida", satellite("a", "ann", "polar", 0))
  expect game.place("ida", satellite("a", "bo", "low", 0)) fails :name_taken
  expect game.place("ida", satellite("b", "bo", "polar", 0)) fails :mark_taken
  expect game.place("ida", satellite("b", "bo", "high", 0)) fails :no_such_track
  expect game.place("ida", satellite("b", "bo", "low", 48)) fails :mark_off_track

  game.remove("ida", "a")
  expect game.remove("ida", "a") fails :no_such_satellite
  game.place("ida", satellite("b", "bo", "polar", 0))
  expect game.includes("bo") and not game.includes("ann")
}

test "only the instructor places satellites, and can't operate one" {
  var game = empty_game("ida")
  game.place("ida", satellite("a", "ann", "polar", 0))
  expect game.place("ann", satellite("b", "ann", "low", 0)) fails :not_the_instructor
  expect game.remove("ann", "a") fails :not_the_instructor
  expect game.place("ida", satellite("b", "ida", "low", 0)) fails :instructor_cannot_play
}

test "a game has at most 30 satellites" {
  var game = empty_game("ida")
  for mark in 0..30 {
    game.place("ida", satellite("s{mark}", "ann", "polar", mark))
  }

  expect game.place("ida", satellite("more", "ann", "polar", 30)) fails :too_many_satellites
}

test "a week has at most 2,000 passes" {
  crossings: List<Crossing> = [Crossing { name: "hub", mark: 0 }]
  tracks = List.filled_by(6, i => Track { name: "t{i}", lap_hours: 1, crossings })
  var game = Game("Busy", "ida", tracks, 3600)
  for i in 0..5 { game.place("ida", satellite("s{i}", "ann", "t{i}", 0)) }
  expect game.passes().size == 10 * 168
  expect game.place("ida", satellite("more", "ann", "t5", 0)) fails :too_many_passes
  expect game.satellites.size == 5
}

test "the instructor starts the week once, and that fixes its satellites" {
  var game = empty_game("ida")
  game.place("ida", satellite("a", "ann", "polar", 0))
  expect skip_to(edit game, 1) fails :not_started
  expect game.start("ann", Moment.epoch()) fails :not_the_instructor

  game.start("ida", Moment.epoch())
  expect game.start("ida", Moment.epoch()) fails :already_started
  expect game.place("ida", satellite("b", "bo", "low", 0)) fails :already_started
  expect game.remove("ida", "a") fails :already_started
}

test "only its operator steers a satellite, and only while the week runs" {
  var game = duel()
  game.schedule("ann", "a", plan("x", 5, :ahead, 1))
  other = each("bo", "ida")
  expect game.schedule(other, "a", plan("y", 6, :ahead, 1)) fails :not_your_satellite
  expect game.cancel(other, "a", "x") fails :not_your_satellite
  expect game.share(other, "a", "x") fails :not_your_satellite

  skip_to(edit game, 168)
  expect game.schedule("ann", "a", plan("y", 168, :ahead, 1)) fails :week_is_over
}

// Returns the game with these parts swapped in. state.tests needs games that no move makes, and
// only this module can build one.
pub fn forge(
  game: Game,
  take tracks: Tracks? = none,
  take satellites: List<Satellite>? = none,
  take proposals: List<Proposal>? = none,
  take sweeps: List<Sweep>? = none,
) -> Game {
  Game {
    ..game,
    tracks: tracks else game.tracks,
    satellites: satellites else game.satellites,
    proposals: proposals else game.proposals,
    sweeps: sweeps else game.sweeps,
  }
}
