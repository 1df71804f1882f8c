import ./samples { burn, duel, empty_game, plan, satellite, skip_to, split_dodge }
import ./tracks { Crossing, Track }

test "a satellite needs a free mark on a real track, and its own name" {
  var game = empty_game("ida")
  game.place("ida", satellite("a", "ann", "polar", 0))
  expect game.place("ida", satellite("a", "bo", "low", 0)) fails :name_taken
  expect game.place("ida", satellite("b", "bo", "polar", 0)) fails :mark_taken
  expect game.place("ida", satellite("b", "bo", "high", 0)) fails :no_such_track
  expect game.place("ida", satellite("b", "bo", "low", 48)) fails :mark_off_track

  game.remove("ida", "a")
  expect game.remove("ida", "a") fails :no_such_satellite
  game.place("ida", satellite("b", "bo", "polar", 0))
  expect game.includes("bo") and not game.includes("ann")
}

test "only the instructor places satellites, and can't operate one" {
  var game = empty_game("ida")
  game.place("ida", satellite("a", "ann", "polar", 0))
  expect game.place("ann", satellite("b", "ann", "low", 0)) fails :not_the_instructor
  expect game.remove("ann", "a") fails :not_the_instructor
  expect game.place("ida", satellite("b", "ida", "low", 0)) fails :instructor_cannot_play
}

test "a game has at most 30 satellites" {
  var game = empty_game("ida")
  for mark in 0..30 {
    game.place("ida", satellite("s{mark}", "ann", "polar", mark))
  }

  expect game.place("ida", satellite("more", "ann", "polar", 30)) fails :too_many_satellites
}

test "a week has at most 2,000 passes" {
  crossings: List<Crossing> = [Crossing { name: "hub", mark: 0 }]
  tracks = List.filled_by(6, i => Track { name: "t{i}", lap_hours: 1, crossings })
  var game = Game("Busy", "ida", tracks, 3600)
  for i in 0..5 { game.place("ida", satellite("s{i}", "ann", "t{i}", 0)) }
  expect game.passes().size == 10 * 168
  expect game.place("ida", satellite("more", "ann", "t5", 0)) fails :too_many_passes
  expect game.satellites.size == 5
}

test "the instructor starts the week once, and that fixes its satellites" {
  var game = empty_game("ida")
  game.place("ida", satellite("a", "ann", "polar", 0))
  expect skip_to(edit game, 1) fails :not_started
  expect game.start("ann", Moment.epoch()) fails :not_the_instructor

  game.start("ida", Moment.epoch())
  expect game.start("ida", Moment.epoch()) fails :already_started
  expect game.place("ida", satellite("b", "bo", "low", 0)) fails :already_started
  expect game.remove("ida", "a") fails :already_started
}

test "time only goes forward, and stops after 168 hours" {
  var game = empty_game("ida")
  var rng = random.new(1)
  start = Moment.epoch()
  game.start("ida", start)
  game.catch_up(start + 1h, edit rng)
  expect game.hour == 1 and game.next_hour_at() == start + 2h
  expect game.skip("ida", 1, start, edit rng) fails :hour_has_come
  expect game.skip("ann", 2, start, edit rng) fails :not_the_instructor

  game.skip("ida", 167, start + 90m, edit rng)
  expect game.hour == 167 and game.next_hour_at() == start + 150m
  game.catch_up(start + 150m, edit rng)
  expect game.stage is :over and game.next_hour_at() is none
  expect game.skip("ida", 168, start, edit rng) fails :week_is_over
}

test "only its operator steers a satellite, and only while the week runs" {
  var game = duel()
  game.schedule("ann", "a", plan("x", 5, :ahead, 1))
  other = each("bo", "ida")
  expect game.schedule(other, "a", plan("y", 6, :ahead, 1)) fails :not_your_satellite
  expect game.cancel(other, "a", "x") fails :not_your_satellite
  expect game.share(other, "a", "x") fails :not_your_satellite

  skip_to(edit game, 168)
  expect game.schedule("ann", "a", plan("y", 168, :ahead, 1)) fails :week_is_over
}

test "tracking improves at each sweep as a pass nears" {
  var game = duel(), uncertainties = List<Int>()
  for hour in [5, 6, 24, 47] {
    skip_to(edit game, hour)
    uncertainties.push(game.warnings()[0].outlook.value.uncertainty_m)
  }

  expect uncertainties == [818, 722, 434, 146]
}

test "a private burn is in no warning until a sweep has measured it" {
  var quiet = duel(), sly = duel()
  sly.schedule("ann", "a", plan("x", 6, :ahead, 1))
  for hour in 1..=6 {
    expect sly.warnings() == quiet.warnings()
    skip_to(edit quiet, hour)
    skip_to(edit sly, hour)
  }

  expect sly.tracked()[0].predict(48) == quiet.tracked()[0].predict(48) + 420
}

test "a preview shows what sharing that burn would" {
  var game = duel()
  dodge = plan("x", 8, :behind, 4, :shared)
  previewed = game.preview("b", dodge.burn)
  game.schedule("bo", "b", dodge)
  expect previewed == game.warnings() and previewed[0].outlook.value.predicted_miss_m == 1600
  expect game.preview("b", burn(0, :ahead, 1)) fails :hour_has_come
}

test "an hour lasts as long as the instructor chose" {
  var game = Game("Quick", "ida", empty_game("ida").tracks, 5), rng = random.new(1)
  game.start("ida", Moment.epoch())
  game.catch_up(Moment.epoch() + 5s, edit rng)
  expect game.next_hour_at() == Moment.epoch() + 10s
}

test "catching up begins just the hours that are due, with their sweeps" {
  var game = duel(), rng = random.new(1)
  (elapsed, hour, swept) =
    each((-1h, 0, 0), (1h - 1us, 0, 0), (12h - 1us, 11, 6), (12h, 12, 12), (9000h, 168, 168))

  game.catch_up(Moment.epoch() + elapsed, edit rng)
  expect game.hour == hour and game.satellites.all(it => it.fix.hour == swept)
}

// Returns the game with these parts swapped in. state.tests needs games that no move makes, and
// only this module can build one.
pub fn forge(
  game: Game,
  take tracks: Tracks? = none,
  take satellites: List<Satellite>? = none,
  take proposals: List<Proposal>? = none,
  take sweeps: List<Sweep>? = none,
) -> Game {
  Game {
    ..game,
    tracks: tracks else game.tracks,
    satellites: satellites else game.satellites,
    proposals: proposals else game.proposals,
    sweeps: sweeps else game.sweeps,
  }
}
