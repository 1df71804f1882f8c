import ./changes { is_steered_by_operators, keeps_agreements, keeps_past, keeps_sweeps }
import ./samples { burn, duel, empty_game, plan, satellite, skip_to, split_dodge }
import ./tracks { Crossing, Track }

test "a satellite needs a free mark on a real track, and its own name" {
  var game = empty_game("ida")
  game.place("ida", satellite("a", "ann", "polar", 0))
  expect game.place("ida", satellite("a", "bo", "low", 0)) fails :name_taken
  expect game.place("ida", satellite("b", "bo", "polar", 0)) fails :mark_taken
  expect game.place("ida", satellite("b", "bo", "high", 0)) fails :no_such_track
  expect game.place("ida", satellite("b", "bo", "low", 48)) fails :mark_off_track

  game.remove("ida", "a")
  expect game.remove("ida", "a") fails :no_such_satellite
  game.place("ida", satellite("b", "bo", "polar", 0))
  expect game.includes("bo") and not game.includes("ann")
}

test "only the instructor places satellites, and can't operate one" {
  var game = empty_game("ida")
  game.place("ida", satellite("a", "ann", "polar", 0))
  expect game.place("ann", satellite("b", "ann", "low", 0)) fails :not_the_instructor
  expect game.remove("ann", "a") fails :not_the_instructor
  expect game.place("ida", satellite("b", "ida", "low", 0)) fails :instructor_cannot_play
}

test "a game has at most 30 satellites" {
  var game = empty_game("ida")
  for mark in 0..30 {
    game.place("ida", satellite("s{mark}", "ann", "polar", mark))
  }

  expect game.place("ida", satellite("more", "ann", "polar", 30)) fails :too_many_satellites
}

test "a week has at most 2,000 passes" {
  crossings: List<Crossing> = [Crossing { name: "hub", mark: 0 }]
  tracks = List.filled_by(6, i => Track { name: "t{i}", lap_hours: 1, crossings })
  var game = Game("Busy", "ida", tracks, 3600)
  for i in 0..5 { game.place("ida", satellite("s{i}", "ann", "t{i}", 0)) }
  expect game.passes().size == 10 * 168
  expect game.place("ida", satellite("more", "ann", "t5", 0)) fails :too_many_passes
  expect game.satellites.size == 5
}

test "the instructor starts the week once, and that fixes its satellites" {
  var game = empty_game("ida")
  game.place("ida", satellite("a", "ann", "polar", 0))
  expect skip_to(edit game, 1) fails :not_started
  expect game.start("ann", Moment.epoch()) fails :not_the_instructor

  game.start("ida", Moment.epoch())
  expect game.start("ida", Moment.epoch()) fails :already_started
  expect game.place("ida", satellite("b", "bo", "low", 0)) fails :already_started
  expect game.remove("ida", "a") fails :already_started
}

test "time only goes forward, and stops after 168 hours" {
  var game = empty_game("ida")
  var rng = random.new(1)
  start = Moment.epoch()
  game.start("ida", start)
  game.catch_up(start + 1h, edit rng)
  expect game.hour == 1 and game.next_hour_at() == start + 2h
  expect game.skip("ida", 1, start, edit rng) fails :hour_has_come
  expect game.skip("ann", 2, start, edit rng) fails :not_the_instructor

  game.skip("ida", 167, start + 90m, edit rng)
  expect game.hour == 167 and game.next_hour_at() == start + 150m
  game.catch_up(start + 150m, edit rng)
  expect game.stage is :over and game.next_hour_at() is none
  expect game.skip("ida", 168, start, edit rng) fails :week_is_over
}

test "only its operator steers a satellite, and only while the week runs" {
  var game = duel()
  game.schedule("ann", "a", plan("x", 5, :ahead, 1))
  other = each("bo", "ida")
  expect game.schedule(other, "a", plan("y", 6, :ahead, 1)) fails :not_your_satellite
  expect game.cancel(other, "a", "x") fails :not_your_satellite
  expect game.share(other, "a", "x") fails :not_your_satellite

  skip_to(edit game, 168)
  expect game.schedule("ann", "a", plan("y", 168, :ahead, 1)) fails :week_is_over
}

test "tracking improves at each sweep as a pass nears" {
  var game = duel(), uncertainties = List<Int>()
  for hour in [5, 6, 24, 47] {
    skip_to(edit game, hour)
    uncertainties.push(game.warnings()[0].outlook.value.uncertainty_m)
  }

  expect uncertainties == [818, 722, 434, 146]
}

test "a private burn is in no warning until a sweep has measured it" {
  var quiet = duel(), sly = duel()
  sly.schedule("ann", "a", plan("x", 6, :ahead, 1))
  for hour in 1..=6 {
    expect sly.warnings() == quiet.warnings()
    skip_to(edit quiet, hour)
    skip_to(edit sly, hour)
  }

  expect sly.tracked()[0].predict(48) == quiet.tracked()[0].predict(48) + 420
}

test "a preview shows what sharing that burn would" {
  var game = duel()
  dodge = plan("x", 8, :behind, 4, :shared)
  previewed = game.preview("b", dodge.burn)
  game.schedule("bo", "b", dodge)
  expect previewed == game.warnings() and previewed[0].outlook.value.predicted_miss_m == 1600
  expect game.preview("b", burn(0, :ahead, 1)) fails :hour_has_come
}

test "an hour lasts as long as the instructor chose" {
  var game = Game("Quick", "ida", empty_game("ida").tracks, 5), rng = random.new(1)
  game.start("ida", Moment.epoch())
  game.catch_up(Moment.epoch() + 5s, edit rng)
  expect game.next_hour_at() == Moment.epoch() + 10s
}

test "catching up begins just the hours that are due, with their sweeps" {
  var game = duel(), rng = random.new(1)
  (elapsed, hour, swept) =
    each((-1h, 0, 0), (1h - 1us, 0, 0), (12h - 1us, 11, 6), (12h, 12, 12), (9000h, 168, 168))

  game.catch_up(Moment.epoch() + elapsed, edit rng)
  expect game.hour == hour and game.satellites.all(it => it.fix.hour == swept)
}

// The rest try the rules in changes.stet on games that no move makes, which only this file can
// build.
fn offered_and_agreed() -> (Game, Game) {
  var offered = duel()
  offered.propose("ann", "p", split_dodge())
  var agreed = copy offered
  agreed.accept("bo", "p")
  (offered, agreed)
}

test "the rules let an acceptance through only whole, and never let it be undone" {
  (offered, agreed) = offered_and_agreed()
  (has_offer, has_ask, is_accepted) = (each(true, false), each(true, false), each(true, false))
  mixed = Game {
    ..offered,
    satellites: [
      (if has_offer { agreed } else { offered }).satellites[0],
      (if has_ask { agreed } else { offered }).satellites[1],
    ],
    proposals: (if is_accepted { agreed } else { offered }).proposals,
  }

  expect keeps_agreements(offered, mixed, "bo") == (mixed == offered or mixed == agreed)
  expect keeps_agreements(offered, mixed, "ann") == (mixed == offered)
  expect keeps_agreements(agreed, mixed, each("ann", "bo", "ida")) == (mixed == agreed)
}

test "the rules keep an agreed burn from being changed, or made into one that can be canceled" {
  (_, agreed) = offered_and_agreed()
  var other = duel()
  swapped = each(plan("p", 8, :ahead, 2, :shared), plan("p", 8, :behind, 2, :agreed))
  other.schedule("ann", "a", swapped)
  forged = Game { ..agreed, satellites: [other.satellites[0], agreed.satellites[1]] }
  expect not keeps_agreements(agreed, forged, "ann")
}

test "the rules keep a proposal from being reworded, reopened, dropped or sent as accepted" {
  (offered, agreed) = offered_and_agreed()
  proposal = offered.proposals[0]
  greedier = Proposal { ..proposal, terms: Terms { ..proposal.terms, ask: burn(18, :behind, 9) } }

  expect not keeps_agreements(offered, Game { ..offered, proposals: [greedier] }, "ann")
  expect not keeps_agreements(offered, duel(), "ann")
  expect not is_steered_by_operators(duel(), Game { ..duel(), proposals: agreed.proposals }, "ann")

  var withdrawn = copy offered
  withdrawn.withdraw("ann", "p")
  expect not keeps_agreements(withdrawn, each(offered, agreed), "bo")
}

test "the rules keep a satellite from being placed with a burn" {
  var steered = duel()
  steered.schedule("ann", "a", plan("x", 1, :ahead, 1))
  expect is_steered_by_operators(empty_game("ida"), duel(), "ida")
  expect not is_steered_by_operators(empty_game("ida"), steered, "ida")
}

test "the rules keep the tracks and satellites of a week that has started" {
  game = duel()
  swapped = each(
    satellite("a", "ann", "polar", 0),
    satellite("a", "ann", "polar", 0, offset_m: 1),
    satellite("a", "ann", "polar", 0, drift: 1),
    satellite("a", "ann", "polar", 1),
    satellite("a", "bo", "polar", 0),
    satellite("c", "ann", "polar", 0),
  )

  later = Game { ..game, satellites: [swapped, game.satellites[1]] }
  expect keeps_past(game, later) == (later == game)
  expect not keeps_past(game, Game { ..game, satellites: [game.satellites[0]] })
  expect not keeps_past(game, Game { ..game, tracks: game.tracks.reversed() })
}

test "the rules keep a recorded sweep from being changed, dropped or filled in later" {
  var game = duel()
  skip_to(edit game, 6)
  [first, second] = game.sweeps else panic("there have been two sweeps")
  expect keeps_sweeps(duel(), game) and keeps_sweeps(empty_game("ida"), duel())

  forged = Sweep { ..second, satellites: first.satellites }
  for sweeps in [
    [first][..],
    [first, forged][..],
    [second, first][..],
    [first, second, second][..],
  ] {
    expect not keeps_sweeps(game, Game { ..game, sweeps })
  }
}
