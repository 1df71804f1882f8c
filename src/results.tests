import ./burns { Direction }
import ./samples { duel, empty_game, plan, satellite, skip_to }

expect [199, 200, 499, 500].map(miss_m => outcome_of(miss_m))
  == [:collision, :close, :close, :clear]

test "a pass has a result from its hour on, and only the instructor sees it sooner" {
  var game = duel()
  skip_to(edit game, 47)
  expect so_far(game) == [] and answer_key(game, "ida").map(it => it.hour) == [48, 144]
  expect answer_key(game, "ann") fails :not_the_instructor

  skip_to(edit game, 48)
  expect so_far(game).map(it => (it.miss_m, it.outcome)) == [(0, :collision)]
}

test "two who dodge the same way collide, and two who dodge apart don't" {
  var game = duel()
  (direction, miss_m) = each((Direction.ahead, 0), (Direction.behind, 1600))
  game.schedule("ann", "a", plan(8, :ahead, 2))
  game.schedule("bo", "b", plan(8, direction, 2))
  skip_to(edit game, 48)
  expect so_far(game)[0].miss_m == miss_m and so_far(game)[0].slid_m[0] == 800
  expect not so_far(game)[0].created_by_dodge
}

test "a dodge for one pass can create a later encounter" {
  var game = empty_game("ida")
  game.place("ida", satellite("a", "ann", "polar", 0, offset_m: 1000, drift: -20))
  game.place("ida", satellite("b", "bo", "low", 0))
  game.start("ida", Moment.epoch())
  game.schedule("ann", "a", plan(44, :ahead, 2))
  skip_to(edit game, 168)

  [first, second] = so_far(game) else panic("there are two passes")
  expect (first.miss_m, first.miss_without_burns_m, first.created_by_dodge) == (120, 40, false)
  expect (second.miss_m, second.miss_without_burns_m, second.created_by_dodge) == (120, 1880, true)
  expect collisions(so_far(game), "b") == 2 and score(8, 2) == -32
}

// The pass at hour 48, where "a" would be `gap_m` ahead of "b" if neither burned. Each burns that
// many units at hour 38, which slides it 100 m a unit. Negative ones are behind.
fn pass_after_burns(gap_m: Int, a_units: Int, b_units: Int) -> Encounter {
  var game = empty_game("ida")
  game.place("ida", satellite("a", "ann", "polar", 0, offset_m: gap_m))
  game.place("ida", satellite("b", "ann", "low", 0))
  game.start("ida", Moment.epoch())
  for (name, units) in [("a", a_units), ("b", b_units)] {
    direction: Direction = if units > 0 { :ahead } else { :behind }
    if units != 0 { game.schedule("ann", name, plan(38, direction, units.abs())) }
  }

  answer_key(game, "ida")[0]
}

test "a verdict is the first that fits, and compares outcomes and not meters" {
  (gap_m, a_units, b_units, alone_miss_m, expected) = each(
    (100, 0, 0, [100, 100], Verdict.coasted),
    (100, 4, 4, [500, 300], Verdict.clashed),
    (600, -9, -4, [300, 1000], Verdict.clashed),  // It's worse than without burns too.
    (600, -2, 0, [400, 600], Verdict.made_worse),
    (600, -2, 1, [400, 500], Verdict.made_worse),
    (0, 5, -5, [500, 500], Verdict.both_paid),
    (0, 2, -2, [200, 200], Verdict.both_paid),
    (0, 5, 2, [500, 200], Verdict.both_paid),  // It's close, though "a" alone would be clear.
    (0, 3, -3, [300, 300], Verdict.helped),
    (0, 0, 5, [0, 500], Verdict.helped),
    (0, 1, 0, [100, 0], Verdict.no_difference),
    (100, 1, 1, [200, 0], Verdict.no_difference),
    (900, 1, -1, [1000, 1000], Verdict.no_difference),
  )

  pass = pass_after_burns(gap_m, a_units, b_units)
  expect pass.alone_miss_m == alone_miss_m[..] and pass.verdict == expected
}

test "burns that add up to no slide count as coasting" {
  var game = duel()
  game.schedule("ann", "a", plan(8, :ahead, 1))
  game.schedule("ann", "a", plan(28, :behind, 2))
  expect answer_key(game, "ida").map(it => it.verdict) == [:coasted, :helped]
}
