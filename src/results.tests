import ./burns { Direction }
import ./samples { duel, empty_game, plan, satellite, skip_to }

expect [199, 200, 499, 500].map(miss_m => outcome_of(miss_m))
  == [:collision, :close, :close, :clear]

test "a pass has a result from its hour on, and only the instructor sees it sooner" {
  var game = duel()
  skip_to(edit game, 47)
  expect so_far(game) == [] and answer_key(game, "ida").map(it => it.hour) == [48, 144]
  expect answer_key(game, "ann") fails :not_the_instructor

  skip_to(edit game, 48)
  expect so_far(game).map(it => (it.miss_m, it.outcome)) == [(0, :collision)]
}

test "two who dodge the same way collide, and two who dodge apart don't" {
  var game = duel()
  (direction, miss_m) = each((Direction.ahead, 0), (Direction.behind, 1600))
  game.schedule("ann", "a", plan(8, :ahead, 2))
  game.schedule("bo", "b", plan(8, direction, 2))
  skip_to(edit game, 48)
  expect so_far(game)[0].miss_m == miss_m and so_far(game)[0].slid_m[0] == 800
  expect not so_far(game)[0].created_by_dodge
}

test "a dodge for one pass can create a later encounter" {
  var game = empty_game("ida")
  game.place("ida", satellite("a", "ann", "polar", 0, offset_m: 1000, drift: -20))
  game.place("ida", satellite("b", "bo", "low", 0))
  game.start("ida", Moment.epoch())
  game.schedule("ann", "a", plan(44, :ahead, 2))
  skip_to(edit game, 168)

  [first, second] = so_far(game) else panic("there are two passes")
  expect (first.miss_m, first.miss_without_burns_m, first.created_by_dodge) == (120, 40, false)
  expect (second.miss_m, second.miss_without_burns_m, second.created_by_dodge) == (120, 1880, true)
  expect collisions(so_far(game), "b") == 2 and score(8, 2) == -32
}
