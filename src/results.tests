import server/scenarios
import ./burns { Direction }
import ./main { with_server }
import ./samples { burn, duel, plan, satellite, skip_to, week_with }
import ./scenes {
  agree_to_dodge, column, create_game, find_pass, refusal_in, sign_up, start_duel,
  start_example_week, summary_at,
}

expect [199, 200, 499, 500].map(miss_m => outcome_of(miss_m))
  == [:collision, :close, :close, :clear]

test "a pass has a result from its hour on, and only the instructor sees it sooner" {
  var game = duel()
  skip_to(edit game, 47)
  expect so_far(game) == [] and answer_key(game, "ida").map(it => it.hour) == [48, 144]
  expect answer_key(game, "ann") fails :not_the_instructor

  skip_to(edit game, 48)
  expect so_far(game).map(it => (it.miss_m, it.outcome)) == [(0, :collision)]
}

test "two who dodge the same way collide, and two who dodge apart don't" {
  var game = duel()
  (direction, miss_m) = each((Direction.ahead, 0), (Direction.behind, 1600))
  game.schedule("ann", "a", plan("x", 8, :ahead, 2))
  game.schedule("bo", "b", plan("y", 8, direction, 2))
  skip_to(edit game, 48)
  expect so_far(game)[0].miss_m == miss_m and so_far(game)[0].slid_m[0] == 800
  expect not so_far(game)[0].created_by_dodge
}

test "a dodge for one pass can create a later encounter" {
  var game = week_with([
    satellite("a", "ann", "polar", 0, offset_m: 1000, drift: -20),
    satellite("b", "bo", "low", 0),
  ])
  game.schedule("ann", "a", plan("x", 44, :ahead, 2))
  skip_to(edit game, 168)

  [first, second] = so_far(game) else panic("there are two passes")
  expect (first.miss_m, first.miss_without_burns_m, first.created_by_dodge) == (120, 40, false)
  expect (second.miss_m, second.miss_without_burns_m, second.created_by_dodge) == (120, 1880, true)
  expect collisions(so_far(game), "b") == 2 and score(8, 2) == -32
}

// The pass at hour 48, where "a" would be `gap_m` ahead of "b" if neither burned. Each burns that
// many units at hour 38, which slides it 100 m a unit. Negative ones are behind.
fn pass_after_burns(gap_m: Int, a_units: Int, b_units: Int) -> Encounter {
  var game =
    week_with([satellite("a", "ann", "polar", 0, offset_m: gap_m), satellite("b", "ann", "low", 0)])
  for (name, units) in [("a", a_units), ("b", b_units)] {
    direction: Direction = if units > 0 { :ahead } else { :behind }
    if units != 0 {
      game.schedule("ann", name, plan("x", 38, direction, units.abs()))
    }
  }

  answer_key(game, "ida")[0]
}

test "a verdict is the first that fits, and compares outcomes and not meters" {
  (gap_m, a_units, b_units, alone_miss_m, expected) = each(
    (100, 0, 0, [100, 100], Verdict.coasted),
    (100, 4, 4, [500, 300], Verdict.clashed),
    (600, -9, -4, [300, 1000], Verdict.clashed),  // It's worse than without burns too.
    (600, -2, 0, [400, 600], Verdict.made_worse),
    (600, -2, 1, [400, 500], Verdict.made_worse),
    (0, 5, -5, [500, 500], Verdict.both_paid),
    (0, 2, -2, [200, 200], Verdict.both_paid),
    (0, 5, 2, [500, 200], Verdict.both_paid),  // It's close, though "a" alone would be clear.
    (0, 3, -3, [300, 300], Verdict.helped),
    (0, 0, 5, [0, 500], Verdict.helped),
    (0, 1, 0, [100, 0], Verdict.no_difference),
    (100, 1, 1, [200, 0], Verdict.no_difference),
    (900, 1, -1, [1000, 1000], Verdict.no_difference),
  )

  pass = pass_after_burns(gap_m, a_units, b_units)
  expect pass.alone_miss_m == alone_miss_m[..] and pass.verdict == expected
}

test "burns that add up to no slide count as coasting" {
  var game = duel()
  game.schedule("ann", "a", plan("x", 8, :ahead, 1))
  game.schedule("ann", "a", plan("y", 28, :behind, 2))
  expect answer_key(game, "ida").map(it => it.verdict) == [:coasted, :helped]
}

test "a player returns to the true miss distances and their fuel" with scenarios {
  with_server(() => {
    (ida, ann, bo) = start_duel()
    _ = ann.schedule("a", burn(8, :ahead, 2), shared: false)
    expect ann.get("truth").status() == 403
    expect ida.get("truth").int_at("passes.0.miss_m") == 800
    expect ann.get("report").int_at("passes.size") == 0

    ida.skip(144)
    report = ann.get("report?satellite=a&after_hour=48")
    expect report.int_at("passes.size") == 1 and report.int_at("passes.0.miss_m") == 2720
    expect report.int_at("standings.0.fuel_remaining") == 8
      and report.int_at("standings.0.score") == 8
    expect bo.get("report").json_at("standings.0")
      == `{"satellite":"a","operator":"class-ann","collisions":0}`
  })
}

test "narrowing a report narrows its passes, and not its standings" with scenarios {
  with_server(() => {
    (ida, ann, _, _) = start_example_week()
    ida.skip(114)
    report = ann.get("report?satellite=aster&after_hour=30")
    expect column(report, "passes", "hour") == "58 92 114"
    expect column(report, "passes", "miss_m") == "674 1636 740"
    expect report.json_at("standings")
      == `[{"satellite":"aster","operator":"ann","collisions":1,"fuel_remaining":7,"score":-13},`
        + `{"satellite":"birch","operator":"bob","collisions":2},`
        + `{"satellite":"cedar","operator":"cyd","collisions":1}]`
    expect refusal_in(ann.get("report?satellite=zed")) == "404 no_such_satellite"
  })
}

// "a" is 3,000 m ahead at hour 48, until Ann's burn slides it back by just that much.
test "a satellite flies as it was placed, and a dodge that goes wrong is warned of and scored"
    with scenarios {
  with_server(() => {
    ida = create_game(sign_up("ida"))
    ann = ida.seat_for(sign_up("ann"))
    expect ida.place("a", "ann", "polar", offset_m: 2520, drift: 10, fuel: 17).status() == 201
    expect ida.place("b", none, "low").status() == 201

    _ = ida.start()
    expect ann.get("warnings").int_at("warnings.size") == 0
    previewed = ann.preview("a", burn(28, :behind, 15))
    expect ann.schedule("a", burn(28, :behind, 15), shared: true).status() == 201

    warned = ann.get("report")
    expect warned.text_at("new_threats.0.status") == "new_threat"
    expect warned.json_at("new_threats") == previewed.json_at("warnings")

    ida.skip(48)
    report = ann.get("report")
    expect report.json_at("passes")
      == `[{"hour":48,"crossing":"north","satellites":["a","b"],"slid_m":[-3000,0],"miss_m":0,`
        + `"outcome":"collision","miss_without_burns_m":3000,"created_by_dodge":true,`
        + `"alone_miss_m":[0,3000],"verdict":"made_worse"}]`
    expect report.json_at("standings")
      == `[{"satellite":"a","operator":"ann","collisions":1,"fuel_remaining":2,"score":-18}]`
  })
}

test "a dodge that helps one pass can make no difference to the next" with scenarios {
  with_server(() => {
    (ida, ann, bob, cyd) = start_example_week()
    agree_to_dodge(ida, ann, bob, hour: 2, fuel: 1)
    ida.skip(114)
    report = cyd.get("report")
    expect [30, 114].map(hour => summary_at(report, "passes.{find_pass(report, "passes", hour)}"))
      == ["660 [380,380] helped", "1500 [380,380] no_difference"]
  })
}

test "one side's burn can make a pass worse" with scenarios {
  with_server(() => {
    (ida, ann, bob, _) = start_example_week()
    expect ann.schedule("aster", burn(44, :behind, 1), shared: false).status() == 201
    ida.skip(114)
    expect summary_at(bob.story("114/aster/birch"), "result") == "40 [40,740] made_worse"
  })
}
