import tasks
import server/scenarios { kill, start, wait }
import ./example { first_pass }
import ./main { with_server }
import ./proposals { Terms }
import ./samples { burn, draft_with, duel, plan, satellite }
import ./scenes {
  Outage, agree_to_dodge, column, find_pass, has_field, hold_up_clock, sign_up, start_example_week,
  summary_at,
}

test "before the start, a story follows the warnings and has no forecasts" {
  var game =
    draft_with([satellite("b", "bo", "low", 0), satellite("a", "ann", "polar", 0, offset_m: 30)])
  early = story(game, "ann", 48, "a", "b")
  expect early.satellites == ["b", "a"] and early.forecasts == []
  expect early.now is some(now) and now.outlook.value.predicted_miss_m == 30 and now.ahead == "a"

  game.start("ida", Moment.epoch())
  expect story(game, "ann", 48, "a", "b").forecasts.map(it => some(it)) == [early.now]
}

test "burns go by hour, then ahead before behind, then fewest units, then id" {
  var game = duel()
  for it in [
    plan("a", 10, :ahead, 1, :shared),
    plan("b", 9, :behind, 1, :shared),
    plan("c", 9, :ahead, 3, :shared),
    plan("e", 9, :ahead, 2, :shared),
    plan("d", 9, :ahead, 2, :shared),
  ] {
    game.schedule("ann", "a", it)
  }

  user = each("ann", "bo", "ida")
  expect views.game_view(game, user, "Ida").satellites[0].burns.map(it => it.id)
    == ["d", "e", "c", "b", "a"]
  expect story(game, user, 48, "a", "b").burns.map(it => it.usual.value.id)
    == ["d", "e", "c", "b", "a"]
}

const forecast_fields = ["status", "predicted_miss_m", "uncertainty_m", "collision_percent"]

test "a story has the pass's warning as things stand, while it's 1 to 72 hours away"
    with scenarios {
  with_server(() => {
    (ida, _, _, cyd) = start_example_week()
    ida.skip(3)
    expect not has_field(cyd.story("76/cedar/rocket"), "now")

    ida.skip(4)
    (told, warned) = (cyd.story("76/rocket/cedar"), cyd.get("warnings"))
    expect told.int_at("hour") == 76 and told.text_at("crossing") == "fiji"
    expect told.json_at("satellites") == `["cedar","rocket"]` and not has_field(told, "result")
    expect told.json_at("forecasts") == "[]"
    expect told.int_at("now.sweep_hour") == 0 and told.int_at("now.uncertainty_m") == 1266
    at = find_pass(warned, "warnings", 76)
    for field in forecast_fields {
      expect told.json_at("now.{field}") == warned.json_at("warnings.{at}.{field}")
    }

    ida.skip(75)
    last = cyd.story("76/cedar/rocket")
    expect last.int_at("now.sweep_hour") == 72 and not has_field(last, "result")
    ida.skip(76)
    past = cyd.story("76/cedar/rocket")
    expect has_field(past, "result") and not has_field(past, "now")
  })
}

test "a story has a forecast for each sweep, even in a skip or an outage, and keeps it"
    with scenarios {
  with_server(() => {
    (ida, _, _, cyd) = start_example_week()
    if each(none, some(Outage.server_down), some(Outage.disk_full)) is some(outage) {
      hold_up_clock(outage, 30h + 30m)
      wait(2m)
    } else {
      ida.skip(30)
    }

    told = cyd.story(first_pass)
    expect column(told, "forecasts", "sweep_hour") == "0 6 12 18 24"
    expect column(told, "forecasts", "uncertainty_m") == "530 434 338 242 146"
    for at in 0..5 {
      expect told.text_at("forecasts.{at}.status") == "threat"
      expect told.json_at("forecasts.{at}.shared_slide_m") == "[0,0]"
    }

    expect not has_field(told, "now") and told.text_at("result.outcome") == "collision"
    expect summary_at(told, "result") == "100 [100,100] coasted"
    expect cyd.story("30/birch/aster").body == told.body

    kill()
    start([])
    expect cyd.story(first_pass).body == told.body
  })
}

test "forecasts begin 72 hours before the pass, and go on when it has no warning" with scenarios {
  with_server(() => {
    (ida, _, _, cyd) = start_example_week()
    ida.skip(41)
    early = cyd.story("114/aster/birch")
    expect early.json_at("forecasts") == "[]" and not has_field(early, "now")

    ida.skip(42)
    expect column(cyd.story("114/aster/birch"), "forecasts", "uncertainty_m") == "1202"

    ida.skip(162)
    late = cyd.story("162/birch/bolt")
    expect column(late, "forecasts", "sweep_hour")
      == "90 96 102 108 114 120 126 132 138 144 150 156"
    expect late.text_at("forecasts.11.status") == "no_warning"
    expect (late.int_at("forecasts.11.predicted_miss_m") - late.int_at("result.miss_m")).abs()
      <= 146
  })
}

test "when a burn races a skip, the forecast has it only if it was shared before the sweep"
    with scenarios {
  with_server(() => {
    (ida, ann, bob, _) = start_example_week()
    _ = simulate(only: [], () => tasks.map_index(2, i => {
      if i == 0 {
        ida.skip(6)
      } else {
        expect ann.schedule("aster", burn(20, :ahead, 1), shared: true).status() == 201
      }
    }))

    told = bob.story(first_pass)
    expect told.int_at("forecasts.1.shared_slide_m.0")
      == if told.int_at("burns.0.shared_hour") < 6 { 100 } else { 0 }
  })
}

test "a story has the reader's own proposals about the pass, and then its result" with scenarios {
  with_server(() => {
    (ida, ann, bob, cyd) = start_example_week()
    agree_to_dodge(ida, ann, bob, hour: 10, fuel: 3)
    for (to, pass_hour) in [("birch", 114), ("cedar", 58)] {
      terms = Terms { from: "aster", to, pass_hour, offer: none, ask: burn(40, :ahead, 1) }
      expect ann.propose(terms).status() == 201
    }

    ida.skip(30)
    told = ann.story(first_pass)
    expect summary_at(told, "result") == "1300 [700,700] both_paid"
    expect told.json_at("result") == ann.get("report").json_at("passes.0")
    expect told.json_at("result") == ida.get("truth").json_at("passes.0")
    expect told.json_at("proposals") == "[{ann.get("proposals").json_at("proposals.0")}]"
    expect told.text_at("proposals.0.status") == "accepted"
    expect column(told, "burns", "shared_hour") == "1 1"
      and told.int_at("burns.0.planned_hour") == 1
    expect not told.json_at("burns.1").contains("planned_hour")
    expect cyd.story(first_pass).json_at("proposals") == "[]"
  })
}

test "a story has the burns before its pass, by hour, then satellite, then as the game lists them"
    with scenarios {
  with_server(() => {
    (_, ann, bob, cyd) = start_example_week()
    for (hour, fuel) in [(30, 1), (20, 2), (29, 1), (20, 1)] {
      expect bob.schedule("birch", burn(hour, :ahead, fuel), shared: true).status() == 201
    }

    for hour in [20, 25] {
      expect ann.schedule("aster", burn(hour, :behind, 3), shared: true).status() == 201
    }

    expect cyd.schedule("cedar", burn(1, :ahead, 1), shared: true).status() == 201
    expect column(cyd.story("30/birch/aster"), "burns", "slide_m") == "-300 100 200 -150 10"
  })
}

test "a story needs a real pass, and someone in the game" with scenarios {
  with_server(() => {
    (_, ann, _, _) = start_example_week()
    outsider = ann.seat_for(sign_up("dan"))
    for (pass, status, code) in [
      ("31/aster/birch", 400, "no_such_pass"),
      ("30/aster/aster", 400, "no_such_pass"),
      ("30/aster/cedar", 400, "no_such_pass"),
      ("198/aster/birch", 400, "no_such_pass"),
      ("30/aster/zed", 404, "no_such_satellite"),
      ("31/Zed/aster", 404, "no_such_satellite"),
      ("30/aster", 404, "not_found"),
      ("soon/aster/birch", 404, "not_found"),
      ("30/aster/birch/cedar", 404, "not_found"),
    ] {
      (refused, hidden) = (ann.story(pass), outsider.story(pass))
      expect refused.status() == status and refused.text_at("error") == code
      expect hidden.status() == 404 and hidden.text_at("error") == "not_found"
    }

    real = outsider.story(first_pass)
    expect real.status() == 404 and real.text_at("error") == "not_found"
  })
}
