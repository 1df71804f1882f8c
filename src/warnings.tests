import json
import server/scenarios
import ./burns { Burn }
import ./main { with_server }
import ./samples { burn, duel, plan, skip_to }
import ./scenes { refusal_in, set_up_example, sign_up, start_duel }
import ./tracking { Fix }
import ./tracks { Slot, Tracks }

fn tracked(name: Name, track: Name, offset_m: Int, shared: List<Burn> = []) -> Tracked {
  fix = Fix { hour: 24, offset_m, drift_m_per_hour: 0 }
  Tracked { name, slot: Slot { track, mark: 0 }, fix, shared }
}

// The warning for a pass at hour 48, a day after the fixes, with "a" that far ahead of "b".
fn warned(offset_m: Int, shared: List<Burn> = []) -> Warning? {
  pass = Pass { hour: 48, crossing: "north", a: 0, b: 1 }
  warning(tracked("a", "polar", offset_m, shared), tracked("b", "low", 0), pass)
}

fn outlook_of(offset_m: Int, shared: List<Burn> = []) -> Outlook? {
  warned(offset_m, shared)?.outlook.value
}

test "a pass is warned of if its uncertainty reaches inside 500 m" {
  expect outlook_of(-300)?.predicted_miss_m == 300 and warned(-300)?.ahead == "b"
  expect outlook_of(0)?.uncertainty_m == 434 and warned(0)?.ahead is none
  expect warned(933)?.status == :threat and warned(934) is none
}

test "shared burns move the prediction, and can clear a threat or make one" {
  dodge: List<Burn> = [Burn { hour: 28, direction: :ahead, fuel: 5 }]
  expect warned(0, dodge)?.status == :cleared and outlook_of(0, dodge)?.predicted_miss_m == 1000
  expect warned(-1100, dodge)?.status == :new_threat and warned(-1100, dodge)?.ahead == "b"
}

test "a burn that the fix has measured isn't counted twice" {
  expect outlook_of(100, [Burn { hour: 24, direction: :ahead, fuel: 1 }])?.predicted_miss_m == 100
  expect outlook_of(100, [Burn { hour: 25, direction: :ahead, fuel: 1 }])?.predicted_miss_m == 330
}

test "the chance of a collision is 0 only if there can't be one" {
  chance = [0, 400, 633, 634].map(offset_m => outlook_of(offset_m)?.collision_percent)
  expect chance == [some(71), some(15), some(1), some(0)]
  expect Prediction { gap_m: -133, uncertainty_m: 66 }.collision_percent() == 100
}

test "warnings cover the next 72 hours" {
  tracks = json.decode<Tracks>(samples.two_tracks)
  both = [tracked("a", "polar", 0), tracked("b", "low", 0)]
  hours = ([47, 48, 71, 72]).map(now => upcoming(tracks, both, now).map(it => it.hour))
  expect hours == [[48], [], [], [144]]
}

test "tracking improves at each sweep as a pass nears" {
  var game = duel(), uncertainties = List<Int>()
  for hour in [5, 6, 24, 47] {
    skip_to(edit game, hour)
    uncertainties.push(game.warnings()[0].outlook.value.uncertainty_m)
  }

  expect uncertainties == [818, 722, 434, 146]
}

test "a private burn is in no warning until a sweep has measured it" {
  var quiet = duel(), sly = duel()
  sly.schedule("ann", "a", plan("x", 6, :ahead, 1))
  for hour in 1..=6 {
    expect sly.warnings() == quiet.warnings()
    skip_to(edit quiet, hour)
    skip_to(edit sly, hour)
  }

  expect sly.tracked()[0].predict(48) == quiet.tracked()[0].predict(48) + 420
}

test "a preview shows what sharing that burn would" {
  var game = duel()
  dodge = plan("x", 8, :behind, 4, :shared)
  previewed = game.preview("b", dodge.burn)
  game.schedule("bo", "b", dodge)
  expect previewed == game.warnings() and previewed[0].outlook.value.predicted_miss_m == 1600
  expect game.preview("b", burn(0, :ahead, 1)) fails :hour_has_come
}

test "both operators are sent the same warning, which follows shared burns" with scenarios {
  with_server(() => {
    (_, ann, bo) = start_duel()
    before = ann.get("warnings").json_at("warnings.0")
    previewed = bo.preview("a", burn(8, :ahead, 6))
    _ = ann.schedule("a", burn(8, :ahead, 6), shared: true)

    after = ann.get("warnings?satellite=a")
    expect after.body == bo.get("warnings?satellite=b").body and after.body == previewed.body
    expect after.json_at("warnings.0") != before and after.text_at("warnings.0.status") == "cleared"
    expect ann.get("warnings?satellite=z").status() == 404
  })
}

test "a preview has only that satellite's passes, and needs neither the start nor the fuel"
    with scenarios {
  with_server(() => {
    (_, player, _) = (sign_up("ann"), sign_up("bob"), sign_up("cyd"))
    bob = set_up_example(sign_up("ida")).seat_for(player)
    previewed = bob.preview("aster", burn(1, :behind, 100))
    for at in 0..previewed.int_at("warnings.size") {
      expect previewed.json_at("warnings.{at}.satellites").contains(`"aster"`)
    }

    expect previewed.int_at("warnings.0.hour") == 30
    expect previewed.text_at("warnings.0.status") == "cleared"
    expect previewed.int_at("warnings.0.collision_percent") == 0
    expect refusal_in(bob.preview("zed", burn(0, :behind, 100))) == "404 no_such_satellite"
  })
}
