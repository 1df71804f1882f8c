// These tests run the real server on a simulated network, disk and clock.
import json
import tasks
import server/access_test { Customer }
import server/request_search
import server/scenarios {
  Reply, TestClient, anonymous, as_user, day, kill, set_disk_fault, start, wait,
}
import ./samples
import ./scenes { Outage, column, find_pass, has_field, hold_up_clock, summary_at }

with scenarios

pub fn with_server(scene: fn()) { scenarios.run(main, scene) }

fn sign_up(name: Str) -> TestClient {
  as_user(name).with_login(anonymous().post("/join", "name={name}&password={name}+password", :form))
}

fn new_game(title: Str) -> Text {
  "\{\"title\": \"{title}\", \"seconds_per_hour\": 3600, \"tracks\": {samples.two_tracks}}"
}

fn place(
  instructor: TestClient,
  game: Str,
  name: Str,
  player: Str,
  track: Str,
  mark: Int = 0,
) -> Reply {
  body =
    json.object().put("name", name).put("operator", player).put("track", track).put("mark", mark)
  instructor.post("{game}/satellites", body.finish())
}

// Creates a game with no satellites, and returns its path.
fn create_game(instructor: TestClient, title: Str = "Week one") -> Text {
  "/games/{instructor.post("/games", new_game(title)).text_at("id")}"
}

fn skip(instructor: TestClient, game: Str, to_hour: Int) {
  expect instructor.post("{game}/skip", json.object().put("to_hour", to_hour).finish()).status()
    == 200
}

// A running game at hour 0, in which Ann's "a" and Bo's "b" will collide at hours 48 and 144.
data Duel { game: Text, ida: TestClient, ann: TestClient, bo: TestClient }

fn start_duel(class: Str = "class") -> Duel {
  (ida, ann, bo) = (sign_up("{class}-ida"), sign_up("{class}-ann"), sign_up("{class}-bo"))
  game = create_game(ida, "{class}'s week")
  _ = place(ida, game, "a", ann.name, "polar")
  _ = place(ida, game, "b", bo.name, "low")
  expect ida.post("{game}/start", "").status() == 200
  Duel { game, ida, ann, bo }
}

fn burn(
  player: TestClient,
  game: Str,
  satellite: Str,
  hour: Int,
  fuel: Int,
  shared: Bool = false,
) -> Reply {
  body = json.object()
    .put("hour", hour)
    .put("direction", "ahead")
    .put("fuel", fuel)
    .put("shared", shared)
  player.post("{game}/satellites/{satellite}/burns", body.finish())
}

// Ann proposes that they dodge apart before the pass at hour 48. Returns the proposal's path.
fn propose(ann: TestClient, game: Str) -> Text {
  reply = ann.post(
    "{game}/proposals",
    """
      \{"from": "a", "to": "b", "pass_hour": 48, "note": "Split it?",
       "offer": \{"hour": 8, "direction": "ahead", "fuel": 2},
       "ask": \{"hour": 8, "direction": "behind", "fuel": 3}}
      """,
  )
  "{game}/proposals/{reply.text_at("id")}"
}

// The week of examples/week.sh, just started. Ann, Bob and Cyd operate aster, birch and cedar.
data Week { game: Text, ida: TestClient, ann: TestClient, bob: TestClient, cyd: TestClient }

fn start_example_week() -> Week {
  (ida, ann, bob, cyd) = (sign_up("ida"), sign_up("ann"), sign_up("bob"), sign_up("cyd"))
  Week { game: start_example_game(ida), ida, ann, bob, cyd }
}

// Returns the game's path.
fn start_example_game(instructor: TestClient) -> Text {
  ida = scenes.set_up_example(instructor)
  expect ida.start().status() == 200
  ida.game
}

fn Week.skip(self, to_hour: Int) { skip(@ida, @game, to_hour) }

fn Week.story(self, reader: TestClient, pass: Str = "30/aster/birch") -> Reply {
  reader.get("{@game}/passes/{pass}")
}

fn burn_body(hour: Int, direction: Str, fuel: Int) -> json.Writer {
  json.object().put("hour", hour).put("direction", direction).put("fuel", fuel)
}

// Ann proposes that aster burn behind and birch ahead, and Bob accepts at hour 1.
fn Week.agree_to_dodge(self, hour: Int, fuel: Int) {
  terms = json.object()
    .put("from", "aster")
    .put("to", "birch")
    .put("pass_hour", 30)
    .object("offer", burn_body(hour, "behind", fuel))
    .object("ask", burn_body(hour, "ahead", fuel))
  id = @ann.post("{@game}/proposals", terms.finish()).text_at("id")
  @skip(1)
  expect @bob.post("{@game}/proposals/{id}/accept", "").status() == 204
}

// Returns the burn's path.
fn Week.schedule(
  self,
  player: TestClient,
  satellite: Str,
  take burn: json.Writer,
  shared: Bool,
) -> Text {
  path = "{@game}/satellites/{satellite}/burns"
  "{path}/{player.post(path, burn.put("shared", shared).finish()).text_at("id")}"
}

const forecast_fields = ["status", "predicted_miss_m", "uncertainty_m", "collision_percent"]

test "a story has the pass's warning as things stand, while it's 1 to 72 hours away" {
  with_server(() => {
    week = start_example_week()
    week.skip(3)
    expect not has_field(week.story(week.cyd, "76/cedar/rocket"), "now")

    week.skip(4)
    (story, warned) =
      (week.story(week.cyd, "76/rocket/cedar"), week.cyd.get("{week.game}/warnings"))
    expect story.int_at("hour") == 76 and story.text_at("crossing") == "fiji"
    expect story.json_at("satellites") == `["cedar","rocket"]` and not has_field(story, "result")
    expect story.json_at("forecasts") == "[]"
    expect story.int_at("now.sweep_hour") == 0 and story.int_at("now.uncertainty_m") == 1266
    at = find_pass(warned, "warnings", 76)
    for field in forecast_fields {
      expect story.json_at("now.{field}") == warned.json_at("warnings.{at}.{field}")
    }

    week.skip(75)
    last = week.story(week.cyd, "76/cedar/rocket")
    expect last.int_at("now.sweep_hour") == 72 and not has_field(last, "result")
    week.skip(76)
    past = week.story(week.cyd, "76/cedar/rocket")
    expect has_field(past, "result") and not has_field(past, "now")
  })
}

test "a story has a forecast for each sweep, even in a skip or an outage, and keeps it" {
  with_server(() => {
    week = start_example_week()
    if each(none, some(Outage.server_down), some(Outage.disk_full)) is some(outage) {
      hold_up_clock(outage, 30h + 30m)
      wait(2m)
    } else {
      week.skip(30)
    }

    story = week.story(week.cyd)
    expect column(story, "forecasts", "sweep_hour") == "0 6 12 18 24"
    expect column(story, "forecasts", "uncertainty_m") == "530 434 338 242 146"
    for at in 0..5 {
      expect story.text_at("forecasts.{at}.status") == "threat"
      expect story.json_at("forecasts.{at}.shared_slide_m") == "[0,0]"
    }

    expect not has_field(story, "now") and story.text_at("result.outcome") == "collision"
    expect summary_at(story, "result") == "100 [100,100] coasted"
    expect week.story(week.cyd, "30/birch/aster").body == story.body

    kill()
    start([])
    expect week.story(week.cyd).body == story.body
  })
}

test "forecasts begin 72 hours before the pass, and go on when it has no warning" {
  with_server(() => {
    week = start_example_week()
    week.skip(41)
    early = week.story(week.cyd, "114/aster/birch")
    expect early.json_at("forecasts") == "[]" and not has_field(early, "now")

    week.skip(42)
    expect column(week.story(week.cyd, "114/aster/birch"), "forecasts", "uncertainty_m") == "1202"

    week.skip(162)
    late = week.story(week.cyd, "162/birch/bolt")
    expect column(late, "forecasts", "sweep_hour")
      == "90 96 102 108 114 120 126 132 138 144 150 156"
    expect late.text_at("forecasts.11.status") == "no_warning"
    expect (late.int_at("forecasts.11.predicted_miss_m") - late.int_at("result.miss_m")).abs()
      <= 146
  })
}

test "when a burn races a skip, the forecast has it only if it was shared before the sweep" {
  with_server(() => {
    week = start_example_week()
    _ = simulate(only: [], () => tasks.map_index(2, i => {
      if i == 0 {
        week.skip(6)
      } else {
        expect burn(week.ann, week.game, "aster", 20, 1, shared: true).status() == 201
      }
    }))

    story = week.story(week.bob)
    expect story.int_at("forecasts.1.shared_slide_m.0")
      == if story.int_at("burns.0.shared_hour") < 6 { 100 } else { 0 }
  })
}

test "a story has the reader's own proposals about the pass, and then its result" {
  with_server(() => {
    week = start_example_week()
    week.agree_to_dodge(10, 3)
    for (to, pass_hour) in [("birch", 114), ("cedar", 58)] {
      terms = json.object().put("from", "aster").put("to", to).put("pass_hour", pass_hour)
      body = terms.object("ask", burn_body(40, "ahead", 1)).finish()
      expect week.ann.post("{week.game}/proposals", body).status() == 201
    }

    week.skip(30)
    story = week.story(week.ann)
    expect summary_at(story, "result") == "1300 [700,700] both_paid"
    expect story.json_at("result") == week.ann.get("{week.game}/report").json_at("passes.0")
    expect story.json_at("result") == week.ida.get("{week.game}/truth").json_at("passes.0")
    expect story.json_at("proposals")
      == "[{week.ann.get("{week.game}/proposals").json_at("proposals.0")}]"
    expect story.text_at("proposals.0.status") == "accepted"
    expect column(story, "burns", "shared_hour") == "1 1"
      and story.int_at("burns.0.planned_hour") == 1
    expect not story.json_at("burns.1").contains("planned_hour")
    expect week.story(week.cyd).json_at("proposals") == "[]"
  })
}

test "a story has a rival's private burn only once the week is over" {
  with_server(() => {
    week = start_example_week()
    _ = week.schedule(week.bob, "birch", burn_body(10, "ahead", 4), shared: false)
    _ = week.schedule(week.ann, "aster", burn_body(10, "ahead", 4), shared: false)
    week.skip(30)
    story = week.story(week.ann)
    expect summary_at(story, "result") == "100 [700,900] clashed"
    expect story.text_at("result.outcome") == "collision"
    id = week.ann.get(week.game).json_at("satellites.0.burns.0.id")
    expect story.json_at("burns")
      == `[{"id":`
        + id
        + `,"hour":10,"direction":"ahead","fuel":4,"sharing":"private","has_fired":true,`
        + `"satellite":"aster","slide_m":800,"planned_hour":0}]`
    expect column(week.story(week.ida), "burns", "satellite") == `"aster" "birch"`

    week.skip(167)
    expect week.story(week.cyd).json_at("burns") == "[]"
    week.skip(168)
    expect column(week.story(week.cyd), "burns", "planned_hour") == "0 0"
  })
}

test "a story has the burns before its pass, by hour, then satellite, then as the game lists them" {
  with_server(() => {
    week = start_example_week()
    for (hour, fuel) in [(30, 1), (20, 2), (29, 1), (20, 1)] {
      _ = week.schedule(week.bob, "birch", burn_body(hour, "ahead", fuel), shared: true)
    }

    for hour in [20, 25] {
      _ = week.schedule(week.ann, "aster", burn_body(hour, "behind", 3), shared: true)
    }

    _ = week.schedule(week.cyd, "cedar", burn_body(1, "ahead", 1), shared: true)
    expect column(week.story(week.cyd, "30/birch/aster"), "burns", "slide_m")
      == "-300 100 200 -150 10"
  })
}

test "the order of a satellite's burns doesn't show when they were planned" {
  with_server(() => {
    week = start_example_week()
    (x_hour, expected) = each((25, `"ahead" "behind"`), (24, `"behind" "ahead"`))
    plan_x = each(0, 20)
    var x = ""
    for hour in [0, 1, 20] {
      if hour > 0 { week.skip(hour) }
      if hour == 1 {
        _ = week.schedule(week.ann, "aster", burn_body(25, "ahead", 1), shared: true)
      }

      if hour == plan_x {
        x = week.schedule(week.ann, "aster", burn_body(x_hour, "behind", 2), shared: false)
      }
    }

    expect week.ann.post("{x}/share", "").status() == 204
    for reader in [week.bob, week.ann, week.ida] {
      expect column(reader.get(week.game), "satellites.0.burns", "direction") == expected
      expect column(week.story(reader), "burns", "direction") == expected
    }
  })
}

test "a burn that's shared late shows when, and only its own side sees when it was planned" {
  with_server(() => {
    week = start_example_week()
    path = week.schedule(week.ann, "aster", burn_body(2, "behind", 2), shared: false)
    for hour in [13, 18] {
      week.skip(hour)
      expect week.ann.post("{path}/share", "").status() == 204
    }

    (rivals, own) = (week.story(week.bob), week.story(week.ann))
    expect column(rivals, "forecasts", "shared_slide_m") == "[0,0] [0,0] [0,0] [-560,0]"
    expect column(rivals, "burns", "shared_hour") == "13" and not has_field(rivals, "planned_hour")
    expect own.int_at("burns.0.shared_hour") == 13 and own.int_at("burns.0.planned_hour") == 0
  })
}

test "a story needs a real pass, and someone in the game" {
  with_server(() => {
    (week, outsider) = (start_example_week(), sign_up("dan"))
    for (pass, status, code) in [
      ("31/aster/birch", 400, "no_such_pass"),
      ("30/aster/aster", 400, "no_such_pass"),
      ("30/aster/cedar", 400, "no_such_pass"),
      ("198/aster/birch", 400, "no_such_pass"),
      ("30/aster/zed", 404, "no_such_satellite"),
      ("31/Zed/aster", 404, "no_such_satellite"),
      ("30/aster", 404, "not_found"),
      ("soon/aster/birch", 404, "not_found"),
      ("30/aster/birch/cedar", 404, "not_found"),
    ] {
      (refused, hidden) = (week.story(week.ann, pass), week.story(outsider, pass))
      expect refused.status() == status and refused.text_at("error") == code
      expect hidden.status() == 404 and hidden.text_at("error") == "not_found"
    }

    expect week.story(outsider).status() == 404
      and week.story(outsider).text_at("error") == "not_found"
  })
}

// A customer is one class. The next tests find each route by themselves.
fn set_up_class(name: Str) -> Customer {
  Duel { game, ida, ann, bo } = start_duel(name)
  skip(ida, game, 1)
  _ = ann.get("{game}/warnings?satellite=a")
  _ = ann.get("{game}/satellites/a/preview?hour=9&direction=ahead&fuel=1")
  _ = ann.get("{game}/report?satellite=a&after_hour=0")
  _ = ann.get("{game}/passes/48/a/b")
  ids = [20, 30, 40].map(hour => burn(ann, game, "a", hour, 2).text_at("id"))
  _ = ann.post("{game}/satellites/a/burns/{ids[0]}/share", "")
  _ = ann.delete("{game}/satellites/a/burns/{ids[1]}")

  _ = bo.post("{propose(ann, game)}/decline", "")
  _ = ann.post("{propose(ann, game)}/withdraw", "")
  _ = bo.post("{propose(ann, game)}/accept", "")
  _ = propose(ann, game)

  draft = create_game(ida, "{name}'s next week")
  for (satellite, mark) in [("c", 1), ("d", 2)] {
    _ = place(ida, draft, satellite, ann.name, "low", mark)
  }

  _ = ida.delete("{draft}/satellites/d")
  Customer { people: [ida, ann, bo] }
}

test "each route keeps classes apart" {
  set_time_limit(5m)
  access_test.run(with_server, set_up_class)
}

test "no sequence of requests breaks a rule" (seed: request_search.Seed) {
  set_time_limit(5m)
  request_search.run(with_server, seed, set_up_class)
}
