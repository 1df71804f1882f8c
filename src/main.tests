// These tests run the real server on a simulated network, disk and clock.
import json
import tasks
import server/access_test { Customer }
import server/request_search
import server/scenarios {
  Reply, TestClient, anonymous, as_user, day, kill, set_disk_fault, start, wait,
}
import ./samples
import ./scenes { Outage, column, find_pass, has_field, hold_up_clock, summary_at }

with scenarios

pub fn with_server(scene: fn()) { scenarios.run(main, scene) }

fn sign_up(name: Str) -> TestClient {
  as_user(name).with_login(anonymous().post("/join", "name={name}&password={name}+password", :form))
}

fn new_game(title: Str) -> Text {
  "\{\"title\": \"{title}\", \"seconds_per_hour\": 3600, \"tracks\": {samples.two_tracks}}"
}

fn place(
  instructor: TestClient,
  game: Str,
  name: Str,
  player: Str,
  track: Str,
  mark: Int = 0,
) -> Reply {
  body =
    json.object().put("name", name).put("operator", player).put("track", track).put("mark", mark)
  instructor.post("{game}/satellites", body.finish())
}

// Creates a game with no satellites, and returns its path.
fn create_game(instructor: TestClient, title: Str = "Week one") -> Text {
  "/games/{instructor.post("/games", new_game(title)).text_at("id")}"
}

fn skip(instructor: TestClient, game: Str, to_hour: Int) {
  expect instructor.post("{game}/skip", json.object().put("to_hour", to_hour).finish()).status()
    == 200
}

// A running game at hour 0, in which Ann's "a" and Bo's "b" will collide at hours 48 and 144.
data Duel { game: Text, ida: TestClient, ann: TestClient, bo: TestClient }

fn start_duel(class: Str = "class") -> Duel {
  (ida, ann, bo) = (sign_up("{class}-ida"), sign_up("{class}-ann"), sign_up("{class}-bo"))
  game = create_game(ida, "{class}'s week")
  _ = place(ida, game, "a", ann.name, "polar")
  _ = place(ida, game, "b", bo.name, "low")
  expect ida.post("{game}/start", "").status() == 200
  Duel { game, ida, ann, bo }
}

fn burn(
  player: TestClient,
  game: Str,
  satellite: Str,
  hour: Int,
  fuel: Int,
  shared: Bool = false,
) -> Reply {
  body = json.object()
    .put("hour", hour)
    .put("direction", "ahead")
    .put("fuel", fuel)
    .put("shared", shared)
  player.post("{game}/satellites/{satellite}/burns", body.finish())
}

// Ann proposes that they dodge apart before the pass at hour 48. Returns the proposal's path.
fn propose(ann: TestClient, game: Str) -> Text {
  reply = ann.post(
    "{game}/proposals",
    """
      \{"from": "a", "to": "b", "pass_hour": 48, "note": "Split it?",
       "offer": \{"hour": 8, "direction": "ahead", "fuel": 2},
       "ask": \{"hour": 8, "direction": "behind", "fuel": 3}}
      """,
  )
  "{game}/proposals/{reply.text_at("id")}"
}

// The week of examples/week.sh, just started. Ann, Bob and Cyd operate aster, birch and cedar.
data Week { game: Text, ida: TestClient, ann: TestClient, bob: TestClient, cyd: TestClient }

fn start_example_week() -> Week {
  (ida, ann, bob, cyd) = (sign_up("ida"), sign_up("ann"), sign_up("bob"), sign_up("cyd"))
  Week { game: start_example_game(ida), ida, ann, bob, cyd }
}

// Returns the game's path.
fn start_example_game(instructor: TestClient) -> Text {
  ida = scenes.set_up_example(instructor)
  expect ida.start().status() == 200
  ida.game
}

fn Week.skip(self, to_hour: Int) { skip(@ida, @game, to_hour) }

fn Week.story(self, reader: TestClient, pass: Str = "30/aster/birch") -> Reply {
  reader.get("{@game}/passes/{pass}")
}

fn burn_body(hour: Int, direction: Str, fuel: Int) -> json.Writer {
  json.object().put("hour", hour).put("direction", direction).put("fuel", fuel)
}

// Ann proposes that aster burn behind and birch ahead, and Bob accepts at hour 1.
fn Week.agree_to_dodge(self, hour: Int, fuel: Int) {
  terms = json.object()
    .put("from", "aster")
    .put("to", "birch")
    .put("pass_hour", 30)
    .object("offer", burn_body(hour, "behind", fuel))
    .object("ask", burn_body(hour, "ahead", fuel))
  id = @ann.post("{@game}/proposals", terms.finish()).text_at("id")
  @skip(1)
  expect @bob.post("{@game}/proposals/{id}/accept", "").status() == 204
}

// Returns the burn's path.
fn Week.schedule(
  self,
  player: TestClient,
  satellite: Str,
  take burn: json.Writer,
  shared: Bool,
) -> Text {
  path = "{@game}/satellites/{satellite}/burns"
  "{path}/{player.post(path, burn.put("shared", shared).finish()).text_at("id")}"
}

test "a story has a rival's private burn only once the week is over" {
  with_server(() => {
    week = start_example_week()
    _ = week.schedule(week.bob, "birch", burn_body(10, "ahead", 4), shared: false)
    _ = week.schedule(week.ann, "aster", burn_body(10, "ahead", 4), shared: false)
    week.skip(30)
    story = week.story(week.ann)
    expect summary_at(story, "result") == "100 [700,900] clashed"
    expect story.text_at("result.outcome") == "collision"
    id = week.ann.get(week.game).json_at("satellites.0.burns.0.id")
    expect story.json_at("burns")
      == `[{"id":`
        + id
        + `,"hour":10,"direction":"ahead","fuel":4,"sharing":"private","has_fired":true,`
        + `"satellite":"aster","slide_m":800,"planned_hour":0}]`
    expect column(week.story(week.ida), "burns", "satellite") == `"aster" "birch"`

    week.skip(167)
    expect week.story(week.cyd).json_at("burns") == "[]"
    week.skip(168)
    expect column(week.story(week.cyd), "burns", "planned_hour") == "0 0"
  })
}

test "the order of a satellite's burns doesn't show when they were planned" {
  with_server(() => {
    week = start_example_week()
    (x_hour, expected) = each((25, `"ahead" "behind"`), (24, `"behind" "ahead"`))
    plan_x = each(0, 20)
    var x = ""
    for hour in [0, 1, 20] {
      if hour > 0 { week.skip(hour) }
      if hour == 1 {
        _ = week.schedule(week.ann, "aster", burn_body(25, "ahead", 1), shared: true)
      }

      if hour == plan_x {
        x = week.schedule(week.ann, "aster", burn_body(x_hour, "behind", 2), shared: false)
      }
    }

    expect week.ann.post("{x}/share", "").status() == 204
    for reader in [week.bob, week.ann, week.ida] {
      expect column(reader.get(week.game), "satellites.0.burns", "direction") == expected
      expect column(week.story(reader), "burns", "direction") == expected
    }
  })
}

test "a burn that's shared late shows when, and only its own side sees when it was planned" {
  with_server(() => {
    week = start_example_week()
    path = week.schedule(week.ann, "aster", burn_body(2, "behind", 2), shared: false)
    for hour in [13, 18] {
      week.skip(hour)
      expect week.ann.post("{path}/share", "").status() == 204
    }

    (rivals, own) = (week.story(week.bob), week.story(week.ann))
    expect column(rivals, "forecasts", "shared_slide_m") == "[0,0] [0,0] [0,0] [-560,0]"
    expect column(rivals, "burns", "shared_hour") == "13" and not has_field(rivals, "planned_hour")
    expect own.int_at("burns.0.shared_hour") == 13 and own.int_at("burns.0.planned_hour") == 0
  })
}

// A customer is one class. The next tests find each route by themselves.
fn set_up_class(name: Str) -> Customer {
  Duel { game, ida, ann, bo } = start_duel(name)
  skip(ida, game, 1)
  _ = ann.get("{game}/warnings?satellite=a")
  _ = ann.get("{game}/satellites/a/preview?hour=9&direction=ahead&fuel=1")
  _ = ann.get("{game}/report?satellite=a&after_hour=0")
  _ = ann.get("{game}/passes/48/a/b")
  ids = [20, 30, 40].map(hour => burn(ann, game, "a", hour, 2).text_at("id"))
  _ = ann.post("{game}/satellites/a/burns/{ids[0]}/share", "")
  _ = ann.delete("{game}/satellites/a/burns/{ids[1]}")

  _ = bo.post("{propose(ann, game)}/decline", "")
  _ = ann.post("{propose(ann, game)}/withdraw", "")
  _ = bo.post("{propose(ann, game)}/accept", "")
  _ = propose(ann, game)

  draft = create_game(ida, "{name}'s next week")
  for (satellite, mark) in [("c", 1), ("d", 2)] {
    _ = place(ida, draft, satellite, ann.name, "low", mark)
  }

  _ = ida.delete("{draft}/satellites/d")
  Customer { people: [ida, ann, bo] }
}

test "each route keeps classes apart" {
  set_time_limit(5m)
  access_test.run(with_server, set_up_class)
}

test "no sequence of requests breaks a rule" (seed: request_search.Seed) {
  set_time_limit(5m)
  request_search.run(with_server, seed, set_up_class)
}
