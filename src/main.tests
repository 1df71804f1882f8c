// These tests run the real server on a simulated network, disk and clock.
import json
import server/access_test { Customer }
import server/request_search
import server/scenarios { Reply, TestClient, anonymous, as_user, day, kill, start, wait }
import ./samples

with scenarios

fn with_server(scene: fn()) { scenarios.run(main, scene) }

fn sign_up(name: Str) -> TestClient {
  as_user(name).with_login(anonymous().post("/join", "name={name}&password={name}+password", :form))
}

fn new_game(title: Str) -> Text {
  "\{\"title\": \"{title}\", \"seconds_per_hour\": 3600, \"tracks\": {samples.two_tracks}}"
}

test "a game whose tracks don't cross is refused, with the reason" {
  with_server(() => {
    refused = sign_up("ida").post("/games", new_game("Week one").replace("48}", "96}"))
    expect refused.status() == 400 and refused.text_at("error") == "mark_off_track"
    expect refused.text_at("message").contains("lap_hours")
  })
}

test "a game is created once for each idempotency key, even across a crash" {
  with_server(() => {
    ida = sign_up("ida").with_header("idempotency-key", "k")
    id = ida.post("/games", new_game("Week one")).text_at("id")
    kill()
    start([])
    expect ida.post("/games", new_game("Week one")).text_at("id") == id
    expect anonymous().post("/games", new_game("Week one")).status() == 401
  })
}

fn place(
  instructor: TestClient,
  game: Str,
  name: Str,
  player: Str,
  track: Str,
  mark: Int = 0,
) -> Reply {
  body =
    json.object().put("name", name).put("operator", player).put("track", track).put("mark", mark)
  instructor.post("{game}/satellites", body.finish())
}

// Creates a game with no satellites, and returns its path.
fn create_game(instructor: TestClient, title: Str = "Week one") -> Text {
  "/games/{instructor.post("/games", new_game(title)).text_at("id")}"
}

test "a player is in a game for as long as they have a satellite in it" {
  with_server(() => {
    (ida, ann) = (sign_up("ida"), sign_up("ann"))
    game = create_game(ida)
    expect ann.get(game).status() == 404
    expect place(ida, game, "a", "nobody", "polar").text_at("error") == "no_such_player"
    expect place(ida, game, "a", "Ann", "polar").status() == 201
    expect place(ida, game, "b", "ann", "low").status() == 201
    expect ann.get(game).text_at("satellites.0.operator") == "ann"
    expect ann.get("/games").int_at("games.size") == 1
    expect ann.delete(game).status() == 403

    for name in ["a", "b"] {
      expect ida.delete("{game}/satellites/{name}").status() == 204
    }

    expect ann.get(game).status() == 404 and ann.get("/games").int_at("games.size") == 0
    expect ida.delete(game).status() == 204 and ida.get(game).status() == 404
  })
}

fn skip(instructor: TestClient, game: Str, to_hour: Int) {
  expect instructor.post("{game}/skip", json.object().put("to_hour", to_hour).finish()).status()
    == 200
}

test "the week runs by itself, and catches up after the server has been down" {
  with_server(() => {
    ida = sign_up("ida")
    game = create_game(ida)
    wait(2h)
    expect ida.post("{game}/start", "").int_at("hour") == 0
    wait(150m)
    expect ida.get(game).int_at("hour") == 2

    kill()
    wait(day)
    start([])
    wait(1m)
    expect ida.get(game).int_at("hour") == 26

    skip(ida, game, 167)
    wait(59m)
    expect ida.get(game).text_at("stage") == "running"
    wait(2m)
    expect ida.get(game).text_at("stage") == "over"
  })
}

// A customer is one class. The next tests find each route by themselves.
fn set_up_class(name: Str) -> Customer {
  (instructor, ann, bo) = (sign_up(name), sign_up("{name}-ann"), sign_up("{name}-bo"))
  game = create_game(instructor, "{name}'s week")
  _ = place(instructor, game, "a", "{name}-ann", "polar")
  _ = place(instructor, game, "b", "{name}-bo", "low")
  _ = instructor.post("{game}/start", "")
  skip(instructor, game, 1)

  draft = create_game(instructor, "{name}'s next week")
  for (satellite, mark) in [("c", 1), ("d", 2)] {
    _ = place(instructor, draft, satellite, "{name}-ann", "low", mark)
  }

  _ = instructor.delete("{draft}/satellites/d")
  Customer { people: [instructor, ann, bo] }
}

test "each route keeps classes apart" {
  set_time_limit(5m)
  access_test.run(with_server, set_up_class)
}

test "no sequence of requests breaks a rule" (seed: request_search.Seed) {
  request_search.run(with_server, seed, set_up_class)
}
