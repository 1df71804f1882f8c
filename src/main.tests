// These tests run the real server on a simulated network, disk and clock.
import server/access_test { Customer }
import server/request_search
import server/scenarios { TestClient, anonymous, as_user, kill, start }
import ./samples

with scenarios

fn with_server(scene: fn()) { scenarios.run(main, scene) }

fn sign_up(name: Str) -> TestClient {
  as_user(name).with_login(anonymous().post("/join", "name={name}&password={name}+password", :form))
}

fn new_game(title: Str) -> Text {
  "\{\"title\": \"{title}\", \"tracks\": {samples.two_tracks}}"
}

test "a game whose tracks don't cross is refused, with the reason" {
  with_server(() => {
    refused = sign_up("ida").post("/games", new_game("Week one").replace("48}", "96}"))
    expect refused.status() == 400 and refused.text_at("error") == "mark_off_track"
    expect refused.text_at("message").contains("lap_hours")
  })
}

test "a game is created once for each idempotency key, even across a crash" {
  with_server(() => {
    ida = sign_up("ida").with_header("idempotency-key", "k")
    id = ida.post("/games", new_game("Week one")).text_at("id")
    kill()
    start([])
    expect ida.post("/games", new_game("Week one")).text_at("id") == id
    expect anonymous().post("/games", new_game("Week one")).status() == 401
  })
}

// A customer is one class. The next tests find each route by themselves.
fn set_up_class(name: Str) -> Customer {
  instructor = sign_up(name)
  _ = instructor.post("/games", new_game("{name}'s week"))
  Customer { people: [instructor] }
}

test "each route keeps classes apart" {
  set_time_limit(5m)
  access_test.run(with_server, set_up_class)
}

test "no sequence of requests breaks a rule" (seed: request_search.Seed) {
  request_search.run(with_server, seed, set_up_class)
}
