// These tests run the real server on a simulated network, disk and clock.
import server/access_test { Customer }
import server/request_search
import server/scenarios { TestClient, anonymous, as_user, kill, start }

with scenarios

fn with_server(scene: fn()) { scenarios.run(main, scene) }

fn sign_up(name: Str) -> TestClient {
  as_user(name).with_login(anonymous().post("/join", "name={name}&password={name}+password", :form))
}

test "a game is created once for each idempotency key, even across a crash" {
  with_server(() => {
    ida = sign_up("ida").with_header("idempotency-key", "k")
    id = ida.post("/games", `{"title":"Week one"}`).text_at("id")
    kill()
    start([])
    expect ida.post("/games", `{"title":"Week one"}`).text_at("id") == id
    expect anonymous().post("/games", `{"title":"Week one"}`).status() == 401
  })
}

// A customer is one class. The next tests find each route by themselves.
fn set_up_class(name: Str) -> Customer { Customer { people: [sign_up(name)] } }

test "each route keeps classes apart" {
  set_time_limit(5m)
  access_test.run(with_server, set_up_class)
}

test "no sequence of requests breaks a rule" (seed: request_search.Seed) {
  request_search.run(with_server, seed, set_up_class)
}
