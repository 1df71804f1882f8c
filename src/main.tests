// The scenes that try every route, which they find by themselves. The scenes of one subject are in
// that subject's .tests file, and scenes.tests has what they share.
import server/access_test { Customer }
import server/request_search
import server/scenarios
import ./samples { burn }
import ./scenes { create_game, dodge_apart, new_game, start_duel }

with scenarios

// Every scene runs the server through this, since no other file can name `main`.
pub fn with_server(scene: fn()) { scenarios.run(main, scene) }

// A customer is one class. Its requests show the tests below how to call the routes.
fn set_up_class(name: Str) -> Customer {
  (ida, ann, bo) = start_duel(name)
  ida.skip(1)
  _ = ann.get("warnings?satellite=a")
  _ = ann.preview("a", burn(9, :ahead, 1))
  _ = ann.get("report?satellite=a&after_hour=0")
  _ = ann.story("48/a/b")
  ids = [20, 30, 40].map(hour => {
    ann.schedule("a", burn(hour, :ahead, 2), shared: false).text_at("id")
  })

  _ = ann.share("a", ids[0])
  _ = ann.cancel("a", ids[1])

  _ = bo.answer(ann.propose(dodge_apart()).text_at("id"), :decline)
  _ = ann.answer(ann.propose(dodge_apart()).text_at("id"), :withdraw)
  _ = bo.answer(ann.propose(dodge_apart()).text_at("id"), :accept)
  expect ann.propose(dodge_apart()).status() == 201

  draft = create_game(ida.client, new_game("{name}'s next week"))
  for (satellite, mark) in [("c", 1), ("d", 2)] {
    _ = draft.place(satellite, ann.client.name, "low", mark)
  }

  _ = draft.remove("d")
  Customer { people: [ida.client, ann.client, bo.client] }
}

test "each route keeps classes apart" {
  set_time_limit(5m)
  access_test.run(with_server, set_up_class)
}

test "no sequence of requests breaks a rule" (seed: request_search.Seed) {
  set_time_limit(5m)
  request_search.run(with_server, seed, set_up_class)
}
