// These tests break each rule in `State.rules` on purpose, which the routes never do.

// Whether the rules let `user_id` make this edit to a State that has one game of Ida's, "g".
fn is_allowed(user_id: Str, make_edit: fn(edit State)) -> Bool {
  var before = State {}
  before.games.put("g", game_of("ida"))
  var after = copy before, tx = saved_state.fake_tx(user_id, Moment.epoch())
  make_edit(edit after)
  saved_state.run_rules(before, after, edit tx)
  tx.broken_rule is none
}

fn game_of(instructor: Str) -> Game { Game("Week one", instructor) }

test "a game is created and deleted only by its one instructor" {
  expect is_allowed("ida", state => state.games.remove("g"))
  expect not is_allowed("bo", state => state.games.remove("g"))
  expect not is_allowed("bo", state => state.games.put("h", game_of("ida")))
  expect not is_allowed("bo", state => state.games.put("g", game_of("bo")))
}

test "an instructor has at most 100 games" {
  expect is_allowed("ida", state => for i in 1..100 { state.games.put("{i}", game_of("ida")) })
  expect not is_allowed("ida", state => for i in 0..100 { state.games.put("{i}", game_of("ida")) })
}
