// Moves each running game on as real time passes.
import random { Rng }
import server/http
import server/jobs
import server/saved_state { Tx }
import ./state { database, State }

pub fn add_job(edit router: http.Router<Text>) {
  router.background(() => jobs.when_due(database, s => s.games.times(it => it.next_hour), tick))
}

// Nobody can predict the seed and it isn't kept, so nobody can subtract the noise.
pub fn fresh_noise() -> Rng { random.new(Random.below(Int.max_value())) }

fn tick(edit state: State, edit tx: Tx, id: Str) {
  var game = state.games.get(id) else panic("a game that's due is there")
  var rng = fresh_noise()
  game.catch_up(tx.now, edit rng)
  state.games.put(id, game)
}
