// The routes with which an instructor sets a game up and runs it.
import codec
import json { Json }
import server/http { Created, Reply, Request, Response, SignedIn }
import server/saved_state { Tx }
import server/verbs { Verbs }
import ./access
import ./accounts
import ./burns { Capacity }
import ./clock
import ./game { Game, Pace, Title }
import ./refusal { Refusal }
import ./results { Encounter }
import ./satellite { Drift, Offset, Operator, Satellite, Truth }
import ./state { database }
import ./tracking
import ./tracks { Mark, Slot, Tracks }
import ./units { Hour, Name }
import ./views { GameView }

pub fn add_routes(edit router: http.Router<Text>) {
  router.write("POST /games", create)
  router.write("DELETE /games/:id", delete)
  router.write("POST /games/:id/satellites", place)
  router.write("DELETE /games/:id/satellites/:name", remove)
  router.write("POST /games/:id/start", start)
  router.write("POST /games/:id/skip", skip)
  router.read("GET /games/:id/truth", show_truth)
}

data NewGame is Json { title: Title, tracks: Tracks, seconds_per_hour: Pace = 3600 }
data CreatedGame is Json { id: Text }

fn create(caller: SignedIn<Text>, request: Request, new: NewGame) -> Response {
  id = codec.hex(Random.bytes(12))
  database.write(request, caller, (state, tx) => {
    game = Game(new.title, tx.user_id, new.tracks, new.seconds_per_hour) catch refusal {
      fail refusal.to_error()
    }

    state.games.insert(id, game)
    Created(CreatedGame { id }).respond()
  })
}

fn delete(caller: SignedIn<Text>, request: Request, id: Str) -> Response {
  access.delete_game(request, caller, id)
}

fn instructors_view(game: Game, tx: Tx) -> GameView {
  views.game_view(game, tx.user_id, accounts.name_of(tx.members, game.instructor))
}

data NewSatellite is Json {
  name: Name,
  operator: Text?,  // a member's name
  track: Name,
  mark: Mark,
  offset_m: Offset = 0,
  drift_m_per_hour: Drift = 0,
  fuel: Capacity = 10,
}

fn place(caller: SignedIn<Text>, request: Request, id: Str, new: NewSatellite) -> Response {
  slot = Slot { track: new.track, mark: new.mark }
  truth = Truth { offset_m: new.offset_m, drift_m_per_hour: new.drift_m_per_hour }
  var rng = clock.fresh_noise()
  noise = tracking.draw_noise(edit rng)
  access.change_game(request, caller, id, (game, tx) => {
    operator: Operator? = if new.operator is some(name) {
      member = tx.members.by_name(name) else fail Refusal.no_such_player
      Operator { id: member.id, name: member.name }
    } else {
      none
    }

    game.place(tx.user_id, Satellite(new.name, operator, slot, truth, new.fuel, noise))
    Created(instructors_view(game, tx)).respond()
  })
}

fn remove(caller: SignedIn<Text>, request: Request, id: Str, name: Str) -> Response {
  access.change_game(request, caller, id, (game, tx) => {
    game.remove(tx.user_id, name)
    http.empty(204)
  })
}

fn start(caller: SignedIn<Text>, request: Request, id: Str) -> Response {
  access.change_game(request, caller, id, (game, tx) => {
    game.start(tx.user_id, tx.now)
    http.json_of(200, instructors_view(game, tx))
  })
}

data Skip is Json { to_hour: Hour }

fn skip(caller: SignedIn<Text>, request: Request, id: Str, wanted: Skip) -> Response {
  fresh = clock.fresh_noise()
  access.change_game(request, caller, id, (game, tx) => {
    var rng = copy fresh
    game.skip(tx.user_id, wanted.to_hour, tx.now, edit rng)
    http.json_of(200, instructors_view(game, tx))
  })
}

data AnswerKey is Json { passes: List<Encounter> }

fn show_truth(caller: SignedIn<Text>, request: Request, id: Str) -> AnswerKey {
  access.read_game(request, caller, id, game => AnswerKey {
    passes: results.answer_key(game, caller.id),
  })
}
