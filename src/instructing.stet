// The routes with which an instructor sets a game up and runs it.
import codec
import json { Json }
import server/http { Created, Reply, Request, Response, SignedIn }
import server/verbs { Verbs }
import ./game { Game, Title }
import ./state { database }
import ./tracks { Tracks }

pub fn add_routes(edit router: http.Router<Text>) { router.write("POST /games", create) }

data NewGame is Json { title: Title, tracks: Tracks }
data CreatedGame is Json { id: Text }

fn create(caller: SignedIn<Text>, request: Request, new: NewGame) -> Response {
  id = codec.hex(Random.bytes(12))
  database.write(request, caller, (state, tx) => {
    game = Game(new.title, tx.user_id, new.tracks) catch refusal { fail refusal.to_error() }
    state.games.insert(id, game)
    Created(CreatedGame { id }).respond()
  })
}
