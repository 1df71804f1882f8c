// The routes with which an instructor sets a game up and runs it.
import codec
import json { Json }
import server/http { Created, Reply, Request, Response, SignedIn }
import server/verbs { Verbs }
import ./game { Game, Title }
import ./state { database }

pub fn add_routes(edit router: http.Router<Text>) { router.write("POST /games", create) }

data NewGame is Json { title: Title }
data CreatedGame is Json { id: Text }

fn create(caller: SignedIn<Text>, request: Request, new: NewGame) -> Response {
  id = codec.hex(Random.bytes(12))
  database.write(request, caller, (state, tx) => {
    state.games.insert(id, Game(new.title, tx.user_id))
    Created(CreatedGame { id }).respond()
  })
}
