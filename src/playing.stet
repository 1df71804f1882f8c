// The routes with which players move.
import codec
import json { Json }
import server/http { Created, Reply, Request, Response, SignedIn }
import server/verbs { Verbs }
import ./access
import ./burns { Burn, Direction, Plan, Units }
import ./units { Hour }
import ./views

pub fn add_routes(edit router: http.Router<Text>) {
  router.write("POST /games/:id/satellites/:name/burns", schedule)
  router.write("DELETE /games/:id/satellites/:name/burns/:burn", cancel)
  router.write("POST /games/:id/satellites/:name/burns/:burn/share", share)
}

data NewBurn is Json { hour: Hour, direction: Direction, fuel: Units, shared: Bool }

fn schedule(
  caller: SignedIn<Text>,
  request: Request,
  id: Str,
  name: Str,
  new: NewBurn,
) -> Response {
  plan = Plan {
    id: codec.hex(Random.bytes(12)),
    burn: Burn { hour: new.hour, direction: new.direction, fuel: new.fuel },
    sharing: if new.shared { :shared } else { :private },
  }

  access.change_game(request, caller, id, (game, tx) => {
    game.schedule(tx.user_id, name, plan)
    Created(views.burn_view(plan, game.hour)).respond()
  })
}

fn cancel(caller: SignedIn<Text>, request: Request, id: Str, name: Str, burn: Str) -> Response {
  access.change_game(request, caller, id, (game, tx) => {
    game.cancel(tx.user_id, name, burn)
    http.empty(204)
  })
}

fn share(caller: SignedIn<Text>, request: Request, id: Str, name: Str, burn: Str) -> Response {
  access.change_game(request, caller, id, (game, tx) => {
    game.share(tx.user_id, name, burn)
    http.empty(204)
  })
}
