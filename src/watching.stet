// The routes with which everyone in a game follows it.
import json { Json }
import server/http { Request, SignedIn }
import server/verbs { Verbs }
import ./access
import ./state { database }
import ./views { GameView }

pub fn add_routes(edit router: http.Router<Text>) {
  router.read("GET /games", list)
  router.read("GET /games/:id", show)
}

data Wanted is http.Query { from: Text = "" }
data Listed { id: Text, title: Text }
data GameList is Json { games: List<Listed>, next: Text? }

fn list(caller: SignedIn<Text>, request: Request, wanted: Wanted) -> GameList {
  database.read(request, state => {
    mine = state.games.all_with_key(it => it.person, caller.id)
    page = mine.page(wanted.from, 50, (id, game) => Listed { id, title: game.title })
    GameList { games: page.items, next: page.next }
  })
}

fn show(caller: SignedIn<Text>, request: Request, id: Str) -> GameView {
  access.read_game(request, caller, id, game => views.game_view(game, caller.id))
}
