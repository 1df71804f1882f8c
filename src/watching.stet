// The routes with which everyone in a game follows it.
import error
import json { Json }
import server/http { Request, SignedIn }
import server/verbs { Verbs }
import ./access
import ./accounts
import ./burns { Burn, Direction, Units }
import ./state { database }
import ./stories { Story }
import ./units { Hour }
import ./views { GameView, Report }
import ./warnings { Warning }

pub fn add_routes(edit router: http.Router<Text>) {
  router.read("GET /games", list)
  router.read("GET /games/:id", show)
  router.read("GET /games/:id/warnings", list_warnings)
  router.read("GET /games/:id/satellites/:name/preview", preview)
  router.read("GET /games/:id/report", report)
  router.read("GET /games/:id/passes/*", show_story)
}

data Wanted is http.Query { from: Text = "" }
data Listed { id: Text, title: Text, instructor: Text }
data GameList is Json { games: List<Listed>, next: Text? }

fn list(caller: SignedIn<Text>, request: Request, wanted: Wanted) -> GameList {
  page = database.read(request, state => {
    mine = state.games.all_with_key(it => it.person, caller.id)
    mine.page(wanted.from, 50, (id, game) => (copy id, copy game.title, copy game.instructor))
  })

  // These are read after the games, so they have even an instructor who has only just joined.
  members = database.members()
  games = page.items.map(((id, title, instructor)) => {
    Listed { id, title, instructor: accounts.name_of(members, instructor) }
  })

  GameList { games, next: page.next }
}

fn show(caller: SignedIn<Text>, request: Request, id: Str) -> GameView {
  members = database.members()
  access.read_game(request, caller, id, game => {
    views.game_view(game, caller.id, accounts.name_of(members, game.instructor))
  })
}

data About is http.Query { satellite: Text? }
data WarningList is Json { hour: Int, warnings: List<Warning> }

fn list_warnings(caller: SignedIn<Text>, request: Request, id: Str, about: About) -> WarningList {
  access.read_game(request, caller, id, game => {
    WarningList { hour: game.hour, warnings: game.warnings_about(about.satellite) }
  })
}

data Trial is http.Query { hour: Hour, direction: Direction, fuel: Units }

fn preview(
  caller: SignedIn<Text>,
  request: Request,
  id: Str,
  name: Str,
  trial: Trial,
) -> WarningList {
  burn = Burn { hour: trial.hour, direction: trial.direction, fuel: trial.fuel }
  access.read_game(request, caller, id, game => {
    WarningList { hour: game.hour, warnings: game.preview(name, burn) }
  })
}

data Since is http.Query { after_hour: Hour = 0, satellite: Text? }

fn report(caller: SignedIn<Text>, request: Request, id: Str, since: Since) -> Report {
  access.read_game(
    request,
    caller,
    id,
    game => views.report(game, caller.id, since.after_hour, since.satellite),
  )
}

// The path ends with HOUR/A/B. They're one input because the two-worlds tests try every combination
// of a path's inputs, and can't finish if it has more than two.
fn show_story(caller: SignedIn<Text>, request: Request, id: Str, pass: http.Rest) -> Story {
  [digits, a, b] = pass.text.split('/').list() else fail error.not_found()
  hour = error.found(digits.to_int())
  access.read_game(request, caller, id, game => stories.story(game, caller.id, hour, a, b))
}
