// Who may reach a game. Every route gets its game from here.
import error
import server/http { Request, Response, SignedIn }
import server/saved_state { Tx }
import ./changes
import ./clock
import ./game { Game }
import ./refusal { Refusal }
import ./state { database, State }

// An outsider gets 404, as if the game didn't exist.
fn find_game(state: State, user: Str, id: Str) -> Game {
  claim if succeeds { result.includes(user) }

  game = error.found(state.games.get(id))
  if not game.includes(user) { fail error.not_found() }
  game
}

pub fn read_game<T: Copy + Owned>(
  request: Request,
  caller: SignedIn<Text>,
  id: Str,
  view: pure fn(Game) -> T fails Refusal,
) -> T {
  database.read(request, state => {
    view(find_game(state, caller.id, id)) catch Refusal(refusal) { fail refusal.to_error() }
  })
}

// Checks, edits and saves the game in one change. If `make_move` is refused, nothing is saved.
pub fn change_game(
  request: Request,
  caller: SignedIn<Text>,
  id: Str,
  make_move: pure fn(edit Game, Tx) -> Response fails Refusal,
) -> Response {
  database.write(request, caller, (state, tx) => {
    var game = find_game(state, tx.user_id, id)

    // The clock's job can be late, as after a restart, and a move mustn't reach back into that
    // time.
    var rng = clock.fresh_noise()
    spec saved = game
    game.catch_up(tx.now, edit rng)
    spec caught_up = game

    response = make_move(edit game, tx) catch refusal { fail refusal.to_error() }
    proof changes.catching_up_keeps_agreements(saved, caught_up, game, tx.user_id)
    state.games.put(id, game)
    response
  })
}

pub fn delete_game(request: Request, caller: SignedIn<Text>, id: Str) -> Response {
  database.write(request, caller, (state, tx) => {
    game = find_game(state, tx.user_id, id)
    game.check_instructor(tx.user_id) catch refusal { fail refusal.to_error() }
    state.games.remove(id)
    http.empty(204)
  })
}
