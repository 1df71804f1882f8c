// The routes with which players move.
import codec
import json { Json }
import server/http { Created, Reply, Request, Response, SignedIn }
import server/verbs { Verbs }
import ./access
import ./burns { Burn, Direction, Plan, Units }
import ./proposals { Note, Proposal, Terms }
import ./units { Hour, Name }
import ./views { ProposalView }

pub fn add_routes(edit router: http.Router<Text>) {
  router.write("POST /games/:id/satellites/:name/burns", schedule)
  router.write("DELETE /games/:id/satellites/:name/burns/:burn", cancel)
  router.write("POST /games/:id/satellites/:name/burns/:burn/share", share)
  router.read("GET /games/:id/proposals", list_proposals)
  router.write("POST /games/:id/proposals", propose)
  router.write("POST /games/:id/proposals/:proposal/accept", accept)
  router.write("POST /games/:id/proposals/:proposal/decline", decline)
  router.write("POST /games/:id/proposals/:proposal/withdraw", withdraw)
}

data NewBurn is Json { hour: Hour, direction: Direction, fuel: Units, shared: Bool }

fn schedule(
  caller: SignedIn<Text>,
  request: Request,
  id: Str,
  name: Str,
  new: NewBurn,
) -> Response {
  plan = Plan {
    id: codec.hex(Random.bytes(12)),
    burn: Burn { hour: new.hour, direction: new.direction, fuel: new.fuel },
    sharing: if new.shared { :shared } else { :private },
  }

  access.change_game(request, caller, id, (game, tx) => {
    game.schedule(tx.user_id, name, plan)
    Created(views.burn_view(plan, game.hour)).respond()
  })
}

fn cancel(caller: SignedIn<Text>, request: Request, id: Str, name: Str, burn: Str) -> Response {
  access.change_game(request, caller, id, (game, tx) => {
    game.cancel(tx.user_id, name, burn)
    http.empty(204)
  })
}

fn share(caller: SignedIn<Text>, request: Request, id: Str, name: Str, burn: Str) -> Response {
  access.change_game(request, caller, id, (game, tx) => {
    game.share(tx.user_id, name, burn)
    http.empty(204)
  })
}

data ProposalList is Json { proposals: List<ProposalView> }

fn list_proposals(caller: SignedIn<Text>, request: Request, id: Str) -> ProposalList {
  access.read_game(request, caller, id, game => ProposalList {
    proposals: views.proposal_views(game, caller.id),
  })
}

data NewProposal is Json {
  from: Name,
  to: Name,
  pass_hour: Hour,
  offer: Burn?,
  ask: Burn?,
  note: Note = "",
}

fn propose(caller: SignedIn<Text>, request: Request, id: Str, new: NewProposal) -> Response {
  proposal_id = codec.hex(Random.bytes(12))
  NewProposal { from, to, pass_hour, offer, ask, note } = new
  terms = Terms { from, to, pass_hour, offer, ask, note }
  access.change_game(request, caller, id, (game, tx) => {
    game.propose(tx.user_id, proposal_id, terms)
    Created(views.proposal_view(game, Proposal { id: proposal_id, terms })).respond()
  })
}

fn accept(caller: SignedIn<Text>, request: Request, id: Str, proposal: Str) -> Response {
  access.change_game(request, caller, id, (game, tx) => {
    game.accept(tx.user_id, proposal)
    http.empty(204)
  })
}

fn decline(caller: SignedIn<Text>, request: Request, id: Str, proposal: Str) -> Response {
  access.change_game(request, caller, id, (game, tx) => {
    game.decline(tx.user_id, proposal)
    http.empty(204)
  })
}

fn withdraw(caller: SignedIn<Text>, request: Request, id: Str, proposal: Str) -> Response {
  access.change_game(request, caller, id, (game, tx) => {
    game.withdraw(tx.user_id, proposal)
    http.empty(204)
  })
}
