// Proofs that a move tells its player nothing of a rival's secrets, and that a private one tells
// rivals nothing. None of this runs.
import ../burns { Plan }
import ../game { Game }
import ../proposals { Terms }
import ../refusal { Refusal }
import ./twins { games_agree_in_public, differ_only_in_secrets, is_found_alike }

fn refusal_of(edit game: Game, make_move: fn(edit Game) fails Refusal) -> Refusal? {
  make_move(edit game) catch refusal { return refusal }
  none
}

// Makes the move in a copy of each game, and says whether it gets the same refusal, or none, and
// leaves them twins.
fn ends_alike(
  take one: Game,
  take other: Game,
  player: Str,
  make_move: fn(edit Game) fails Refusal,
) -> ProofOnly<Bool> {
  (first, second) = (refusal_of(edit one, make_move), refusal_of(edit other, make_move))
  proof_only(first == second and differ_only_in_secrets(one, other, player))
}

// A player's move gets the same refusal, or none, whatever a rival's secrets are, and doesn't bring
// one into view. There's one of these for each move, so add one for a new move.
pub fn schedule_tells_nothing(
  one: Game,
  other: Game,
  player: Str,
  name: Str,
  plan: Plan,
) -> ProofOnly<Bool> {
  proved require differ_only_in_secrets(one, other, player)

  claim succeeds and result

  proof is_found_alike(one, other, name)
  ends_alike(one, other, player, (edit game) => game.schedule(player, name, plan))
}

pub fn cancel_tells_nothing(
  one: Game,
  other: Game,
  player: Str,
  name: Str,
  id: Str,
) -> ProofOnly<Bool> {
  proved require differ_only_in_secrets(one, other, player)

  claim succeeds and result

  proof is_found_alike(one, other, name)
  ends_alike(one, other, player, (edit game) => game.cancel(player, name, id))
}

pub fn share_tells_nothing(
  one: Game,
  other: Game,
  player: Str,
  name: Str,
  id: Str,
) -> ProofOnly<Bool> {
  proved require differ_only_in_secrets(one, other, player)

  claim succeeds and result

  proof is_found_alike(one, other, name)
  ends_alike(one, other, player, (edit game) => game.share(player, name, id))
}

pub fn propose_tells_nothing(
  one: Game,
  other: Game,
  player: Str,
  id: Str,
  terms: Terms,
) -> ProofOnly<Bool> {
  proved require differ_only_in_secrets(one, other, player)

  claim succeeds and result

  proof is_found_alike(one, other, terms.from)
  proof is_found_alike(one, other, terms.to)
  prove one.satellites.map(it => it.slot) == other.satellites.map(it => it.slot)
  ends_alike(one, other, player, (edit game) => game.propose(player, id, terms))
}

pub fn accept_tells_nothing(one: Game, other: Game, player: Str, id: Str) -> ProofOnly<Bool> {
  proved require differ_only_in_secrets(one, other, player)

  claim succeeds and result

  proof proposal_is_found_alike(one, other, player, id)
  ends_alike(one, other, player, (edit game) => game.accept(player, id))
}

pub fn decline_tells_nothing(one: Game, other: Game, player: Str, id: Str) -> ProofOnly<Bool> {
  proved require differ_only_in_secrets(one, other, player)

  claim succeeds and result

  proof proposal_is_found_alike(one, other, player, id)
  ends_alike(one, other, player, (edit game) => game.decline(player, id))
}

pub fn withdraw_tells_nothing(one: Game, other: Game, player: Str, id: Str) -> ProofOnly<Bool> {
  proved require differ_only_in_secrets(one, other, player)

  claim succeeds and result

  proof proposal_is_found_alike(one, other, player, id)
  ends_alike(one, other, player, (edit game) => game.withdraw(player, id))
}

proof fn proposal_is_found_alike(one: Game, other: Game, player: Str, id: Str) {
  require differ_only_in_secrets(one, other, player)

  claim one.proposals.find_where(it => it.id == id and one.may_see_proposal(player, it))
    == other.proposals.find_where(it => it.id == id and other.may_see_proposal(player, it))
  claim every name: Text {
    one.satellites.find_where(it => it.name == name)
      == other.satellites.find_where(it => it.name == name)
  }
}

// Making or canceling a private plan changes nothing but secrets, so no rival can tell.
pub fn private_burn_is_secret(
  game: Game,
  player: Str,
  rival: Str,
  name: Str,
  plan: Plan,
) -> ProofOnly<Bool> {
  proved require game.hour < 168
    and rival != player
    and rival != game.instructor
    and plan.sharing is :private

  claim succeeds and result

  var after = copy game
  _ = refusal_of(edit after, (edit it) => it.schedule(player, name, plan))
  proof_only(differ_only_in_secrets(game, after, rival))
}

pub fn private_cancel_is_secret(
  game: Game,
  player: Str,
  rival: Str,
  name: Str,
  id: Str,
) -> ProofOnly<Bool> {
  proved require game.hour < 168 and rival != player and rival != game.instructor
  proved require every it in game.satellites {
    every plan in it.tank.plans { plan.id != id or plan.sharing is :private }
  }

  claim succeeds and result

  var after = copy game
  _ = refusal_of(edit after, (edit it) => it.cancel(player, name, id))
  proof_only(differ_only_in_secrets(game, after, rival))
}

// Sharing a burn that I planned earlier leaves a rival just where scheduling it now would.
pub fn early_planning_is_secret(
  early: Game,
  late: Game,
  player: Str,
  rival: Str,
  name: Str,
  plan: Plan,
) -> ProofOnly<Bool> {
  proved require differ_only_in_secrets(early, late, rival) and rival != player
  proved require plan.sharing is :shared and every it in early.satellites {
    every kept in it.tank.plans {
      kept.id != plan.id or (kept.burn == plan.burn and kept.sharing is :private)
    }
  }

  claim if succeeds { result }

  proof is_found_alike(early, late, name)
  var shared = copy early, scheduled = copy late
  shared.share(player, name, plan.id)
  scheduled.schedule(player, name, plan)
  spec added = Plan { ..plan, planned_hour: none, shared_hour: early.hour }
  spec at = early.satellites.find_where(it => it.name == name) else 0
  prove scheduled.satellites[at].announced() == late.satellites[at].announced() + [added]
  prove is_permutation(
    shared.satellites[at].announced(),
    early.satellites[at].announced() + [added],
  )
  prove is_permutation(shared.satellites[at].announced(), scheduled.satellites[at].announced())
  prove games_agree_in_public(shared, scheduled)
  proof_only(differ_only_in_secrets(shared, scheduled, rival))
}
