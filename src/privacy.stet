// Proofs that what a player is sent doesn't depend on a rival's secrets. None of this runs.
import ./fairness { are_tracked_alike, is_found_alike, outcome, secrets_change_no_warning }
import ./burns { Plan }
import ./dodges { dodges }
import ./game { Game }
import ./proposals { Terms }
import ./refusal { Refusal }
import ./results { Encounter, encounter, so_far }
import ./satellite { Satellite, flew_alike }
import ./stories { burns_before, drops_before, forecasts, latest, story }
import ./tracks { Pass }
import ./units { Hour }
import ./views {
  game_view, proposal_views, report, standings, visible_fuel, visible_plans, visible_tracking,
}

// Two games, before their end, that a player should be unable to tell apart. They may differ in
// where each satellite really is, and in the private plans of the others, and so in their fuel,
// and in when the others planned the burns that they've shared.
pub spec fn differ_only_in_secrets(one: Game, other: Game, player: Str) -> Bool {
  are_tracked_alike(one, other)
    and one.hour < 168
    and one.instructor != player
    and one.instructor == other.instructor
    and one.title == other.title
    and one.stage == other.stage
    and one.seconds_per_hour == other.seconds_per_hour
    and one.proposals == other.proposals
    and one.sweeps == other.sweeps
    and every i, it in one.satellites {
      twin = other.satellites[i]
      it.operator == twin.operator
        and it.tank.capacity == twin.tank.capacity
        and it.tank.dropped == twin.tank.dropped
        and (it.operator?.id != player or it.tank.plans == twin.tank.plans)
    }
}

proof fn plans_are_shown_alike(one: Game, other: Game, player: Str) {
  require differ_only_in_secrets(one, other, player)

  claim every i, it in one.satellites {
    visible_plans(one, it, player) == visible_plans(other, other.satellites[i], player)
  }
}

pub fn secrets_change_no_view(one: Game, other: Game, player: Str) -> Bool {
  proved require differ_only_in_secrets(one, other, player)

  claim result

  proof plans_are_shown_alike(one, other, player)
  game_view(one, player) == game_view(other, player)
}

proof fn standings_are_alike(one: Game, other: Game, player: Str, past: [Encounter]) {
  require differ_only_in_secrets(one, other, player)

  claim if standings(one, player, past) returns ours {
    if standings(other, player, past) returns theirs { ours == theirs }
  }
}

// A report does show the passes so far.
pub fn secrets_change_no_report(
  one: Game,
  other: Game,
  player: Str,
  after_hour: Hour,
  about: Str?,
) -> Bool fails nothing {
  proved require differ_only_in_secrets(one, other, player)

  claim result

  proof secrets_change_no_warning(one, other)
  past = so_far(one)
  if past != so_far(other) { return true }

  proof standings_are_alike(one, other, player, past)
  outcome(() => report(one, player, after_hour, about))
    == outcome(() => report(other, player, after_hour, about))
}

proof fn fuel_is_shown_alike(one: Game, other: Game, player: Str, at: Size) {
  require differ_only_in_secrets(one, other, player) and at < one.satellites.size

  claim if visible_fuel(one, one.satellites[at], player) returns ours {
    if visible_fuel(other, other.satellites[at], player) returns theirs { ours == theirs }
  }

  plans_are_shown_alike(one, other, player)
  filter_same(one.proposals, it => one.may_see(player, it), it => other.may_see(player, it))
}

proof fn tracking_is_shown_alike(one: Game, other: Game, player: Str, at: Size) {
  require differ_only_in_secrets(one, other, player) and at < one.satellites.size

  claim visible_tracking(one, one.satellites[at], player)
    == visible_tracking(other, other.satellites[at], player)
}

proof fn dodges_are_alike(one: Game, other: Game, player: Str, pass: Pass) {
  require differ_only_in_secrets(one, other, player)

  claim if dodges(one, player, pass) returns ours {
    if dodges(other, player, pass) returns theirs { ours == theirs }
  }

  if pass.a < one.satellites.size and pass.b < one.satellites.size {
    tracking_is_shown_alike(one, other, player, pass.a)
    tracking_is_shown_alike(one, other, player, pass.b)
    fuel_is_shown_alike(one, other, player, pass.a)
    fuel_is_shown_alike(one, other, player, pass.b)
  }
}

proof fn pass_is_told_alike(one: Game, other: Game, player: Str, pass: Pass) {
  require differ_only_in_secrets(one, other, player)

  claim forecasts(one, pass) == forecasts(other, pass)
  claim latest(one, pass) == latest(other, pass)
  claim every i, it in one.satellites {
    burns_before(one, it, player, pass.hour)
      == burns_before(other, other.satellites[i], player, pass.hour)
  }

  claim every i, it in one.satellites {
    drops_before(it, pass.hour) == drops_before(other.satellites[i], pass.hour)
  }

  secrets_change_no_warning(one, other)
  plans_are_shown_alike(one, other, player)
}

// A story shows no more than the passes so far and the player's own list of proposals do.
// `secrets_change_no_proposal` covers each item of that list.
pub fn secrets_change_no_story(
  one: Game,
  other: Game,
  player: Str,
  hour: Int,
  a: Str,
  b: Str,
) -> Bool fails nothing {
  proved require differ_only_in_secrets(one, other, player)

  claim result

  proof is_found_alike(one, other, a)
  proof is_found_alike(one, other, b)
  prove one.satellites.map(it => it.slot) == other.satellites.map(it => it.slot)
  if so_far(one) != so_far(other) { return true }
  if outcome(() => proposal_views(one, player)) != outcome(() => proposal_views(other, player)) {
    return true
  }

  if outcome(() => one.find_pass(hour, one.find(a), one.find(b))) is :replied(pass) {
    proof pass_is_told_alike(one, other, player, pass)
    proof dodges_are_alike(one, other, player, pass)
  }

  outcome(() => story(one, player, hour, a, b)) == outcome(() => story(other, player, hour, a, b))
}

// And of the two satellites in a pass, it shows only where they were then, and how far they had
// slid.
pub proof fn pass_shows_only_its_hour(
  a: Satellite,
  b: Satellite,
  twin_a: Satellite,
  twin_b: Satellite,
  pass: Pass,
) {
  require a.name == twin_a.name and flew_alike(a, twin_a, pass.hour)
  require b.name == twin_b.name and flew_alike(b, twin_b, pass.hour)

  claim encounter(a, b, pass) == encounter(twin_a, twin_b, pass)
}

fn refusal_of(edit game: Game, make_move: fn(edit Game) fails Refusal) -> Refusal? {
  make_move(edit game) catch refusal { return refusal }
  none
}

// Makes the move in a copy of each game.
fn ends_alike(
  take one: Game,
  take other: Game,
  player: Str,
  make_move: fn(edit Game) fails Refusal,
) -> ProofOnly<Bool> {
  (first, second) = (refusal_of(edit one, make_move), refusal_of(edit other, make_move))
  proof_only(first == second and differ_only_in_secrets(one, other, player))
}

// A player's move gets the same refusal, or none, whatever a rival's secrets are, and doesn't bring
// one into view. There's one of these for each move, so add one for a new move.
pub fn schedule_tells_nothing(
  one: Game,
  other: Game,
  player: Str,
  name: Str,
  plan: Plan,
) -> ProofOnly<Bool> {
  proved require differ_only_in_secrets(one, other, player)

  claim succeeds and result

  proof is_found_alike(one, other, name)
  ends_alike(one, other, player, (edit game) => game.schedule(player, name, plan))
}

pub fn cancel_tells_nothing(
  one: Game,
  other: Game,
  player: Str,
  name: Str,
  id: Str,
) -> ProofOnly<Bool> {
  proved require differ_only_in_secrets(one, other, player)

  claim succeeds and result

  proof is_found_alike(one, other, name)
  ends_alike(one, other, player, (edit game) => game.cancel(player, name, id))
}

pub fn share_tells_nothing(
  one: Game,
  other: Game,
  player: Str,
  name: Str,
  id: Str,
) -> ProofOnly<Bool> {
  proved require differ_only_in_secrets(one, other, player)

  claim succeeds and result

  proof is_found_alike(one, other, name)
  ends_alike(one, other, player, (edit game) => game.share(player, name, id))
}

pub fn propose_tells_nothing(
  one: Game,
  other: Game,
  player: Str,
  id: Str,
  terms: Terms,
) -> ProofOnly<Bool> {
  proved require differ_only_in_secrets(one, other, player)

  claim succeeds and result

  proof is_found_alike(one, other, terms.from)
  proof is_found_alike(one, other, terms.to)
  prove one.satellites.map(it => it.slot) == other.satellites.map(it => it.slot)
  ends_alike(one, other, player, (edit game) => game.propose(player, id, terms))
}

pub fn accept_tells_nothing(one: Game, other: Game, player: Str, id: Str) -> ProofOnly<Bool> {
  proved require differ_only_in_secrets(one, other, player)

  claim succeeds and result

  proof proposal_is_found_alike(one, other, player, id)
  var first = copy one, second = copy other
  refusal = refusal_of(edit first, (edit game) => game.accept(player, id))
  twin_refusal = refusal_of(edit second, (edit game) => game.accept(player, id))
  prove refusal == twin_refusal
  prove first.proposals == second.proposals
  prove are_tracked_alike(first, second)
  proof_only(refusal == twin_refusal and differ_only_in_secrets(first, second, player))
}

pub fn decline_tells_nothing(one: Game, other: Game, player: Str, id: Str) -> ProofOnly<Bool> {
  proved require differ_only_in_secrets(one, other, player)

  claim succeeds and result

  proof proposal_is_found_alike(one, other, player, id)
  ends_alike(one, other, player, (edit game) => game.decline(player, id))
}

pub fn withdraw_tells_nothing(one: Game, other: Game, player: Str, id: Str) -> ProofOnly<Bool> {
  proved require differ_only_in_secrets(one, other, player)

  claim succeeds and result

  proof proposal_is_found_alike(one, other, player, id)
  ends_alike(one, other, player, (edit game) => game.withdraw(player, id))
}

proof fn proposal_is_found_alike(one: Game, other: Game, player: Str, id: Str) {
  require differ_only_in_secrets(one, other, player)

  claim one.proposals.find_where(it => it.id == id and one.may_see(player, it))
    == other.proposals.find_where(it => it.id == id and other.may_see(player, it))
  claim every name: Text {
    one.satellites.find_where(it => it.name == name)
      == other.satellites.find_where(it => it.name == name)
  }
}

// Making or canceling a private plan changes nothing but secrets, so no rival can tell.
pub fn private_burn_is_secret(
  game: Game,
  player: Str,
  rival: Str,
  name: Str,
  plan: Plan,
) -> ProofOnly<Bool> {
  proved require game.hour < 168
    and rival != player
    and rival != game.instructor
    and plan.sharing is :private

  claim succeeds and result

  var after = copy game
  _ = refusal_of(edit after, (edit it) => it.schedule(player, name, plan))
  proof_only(differ_only_in_secrets(game, after, rival))
}

pub fn private_cancel_is_secret(
  game: Game,
  player: Str,
  rival: Str,
  name: Str,
  id: Str,
) -> ProofOnly<Bool> {
  proved require game.hour < 168 and rival != player and rival != game.instructor
  proved require every it in game.satellites {
    every plan in it.tank.plans { plan.id != id or plan.sharing is :private }
  }

  claim succeeds and result

  var after = copy game
  _ = refusal_of(edit after, (edit it) => it.cancel(player, name, id))
  proof_only(differ_only_in_secrets(game, after, rival))
}
