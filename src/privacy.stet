// Proofs that what a player is sent doesn't depend on a rival's secrets. None of this runs.
import ./fairness {
  are_tracked_alike, is_found_alike, is_tracked_alike, secrets_change_no_warning,
  order_changes_no_warning, outcome, tracking_is_alike,
}
import ./burns { Plan }
import ./dodges { dodges }
import ./game { Game }
import ./proposals { Proposal, Terms }
import ./refusal { Refusal }
import ./results { Encounter, encounter, so_far }
import ./satellite { Satellite, flew_alike }
import ./stories { burns_before, drops_before, forecast_view, forecasts, latest, story }
import ./tracking { Sweep, Tracked, are_alike, order_changes_no_prediction }
import ./tracks { Pass }
import ./units { Hour }
import ./warnings { is_in_horizon }
import ./views {
  game_view, in_listed_order, is_rival, proposal_views, report, standings, visible_fuel,
  visible_plans, visible_tracking,
}

// Two games, before their end, that a player should be unable to tell apart. They may differ in
// where each satellite really is, and in the private plans of the others, and so in their fuel,
// and in when the others planned the burns that they've shared, and so in the order of those.
pub spec fn differ_only_in_secrets(one: Game, other: Game, player: Str) -> Bool {
  are_tracked_alike(one, other)
    and one.hour < 168
    and one.instructor != player
    and one.instructor == other.instructor
    and one.title == other.title
    and one.stage == other.stage
    and one.seconds_per_hour == other.seconds_per_hour
    and one.proposals == other.proposals
    and one.sweeps.size == other.sweeps.size
    and every i, it in one.sweeps {
      it.hour == other.sweeps[i].hour and are_alike(it.satellites, other.sweeps[i].satellites)
    }
    and every i, it in one.satellites {
      twin = other.satellites[i]
      it.operator == twin.operator
        and it.tank.capacity == twin.tank.capacity
        and it.tank.dropped == twin.tank.dropped
        and (it.operator?.id != player or it.tank.plans == twin.tank.plans)
    }
}

// Where the order of a satellite's shared burns differs, no two of them have the same id. That's
// so in a real game, whose ids are random.
spec fn ids_tell_apart(one: Game, other: Game) -> Bool {
  every i, it in one.satellites {
    it.announced().all_distinct(plan => plan.id)
      or (i < other.satellites.size and it.announced() == other.satellites[i].announced())
  }
}

proof fn are_listed_alike(one: [Plan], other: [Plan]) {
  require is_permutation(one, other) and one.all_distinct(plan => plan.id)

  claim if in_listed_order(one) returns ours {
    if in_listed_order(other) returns theirs { ours == theirs }
  }

  if in_listed_order(one) returns ours {
    if in_listed_order(other) returns theirs {
      prove is_permutation(ours, theirs)
      prove theirs.all_distinct(plan => plan.id)
    }
  }
}

proof fn satellite_is_shown_alike(one: Game, other: Game, player: Str, at: Size) {
  require differ_only_in_secrets(one, other, player) and ids_tell_apart(one, other)
  require at < one.satellites.size

  spec it = one.satellites[at]
  spec twin = other.satellites[at]
  claim visible_plans(one, it, player) == visible_plans(other, twin, player)

  if is_rival(one, it, player) {
    prove it.announced()
      == it.tank.plans
        .filter(plan => plan.sharing is not :private)
        .map(plan => Plan { ..plan, planned_hour: none })
    prove twin.announced()
      == twin.tank.plans
        .filter(plan => plan.sharing is not :private)
        .map(plan => Plan { ..plan, planned_hour: none })
    if it.announced().all_distinct(plan => plan.id) {
      are_listed_alike(it.announced(), twin.announced())
    }
  }
}

proof fn plans_are_shown_alike(one: Game, other: Game, player: Str) {
  require differ_only_in_secrets(one, other, player) and ids_tell_apart(one, other)

  claim every i, it in one.satellites {
    visible_plans(one, it, player) == visible_plans(other, other.satellites[i], player)
  } by {
    satellite_is_shown_alike(one, other, player, i)
  }
}

pub fn secrets_change_no_view(one: Game, other: Game, player: Str, instructor_name: Str) -> Bool {
  proved require differ_only_in_secrets(one, other, player) and ids_tell_apart(one, other)

  claim result

  proof plans_are_shown_alike(one, other, player)
  game_view(one, player, instructor_name) == game_view(other, player, instructor_name)
}

proof fn standings_are_alike(one: Game, other: Game, player: Str, past: [Encounter]) {
  require differ_only_in_secrets(one, other, player)

  claim if standings(one, player, past) returns ours {
    if standings(other, player, past) returns theirs { ours == theirs }
  }
}

// A report does show the passes so far.
pub fn secrets_change_no_report(
  one: Game,
  other: Game,
  player: Str,
  after_hour: Hour,
  about: Str?,
) -> Bool fails nothing {
  proved require differ_only_in_secrets(one, other, player)

  claim result

  if not secrets_change_no_warning(one, other) { return false }

  past = so_far(one)
  if past != so_far(other) { return true }

  proof standings_are_alike(one, other, player, past)
  outcome(() => report(one, player, after_hour, about))
    == outcome(() => report(other, player, after_hour, about))
}

proof fn fuel_is_shown_alike(one: Game, other: Game, player: Str, at: Size) {
  require differ_only_in_secrets(one, other, player) and at < one.satellites.size

  claim if visible_fuel(one, one.satellites[at], player) returns ours {
    if visible_fuel(other, other.satellites[at], player) returns theirs { ours == theirs }
  }

  is_tracked_alike(one.satellites[at], other.satellites[at])
  permutation_sum(
    one.satellites[at].tank.shared(),
    other.satellites[at].tank.shared(),
    burn => burn.fuel,
  )
  filter_same(one.proposals, it => one.may_see(player, it), it => other.may_see(player, it))
}

proof fn dodges_are_alike(one: Game, other: Game, player: Str, pass: Pass) {
  require differ_only_in_secrets(one, other, player)

  claim if dodges(one, player, pass) returns ours {
    if dodges(other, player, pass) returns theirs { ours == theirs }
  }

  if pass.a < one.satellites.size and pass.b < one.satellites.size {
    order_changes_no_warning(
      visible_tracking(one, one.satellites[pass.a], player),
      visible_tracking(one, one.satellites[pass.b], player),
      visible_tracking(other, other.satellites[pass.a], player),
      visible_tracking(other, other.satellites[pass.b], player),
      pass,
    )
    fuel_is_shown_alike(one, other, player, pass.a)
    fuel_is_shown_alike(one, other, player, pass.b)  // Each side's flag goes by its own fuel.
  }
}

proof fn pass_is_told_alike(one: Game, other: Game, player: Str, pass: Pass) {
  require differ_only_in_secrets(one, other, player) and ids_tell_apart(one, other)

  claim every i, it in one.satellites {
    burns_before(one, it, player, pass.hour)
      == burns_before(other, other.satellites[i], player, pass.hour)
  }

  claim every i, it in one.satellites {
    drops_before(it, pass.hour) == drops_before(other.satellites[i], pass.hour)
  }

  plans_are_shown_alike(one, other, player)
}

proof fn order_changes_no_forecast(one: [Tracked], other: [Tracked], pass: Pass) {
  claim if are_alike(one, other) and pass.a < one.size and pass.b < one.size {
    if forecast_view(one[pass.a], one[pass.b], pass) returns ours {
      if forecast_view(other[pass.a], other[pass.b], pass) returns theirs { ours == theirs }
    }
  }

  if are_alike(one, other) and pass.a < one.size and pass.b < one.size {
    order_changes_no_warning(one[pass.a], one[pass.b], other[pass.a], other[pass.b], pass)
    order_changes_no_prediction(one[pass.a], other[pass.a], pass.hour)
    order_changes_no_prediction(one[pass.b], other[pass.b], pass.hour)
  }
}

fn secrets_change_no_forecast(one: Game, other: Game, player: Str, pass: Pass) -> Bool {
  proved require differ_only_in_secrets(one, other, player)

  claim result

  (ours, theirs) = (forecasts(one, pass), forecasts(other, pass))
  proof tracking_is_alike(one, other)
  proof order_changes_no_forecast(one.tracked(), other.tracked(), pass)
  proof sweeps_are_told_alike(one.sweeps, other.sweeps, pass)
  spec near = one.sweeps.filter(sweep => is_in_horizon(pass, sweep.hour))
  spec twin = other.sweeps.filter(sweep => is_in_horizon(pass, sweep.hour))
  prove every i in 0..ours.size { ours[i] == theirs[i] } by {
    order_changes_no_forecast(near[i].satellites, twin[i].satellites, pass)
  }

  ours == theirs and latest(one, pass) == latest(other, pass)
}

proof fn sweeps_are_told_alike(one: [Sweep], other: [Sweep], pass: Pass) {
  require one.size == other.size and every i, it in one {
    it.hour == other[i].hour and are_alike(it.satellites, other[i].satellites)
  }

  spec ours = one.filter(sweep => is_in_horizon(pass, sweep.hour))
  spec theirs = other.filter(sweep => is_in_horizon(pass, sweep.hour))
  claim ours.size == theirs.size
    and every i, it in ours { are_alike(it.satellites, theirs[i].satellites) }

  if one.size > 0 {
    sweeps_are_told_alike(one[..one.size - 1], other[..one.size - 1], pass)
  }
}

// A story shows no more than the passes so far and the player's own list of proposals do.
// `secrets_change_no_proposal` covers each item of that list.
pub fn secrets_change_no_story(
  one: Game,
  other: Game,
  player: Str,
  hour: Int,
  a: Str,
  b: Str,
) -> Bool fails nothing {
  proved require differ_only_in_secrets(one, other, player) and ids_tell_apart(one, other)

  claim result

  proof is_found_alike(one, other, a)
  proof is_found_alike(one, other, b)
  prove one.satellites.map(it => it.slot) == other.satellites.map(it => it.slot)
  if so_far(one) != so_far(other) { return true }
  if outcome(() => proposal_views(one, player)) != outcome(() => proposal_views(other, player)) {
    return true
  }

  if outcome(() => one.find_pass(hour, one.find(a), one.find(b))) is :replied(pass) {
    if not secrets_change_no_forecast(one, other, player, pass) { return false }
    proof pass_is_told_alike(one, other, player, pass)
    proof dodges_are_alike(one, other, player, pass)
  }

  outcome(() => story(one, player, hour, a, b)) == outcome(() => story(other, player, hour, a, b))
}

// And of the two satellites in a pass, it shows only where they were then, and how far they had
// slid.
pub proof fn pass_shows_only_its_hour(
  a: Satellite,
  b: Satellite,
  twin_a: Satellite,
  twin_b: Satellite,
  pass: Pass,
) {
  require a.name == twin_a.name and flew_alike(a, twin_a, pass.hour)
  require b.name == twin_b.name and flew_alike(b, twin_b, pass.hour)

  claim encounter(a, b, pass) == encounter(twin_a, twin_b, pass)
}

fn refusal_of(edit game: Game, make_move: fn(edit Game) fails Refusal) -> Refusal? {
  make_move(edit game) catch refusal { return refusal }
  none
}

// Makes the move in a copy of each game.
fn ends_alike(
  take one: Game,
  take other: Game,
  player: Str,
  make_move: fn(edit Game) fails Refusal,
) -> ProofOnly<Bool> {
  (first, second) = (refusal_of(edit one, make_move), refusal_of(edit other, make_move))
  proof_only(first == second and differ_only_in_secrets(one, other, player))
}

// A player's move gets the same refusal, or none, whatever a rival's secrets are, and doesn't bring
// one into view. There's one of these for each move, so add one for a new move.
pub fn schedule_tells_nothing(
  one: Game,
  other: Game,
  player: Str,
  name: Str,
  plan: Plan,
) -> ProofOnly<Bool> {
  proved require differ_only_in_secrets(one, other, player)

  claim succeeds and result

  proof is_found_alike(one, other, name)
  ends_alike(one, other, player, (edit game) => game.schedule(player, name, plan))
}

pub fn cancel_tells_nothing(
  one: Game,
  other: Game,
  player: Str,
  name: Str,
  id: Str,
) -> ProofOnly<Bool> {
  proved require differ_only_in_secrets(one, other, player)

  claim succeeds and result

  proof is_found_alike(one, other, name)
  ends_alike(one, other, player, (edit game) => game.cancel(player, name, id))
}

pub fn share_tells_nothing(
  one: Game,
  other: Game,
  player: Str,
  name: Str,
  id: Str,
) -> ProofOnly<Bool> {
  proved require differ_only_in_secrets(one, other, player)

  claim succeeds and result

  proof is_found_alike(one, other, name)
  ends_alike(one, other, player, (edit game) => game.share(player, name, id))
}

pub fn propose_tells_nothing(
  one: Game,
  other: Game,
  player: Str,
  id: Str,
  terms: Terms,
) -> ProofOnly<Bool> {
  proved require differ_only_in_secrets(one, other, player)

  claim succeeds and result

  proof is_found_alike(one, other, terms.from)
  proof is_found_alike(one, other, terms.to)
  prove one.satellites.map(it => it.slot) == other.satellites.map(it => it.slot)
  ends_alike(one, other, player, (edit game) => game.propose(player, id, terms))
}

proof fn gaining_alike(one: [Plan], other: [Plan], gained: [Plan]) {
  claim if is_permutation(one, other) { is_permutation(one + gained, other + gained) }
}

// A refused acceptance changes nothing, so these two cover it between them.
pub fn accept_is_refused_alike(one: Game, other: Game, player: Str, id: Str) -> Bool {
  proved require differ_only_in_secrets(one, other, player)

  claim succeeds and result

  proof proposal_is_found_alike(one, other, player, id)
  var first = copy one, second = copy other
  refusal_of(edit first, (edit game) => game.accept(player, id))
    == refusal_of(edit second, (edit game) => game.accept(player, id))
}

// What accepting the proposal announces for that satellite.
spec fn agreed_side(proposal: Proposal, name: Str, now: Hour) -> [Plan] {
  side = if name == proposal.terms.from {
    proposal.terms.offer
  } else if name == proposal.terms.to {
    proposal.terms.ask
  } else {
    none
  }

  burn = side else return []
  [Plan { id: proposal.id, burn, sharing: :agreed, shared_hour: now }]
}

fn accept_announcing(edit game: Game, player: Str, id: Str) {
  claim if succeeds {
    (old game).proposals.find_where(it => it.id == id and (old game).may_see(player, it))
        is some(at)
      and game.satellites.size == (old game).satellites.size
      and every i, was in (old game).satellites {
        game.satellites[i].announced()
          == was.announced() + agreed_side((old game).proposals[at], was.name, game.hour)
      }
  }

  game.accept(player, id)
}

pub fn accept_tells_nothing(one: Game, other: Game, player: Str, id: Str) -> ProofOnly<Bool> {
  proved require differ_only_in_secrets(one, other, player)

  claim if succeeds { result }

  proof proposal_is_found_alike(one, other, player, id)
  var first = copy one, second = copy other
  accept_announcing(edit first, player, id)
  accept_announcing(edit second, player, id)
  spec at = one.proposals.find_where(it => it.id == id and one.may_see(player, it)) else 0
  prove every i, was in one.satellites {
    is_permutation(first.satellites[i].announced(), second.satellites[i].announced())
  } by {
    gaining_alike(
      was.announced(),
      other.satellites[i].announced(),
      agreed_side(one.proposals[at], was.name, one.hour),
    )
  }

  prove first.proposals == second.proposals
  prove are_tracked_alike(first, second)
  proof_only(differ_only_in_secrets(first, second, player))
}

pub fn decline_tells_nothing(one: Game, other: Game, player: Str, id: Str) -> ProofOnly<Bool> {
  proved require differ_only_in_secrets(one, other, player)

  claim succeeds and result

  proof proposal_is_found_alike(one, other, player, id)
  ends_alike(one, other, player, (edit game) => game.decline(player, id))
}

pub fn withdraw_tells_nothing(one: Game, other: Game, player: Str, id: Str) -> ProofOnly<Bool> {
  proved require differ_only_in_secrets(one, other, player)

  claim succeeds and result

  proof proposal_is_found_alike(one, other, player, id)
  ends_alike(one, other, player, (edit game) => game.withdraw(player, id))
}

proof fn proposal_is_found_alike(one: Game, other: Game, player: Str, id: Str) {
  require differ_only_in_secrets(one, other, player)

  claim one.proposals.find_where(it => it.id == id and one.may_see(player, it))
    == other.proposals.find_where(it => it.id == id and other.may_see(player, it))
  claim every name: Text {
    one.satellites.find_where(it => it.name == name)
      == other.satellites.find_where(it => it.name == name)
  }
}

// Making or canceling a private plan changes nothing but secrets, so no rival can tell.
pub fn private_burn_is_secret(
  game: Game,
  player: Str,
  rival: Str,
  name: Str,
  plan: Plan,
) -> ProofOnly<Bool> {
  proved require game.hour < 168
    and rival != player
    and rival != game.instructor
    and plan.sharing is :private

  claim succeeds and result

  var after = copy game
  _ = refusal_of(edit after, (edit it) => it.schedule(player, name, plan))
  proof_only(differ_only_in_secrets(game, after, rival))
}

pub fn private_cancel_is_secret(
  game: Game,
  player: Str,
  rival: Str,
  name: Str,
  id: Str,
) -> ProofOnly<Bool> {
  proved require game.hour < 168 and rival != player and rival != game.instructor
  proved require every it in game.satellites {
    every plan in it.tank.plans { plan.id != id or plan.sharing is :private }
  }

  claim succeeds and result

  var after = copy game
  _ = refusal_of(edit after, (edit it) => it.cancel(player, name, id))
  proof_only(differ_only_in_secrets(game, after, rival))
}

// Sharing a burn that I planned earlier leaves a rival just where scheduling it now would.
pub fn early_planning_is_secret(
  early: Game,
  late: Game,
  player: Str,
  rival: Str,
  name: Str,
  plan: Plan,
) -> ProofOnly<Bool> {
  proved require differ_only_in_secrets(early, late, rival) and rival != player
  proved require plan.sharing is :shared and every it in early.satellites {
    every kept in it.tank.plans {
      kept.id != plan.id or (kept.burn == plan.burn and kept.sharing is :private)
    }
  }

  claim if succeeds { result }

  proof is_found_alike(early, late, name)
  var shared = copy early, scheduled = copy late
  shared.share(player, name, plan.id)
  scheduled.schedule(player, name, plan)
  spec added = Plan { ..plan, planned_hour: none, shared_hour: early.hour }
  spec at = early.satellites.find_where(it => it.name == name) else 0
  prove scheduled.satellites[at].announced() == late.satellites[at].announced() + [added]
  prove is_permutation(
    shared.satellites[at].announced(),
    early.satellites[at].announced() + [added],
  )
  prove is_permutation(shared.satellites[at].announced(), scheduled.satellites[at].announced())
  prove are_tracked_alike(shared, scheduled)
  proof_only(differ_only_in_secrets(shared, scheduled, rival))
}
