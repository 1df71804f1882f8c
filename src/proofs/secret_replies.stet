// Proofs that what a player reads doesn't depend on a rival's secrets. There's a
// `secrets_change_no_…` for each kind of reply, so add one for a new kind. None of this runs.
//
// Each makes the same call in two games, and claims that the answers are equal. They're ordinary
// functions, which `proof` can't cite, so one that builds on another just calls it. The prover then
// knows what that one found to be equal.
import ../burns { Burn, Plan }
import ../dodges { dodges }
import ../game { Game }
import ../proposals { Proposal, Terms }
import ../refusal { Refusal }
import ../results { Encounter, encounter, so_far }
import ../satellite { Satellite, flew_alike }
import ../stories { burns_before, drops_before, forecast_view, forecasts, latest, story }
import ../tracking { Sweep, Tracked, each_differs_only_in_burn_order, order_changes_no_prediction }
import ../tracks { Pass, Track }
import ../units { Hour }
import ../views { game_view, proposal_view, proposal_views, report, standings }
import ../visibility { in_listed_order, is_rival, visible_fuel, visible_plans, visible_tracking }
import ../warnings { is_in_horizon, prediction, upcoming, warning }
import ./twins {
  games_agree_in_public, differ_only_in_secrets, is_found_alike,
  satellite_is_tracked_without_secrets, game_is_tracked_without_secrets,
}

// A refusal can give a secret away too, so the proofs compare those as well as replies.
type ReplyOrRefusal<T> = replied(T) | refused(Refusal)

fn reply_or_refusal<T>(reply: fn() -> T fails Refusal) -> ReplyOrRefusal<T> {
  :replied(reply() catch refusal { return :refused(refusal) })
}

proof fn order_changes_no_warning(
  a: Tracked,
  b: Tracked,
  twin_a: Tracked,
  twin_b: Tracked,
  pass: Pass,
) {
  require a.differs_only_in_burn_order(twin_a) and b.differs_only_in_burn_order(twin_b)

  claim if prediction(a, b, pass.hour) returns ours {
    if prediction(twin_a, twin_b, pass.hour) returns theirs { ours == theirs }
  }

  claim if warning(a, b, pass) returns ours {
    if warning(twin_a, twin_b, pass) returns theirs { ours == theirs }
  }
}

proof fn order_changes_no_rating(one: [Tracked], other: [Tracked]) {
  require each_differs_only_in_burn_order(one, other)

  claim one.map(it => it.slot) == other.map(it => it.slot)
  claim every pass: Pass {
    if pass.a < one.size and pass.b < one.size {
      if warning(one[pass.a], one[pass.b], pass) returns ours {
        if warning(other[pass.a], other[pass.b], pass) returns theirs { ours == theirs }
      }
    }
  } by {
    order_changes_no_warning(one[pass.a], one[pass.b], other[pass.a], other[pass.b], pass)
  }
}

fn order_changes_no_list(tracks: [Track], one: [Tracked], other: [Tracked], now: Hour) -> Bool {
  proved require each_differs_only_in_burn_order(one, other)

  claim result

  proof order_changes_no_rating(one, other)
  upcoming(tracks, one, now) == upcoming(tracks, other, now)
}

// Warnings use only tracking data and shared plans: two games that agree on those get the same
// ones.
pub fn secrets_change_no_warning(one: Game, other: Game) -> Bool {
  proved require games_agree_in_public(one, other)

  claim result

  proof game_is_tracked_without_secrets(one, other)
  order_changes_no_list(one.tracks, one.tracked(), other.tracked(), one.hour)
    and one.warnings() == other.warnings()
}

// The same goes for every other prediction that players are sent, and for its refusals.
pub fn secrets_change_no_list(one: Game, other: Game, satellite: Str?) -> Bool fails nothing {
  proved require games_agree_in_public(one, other)

  claim result

  secrets_change_no_warning(one, other)
    and reply_or_refusal(() => one.warnings_about(satellite))
      == reply_or_refusal(() => other.warnings_about(satellite))
}

pub fn secrets_change_no_preview(one: Game, other: Game, satellite: Str, burn: Burn) -> Bool
    fails nothing {
  proved require games_agree_in_public(one, other)

  claim result

  proof game_is_tracked_without_secrets(one, other)
  proof is_found_alike(one, other, satellite)
  if one.satellites.find_where(it => it.name == satellite) is some(at) {
    var ours = one.tracked(), theirs = other.tracked()
    ours[at].shared.push(burn)
    theirs[at].shared.push(burn)
    prove ours[at].differs_only_in_burn_order(theirs[at])
    _ = order_changes_no_list(one.tracks, ours, theirs, one.hour)
  }

  reply_or_refusal(() => one.preview(satellite, burn))
    == reply_or_refusal(() => other.preview(satellite, burn))
}

fn with_burn(take one: Tracked, take other: Tracked, burn: Burn?) -> (Tracked, Tracked) {
  claim if (old one).differs_only_in_burn_order(old other) {
    result.0.differs_only_in_burn_order(result.1)
  }

  if burn is some(added) {
    one.shared.push(added)
    other.shared.push(added)
  }

  (one, other)
}

pub fn secrets_change_no_proposal(one: Game, other: Game, proposal: Proposal) -> Bool
    fails nothing {
  proved require games_agree_in_public(one, other)

  claim result

  proof is_found_alike(one, other, proposal.terms.from)
  proof is_found_alike(one, other, proposal.terms.to)
  Terms { from, to, pass_hour, offer, ask, .. } = proposal.terms
  if one.satellites.find_where(it => it.name == from) is some(i)
      and one.satellites.find_where(it => it.name == to) is some(j) {
    (a, twin_a) = with_burn(one.satellites[i].tracked(), other.satellites[i].tracked(), offer)
    (b, twin_b) = with_burn(one.satellites[j].tracked(), other.satellites[j].tracked(), ask)
    proof order_changes_no_prediction(a, twin_a, pass_hour)
    proof order_changes_no_prediction(b, twin_b, pass_hour)
  }

  reply_or_refusal(() => proposal_view(one, proposal))
    == reply_or_refusal(() => proposal_view(other, proposal))
}

pub fn secrets_change_no_new_threat(
  one: Game,
  other: Game,
  user: Str,
  after_hour: Hour,
  satellite: Str?,
) -> Bool fails nothing {
  proved require games_agree_in_public(one, other)

  claim result

  secrets_change_no_warning(one, other)
    and reply_or_refusal(() => report(one, user, after_hour, satellite).new_threats)
      == reply_or_refusal(() => report(other, user, after_hour, satellite).new_threats)
}

// Where the order of a satellite's shared burns differs, no two of them have the same id. That's
// so in a real game, whose ids are random.
spec fn ids_tell_apart(one: Game, other: Game) -> Bool {
  every i, it in one.satellites {
    it.announced().all_distinct(plan => plan.id)
      or (i < other.satellites.size and it.announced() == other.satellites[i].announced())
  }
}

proof fn are_listed_alike(one: [Plan], other: [Plan]) {
  require is_permutation(one, other) and one.all_distinct(plan => plan.id)

  claim if in_listed_order(one) returns ours {
    if in_listed_order(other) returns theirs { ours == theirs }
  }

  if in_listed_order(one) returns ours {
    if in_listed_order(other) returns theirs {
      prove is_permutation(ours, theirs)
      prove theirs.all_distinct(plan => plan.id)
    }
  }
}

proof fn satellite_is_shown_alike(one: Game, other: Game, player: Str, at: Size) {
  require differ_only_in_secrets(one, other, player) and ids_tell_apart(one, other)
  require at < one.satellites.size

  spec it = one.satellites[at]
  spec twin = other.satellites[at]
  claim visible_plans(one, it, player) == visible_plans(other, twin, player)

  if is_rival(one, it, player) {
    prove it.announced()
      == it.tank.plans
        .filter(plan => plan.sharing is not :private)
        .map(plan => Plan { ..plan, planned_hour: none })
    prove twin.announced()
      == twin.tank.plans
        .filter(plan => plan.sharing is not :private)
        .map(plan => Plan { ..plan, planned_hour: none })
    if it.announced().all_distinct(plan => plan.id) {
      are_listed_alike(it.announced(), twin.announced())
    }
  }
}

proof fn plans_are_shown_alike(one: Game, other: Game, player: Str) {
  require differ_only_in_secrets(one, other, player) and ids_tell_apart(one, other)

  claim every i, it in one.satellites {
    visible_plans(one, it, player) == visible_plans(other, other.satellites[i], player)
  } by {
    satellite_is_shown_alike(one, other, player, i)
  }
}

pub fn secrets_change_no_view(one: Game, other: Game, player: Str, instructor_name: Str) -> Bool {
  proved require differ_only_in_secrets(one, other, player) and ids_tell_apart(one, other)

  claim result

  proof plans_are_shown_alike(one, other, player)
  game_view(one, player, instructor_name) == game_view(other, player, instructor_name)
}

proof fn standings_are_alike(one: Game, other: Game, player: Str, past: [Encounter]) {
  require differ_only_in_secrets(one, other, player)

  claim if standings(one, player, past) returns ours {
    if standings(other, player, past) returns theirs { ours == theirs }
  }
}

// A report shows no more than the passes so far.
pub fn secrets_change_no_report(
  one: Game,
  other: Game,
  player: Str,
  after_hour: Hour,
  about: Str?,
) -> Bool fails nothing {
  proved require differ_only_in_secrets(one, other, player)

  claim result

  _ = secrets_change_no_warning(one, other)
  past = so_far(one)
  if past != so_far(other) { return true }  // Games whose pasts differ may be told apart.

  proof standings_are_alike(one, other, player, past)
  reply_or_refusal(() => report(one, player, after_hour, about))
    == reply_or_refusal(() => report(other, player, after_hour, about))
}

// Each of those passes shows only where its two satellites were then, and how far they had slid.
pub proof fn pass_shows_only_its_hour(
  a: Satellite,
  b: Satellite,
  twin_a: Satellite,
  twin_b: Satellite,
  pass: Pass,
) {
  require a.name == twin_a.name and flew_alike(a, twin_a, pass.hour)
  require b.name == twin_b.name and flew_alike(b, twin_b, pass.hour)

  claim encounter(a, b, pass) == encounter(twin_a, twin_b, pass)
}

proof fn fuel_is_shown_alike(one: Game, other: Game, player: Str, at: Size) {
  require differ_only_in_secrets(one, other, player) and at < one.satellites.size

  claim if visible_fuel(one, one.satellites[at], player) returns ours {
    if visible_fuel(other, other.satellites[at], player) returns theirs { ours == theirs }
  }

  satellite_is_tracked_without_secrets(one.satellites[at], other.satellites[at])
  permutation_sum(
    one.satellites[at].tank.shared(),
    other.satellites[at].tank.shared(),
    burn => burn.fuel,
  )
  filter_same(
    one.proposals,
    it => one.may_see_proposal(player, it),
    it => other.may_see_proposal(player, it),
  )
}

proof fn dodges_are_alike(one: Game, other: Game, player: Str, pass: Pass) {
  require differ_only_in_secrets(one, other, player)

  claim if dodges(one, player, pass) returns ours {
    if dodges(other, player, pass) returns theirs { ours == theirs }
  }

  if pass.a < one.satellites.size and pass.b < one.satellites.size {
    order_changes_no_warning(
      visible_tracking(one, one.satellites[pass.a], player),
      visible_tracking(one, one.satellites[pass.b], player),
      visible_tracking(other, other.satellites[pass.a], player),
      visible_tracking(other, other.satellites[pass.b], player),
      pass,
    )
    fuel_is_shown_alike(one, other, player, pass.a)
    fuel_is_shown_alike(one, other, player, pass.b)  // Each side's flag goes by its own fuel.
  }
}

proof fn pass_is_told_alike(one: Game, other: Game, player: Str, pass: Pass) {
  require differ_only_in_secrets(one, other, player) and ids_tell_apart(one, other)

  claim every i, it in one.satellites {
    burns_before(one, it, player, pass.hour)
      == burns_before(other, other.satellites[i], player, pass.hour)
  }

  claim every i, it in one.satellites {
    drops_before(it, pass.hour) == drops_before(other.satellites[i], pass.hour)
  }

  plans_are_shown_alike(one, other, player)
}

proof fn order_changes_no_forecast(one: [Tracked], other: [Tracked], pass: Pass) {
  claim if each_differs_only_in_burn_order(one, other) and pass.a < one.size and pass.b < one.size {
    if forecast_view(one[pass.a], one[pass.b], pass) returns ours {
      if forecast_view(other[pass.a], other[pass.b], pass) returns theirs { ours == theirs }
    }
  }

  if each_differs_only_in_burn_order(one, other) and pass.a < one.size and pass.b < one.size {
    order_changes_no_warning(one[pass.a], one[pass.b], other[pass.a], other[pass.b], pass)
    order_changes_no_prediction(one[pass.a], other[pass.a], pass.hour)
    order_changes_no_prediction(one[pass.b], other[pass.b], pass.hour)
  }
}

fn secrets_change_no_forecast(one: Game, other: Game, player: Str, pass: Pass) -> Bool {
  proved require differ_only_in_secrets(one, other, player)

  claim result

  (ours, theirs) = (forecasts(one, pass), forecasts(other, pass))
  proof game_is_tracked_without_secrets(one, other)
  proof order_changes_no_forecast(one.tracked(), other.tracked(), pass)
  proof sweeps_are_told_alike(one.sweeps, other.sweeps, pass)
  spec near = one.sweeps.filter(sweep => is_in_horizon(pass, sweep.hour))
  spec twin = other.sweeps.filter(sweep => is_in_horizon(pass, sweep.hour))
  prove every i in 0..ours.size { ours[i] == theirs[i] } by {
    order_changes_no_forecast(near[i].satellites, twin[i].satellites, pass)
  }

  ours == theirs and latest(one, pass) == latest(other, pass)
}

proof fn sweeps_are_told_alike(one: [Sweep], other: [Sweep], pass: Pass) {
  require one.size == other.size and every i, it in one {
    it.hour == other[i].hour and each_differs_only_in_burn_order(it.satellites, other[i].satellites)
  }

  spec ours = one.filter(sweep => is_in_horizon(pass, sweep.hour))
  spec theirs = other.filter(sweep => is_in_horizon(pass, sweep.hour))
  claim ours.size == theirs.size and every i, it in ours {
    each_differs_only_in_burn_order(it.satellites, theirs[i].satellites)
  }

  if one.size > 0 {
    sweeps_are_told_alike(one[..one.size - 1], other[..one.size - 1], pass)
  }
}

// A story shows no more than the passes so far and the player's own list of proposals do.
// `secrets_change_no_proposal` covers each item of that list.
pub fn secrets_change_no_story(
  one: Game,
  other: Game,
  player: Str,
  hour: Int,
  a: Str,
  b: Str,
) -> Bool fails nothing {
  proved require differ_only_in_secrets(one, other, player) and ids_tell_apart(one, other)

  claim result

  proof is_found_alike(one, other, a)
  proof is_found_alike(one, other, b)
  prove one.satellites.map(it => it.slot) == other.satellites.map(it => it.slot)
  if so_far(one) != so_far(other) { return true }
  if reply_or_refusal(() => proposal_views(one, player))
      != reply_or_refusal(() => proposal_views(other, player)) {
    return true
  }

  if reply_or_refusal(() => one.find_pass(hour, one.find(a), one.find(b))) is :replied(pass) {
    _ = secrets_change_no_forecast(one, other, player, pass)
    proof pass_is_told_alike(one, other, player, pass)
    proof dodges_are_alike(one, other, player, pass)
  }

  reply_or_refusal(() => story(one, player, hour, a, b))
    == reply_or_refusal(() => story(other, player, hour, a, b))
}
