// Proofs that warnings are fair and honest. None of this runs.
import ./burns { Burn, Plan, Units }
import ./changes { keeps_past, keeps_sweeps }
import ./dodges { dodges }
import ./game { Game }
import ./proposals { Proposal, Terms }
import ./refusal { Refusal }
import ./results { answer_key, encounter }
import ./satellite {
  Satellite, fired_burns_fix_past, flew_alike, open_prediction_is_within_margin,
  prediction_is_within_margin,
}
import ./stories { forecasts, latest, story }
import ./tracking { Tracked, are_alike, order_changes_no_prediction }
import ./tracks { Pass, Track }
import ./units { Hour }
import ./views { is_rival, proposal_view, report, visible_tracking }
import ./warnings { about, forecast, upcoming, warning }

// A refusal can give a secret away too, so the proofs compare those as well as replies.
pub type Outcome<T> = replied(T) | refused(Refusal)

pub fn outcome<T>(reply: fn() -> T fails Refusal) -> Outcome<T> {
  :replied(reply() catch refusal { return :refused(refusal) })
}

// The two may differ in where they really are, in their private plans, in when they made their
// shared ones and so in the order of those, and in their fuel and their operators.
spec fn look_alike(one: Satellite, other: Satellite) -> Bool {
  one.name == other.name
    and one.slot == other.slot
    and one.fix == other.fix
    and is_permutation(one.announced(), other.announced())
}

pub spec fn are_tracked_alike(one: Game, other: Game) -> Bool {
  one.tracks == other.tracks
    and one.hour == other.hour
    and one.satellites.size == other.satellites.size
    and every i in 0..one.satellites.size { look_alike(one.satellites[i], other.satellites[i]) }
}

pub proof fn is_tracked_alike(one: Satellite, other: Satellite) {
  require look_alike(one, other)

  claim one.tracked().is_like(other.tracked())

  prove one.tank.shared() == one.announced().map(plan => plan.burn)
  prove other.tank.shared() == other.announced().map(plan => plan.burn)

  permutation_map(one.announced(), other.announced(), plan => plan.burn)
}

pub proof fn order_changes_no_warning(
  a: Tracked,
  b: Tracked,
  twin_a: Tracked,
  twin_b: Tracked,
  pass: Pass,
) {
  require a.is_like(twin_a) and b.is_like(twin_b)

  claim if forecast(a, b, pass.hour) returns ours {
    if forecast(twin_a, twin_b, pass.hour) returns theirs { ours == theirs }
  }

  claim if warning(a, b, pass) returns ours {
    if warning(twin_a, twin_b, pass) returns theirs { ours == theirs }
  }
}

proof fn order_changes_no_rating(one: [Tracked], other: [Tracked]) {
  require are_alike(one, other)

  claim one.map(it => it.slot) == other.map(it => it.slot)
  claim every pass: Pass {
    if pass.a < one.size and pass.b < one.size {
      if warning(one[pass.a], one[pass.b], pass) returns ours {
        if warning(other[pass.a], other[pass.b], pass) returns theirs { ours == theirs }
      }
    }
  } by {
    order_changes_no_warning(one[pass.a], one[pass.b], other[pass.a], other[pass.b], pass)
  }
}

fn order_changes_no_list(tracks: [Track], one: [Tracked], other: [Tracked], now: Hour) -> Bool {
  proved require are_alike(one, other)

  claim result

  proof order_changes_no_rating(one, other)
  upcoming(tracks, one, now) == upcoming(tracks, other, now)
}

pub proof fn tracking_is_alike(one: Game, other: Game) {
  require are_tracked_alike(one, other)

  claim are_alike(one.tracked(), other.tracked())

  prove every i in 0..one.satellites.size {
    one.satellites[i].tracked().is_like(other.satellites[i].tracked())
  } by {
    is_tracked_alike(one.satellites[i], other.satellites[i])
  }
}

// Warnings use only tracking data and shared plans: two games that agree on those get the same
// ones.
pub fn secrets_change_no_warning(one: Game, other: Game) -> Bool {
  proved require are_tracked_alike(one, other)

  claim result

  proof tracking_is_alike(one, other)
  order_changes_no_list(one.tracks, one.tracked(), other.tracked(), one.hour)
    and one.warnings() == other.warnings()
}

pub proof fn is_found_alike(one: Game, other: Game, name: Str) {
  require are_tracked_alike(one, other)

  spec at = one.satellites.find_where(it => it.name == name)
  claim at == other.satellites.find_where(it => it.name == name)
  claim if at is some(i) {
    one.satellites[i].tracked().is_like(other.satellites[i].tracked())
  }

  if at is some(i) { is_tracked_alike(one.satellites[i], other.satellites[i]) }
}

// The same goes for every other prediction that players are sent, and for its refusals.
pub fn secrets_change_no_list(one: Game, other: Game, satellite: Str?) -> Bool fails nothing {
  proved require are_tracked_alike(one, other)

  claim result

  secrets_change_no_warning(one, other)
    and outcome(() => one.warnings_about(satellite))
      == outcome(() => other.warnings_about(satellite))
}

pub fn secrets_change_no_preview(one: Game, other: Game, satellite: Str, burn: Burn) -> Bool
    fails nothing {
  proved require are_tracked_alike(one, other)

  claim result

  proof tracking_is_alike(one, other)
  proof is_found_alike(one, other, satellite)
  if one.satellites.find_where(it => it.name == satellite) is some(at) {
    var ours = one.tracked(), theirs = other.tracked()
    ours[at].shared.push(burn)
    theirs[at].shared.push(burn)
    prove ours[at].is_like(theirs[at])
    if not order_changes_no_list(one.tracks, ours, theirs, one.hour) { return false }
  }

  outcome(() => one.preview(satellite, burn)) == outcome(() => other.preview(satellite, burn))
}

fn with_burn(take one: Tracked, take other: Tracked, burn: Burn?) -> (Tracked, Tracked) {
  claim if (old one).is_like(old other) { result.0.is_like(result.1) }

  if burn is some(added) {
    one.shared.push(added)
    other.shared.push(added)
  }

  (one, other)
}

pub fn secrets_change_no_proposal(one: Game, other: Game, proposal: Proposal) -> Bool
    fails nothing {
  proved require are_tracked_alike(one, other)

  claim result

  proof is_found_alike(one, other, proposal.terms.from)
  proof is_found_alike(one, other, proposal.terms.to)
  Terms { from, to, pass_hour, offer, ask, .. } = proposal.terms
  if one.satellites.find_where(it => it.name == from) is some(i)
      and one.satellites.find_where(it => it.name == to) is some(j) {
    (a, twin_a) = with_burn(one.satellites[i].tracked(), other.satellites[i].tracked(), offer)
    (b, twin_b) = with_burn(one.satellites[j].tracked(), other.satellites[j].tracked(), ask)
    proof order_changes_no_prediction(a, twin_a, pass_hour)
    proof order_changes_no_prediction(b, twin_b, pass_hour)
  }

  outcome(() => proposal_view(one, proposal)) == outcome(() => proposal_view(other, proposal))
}

pub fn secrets_change_no_new_threat(
  one: Game,
  other: Game,
  user: Str,
  after_hour: Hour,
  satellite: Str?,
) -> Bool fails nothing {
  proved require are_tracked_alike(one, other)

  claim result

  secrets_change_no_warning(one, other)
    and outcome(() => report(one, user, after_hour, satellite).new_threats)
      == outcome(() => report(other, user, after_hour, satellite).new_threats)
}
