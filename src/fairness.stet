// Proofs that warnings are fair and honest. None of this runs.
import ./burns { Burn, Plan, Units }
import ./changes { keeps_past, keeps_sweeps }
import ./dodges { dodges }
import ./game { Game }
import ./proposals { Proposal, Terms }
import ./refusal { Refusal }
import ./results { answer_key, encounter }
import ./satellite {
  Satellite, fired_burns_fix_past, flew_alike, open_prediction_is_within_margin,
  prediction_is_within_margin,
}
import ./stories { forecasts, latest, story }
import ./tracking { Tracked, are_alike, order_changes_no_prediction }
import ./tracks { Pass, Track }
import ./units { Hour }
import ./views { is_rival, proposal_view, report, visible_tracking }
import ./warnings { about, forecast, upcoming, warning }

// A refusal can give a secret away too, so the proofs compare those as well as replies.
pub type Outcome<T> = replied(T) | refused(Refusal)

pub fn outcome<T>(reply: fn() -> T fails Refusal) -> Outcome<T> {
  :replied(reply() catch refusal { return :refused(refusal) })
}

// The two may differ in where they really are, in their private plans, in when they made their
// shared ones and so in the order of those, and in their fuel and their operators.
spec fn look_alike(one: Satellite, other: Satellite) -> Bool {
  one.name == other.name
    and one.slot == other.slot
    and one.fix == other.fix
    and is_permutation(one.announced(), other.announced())
}

pub spec fn are_tracked_alike(one: Game, other: Game) -> Bool {
  one.tracks == other.tracks
    and one.hour == other.hour
    and one.satellites.size == other.satellites.size
    and every i in 0..one.satellites.size { look_alike(one.satellites[i], other.satellites[i]) }
}

pub proof fn is_tracked_alike(one: Satellite, other: Satellite) {
  require look_alike(one, other)

  claim one.tracked().is_like(other.tracked())

  prove one.tank.shared() == one.announced().map(plan => plan.burn)
  prove other.tank.shared() == other.announced().map(plan => plan.burn)

  permutation_map(one.announced(), other.announced(), plan => plan.burn)
}

pub proof fn order_changes_no_warning(
  a: Tracked,
  b: Tracked,
  twin_a: Tracked,
  twin_b: Tracked,
  pass: Pass,
) {
  require a.is_like(twin_a) and b.is_like(twin_b)

  claim if forecast(a, b, pass.hour) returns ours {
    if forecast(twin_a, twin_b, pass.hour) returns theirs { ours == theirs }
  }

  claim if warning(a, b, pass) returns ours {
    if warning(twin_a, twin_b, pass) returns theirs { ours == theirs }
  }
}

proof fn order_changes_no_rating(one: [Tracked], other: [Tracked]) {
  require are_alike(one, other)

  claim one.map(it => it.slot) == other.map(it => it.slot)
  claim every pass: Pass {
    if pass.a < one.size and pass.b < one.size {
      if warning(one[pass.a], one[pass.b], pass) returns ours {
        if warning(other[pass.a], other[pass.b], pass) returns theirs { ours == theirs }
      }
    }
  } by {
    order_changes_no_warning(one[pass.a], one[pass.b], other[pass.a], other[pass.b], pass)
  }
}

fn order_changes_no_list(tracks: [Track], one: [Tracked], other: [Tracked], now: Hour) -> Bool {
  proved require are_alike(one, other)

  claim result

  proof order_changes_no_rating(one, other)
  upcoming(tracks, one, now) == upcoming(tracks, other, now)
}

pub proof fn tracking_is_alike(one: Game, other: Game) {
  require are_tracked_alike(one, other)

  claim are_alike(one.tracked(), other.tracked())

  prove every i in 0..one.satellites.size {
    one.satellites[i].tracked().is_like(other.satellites[i].tracked())
  } by {
    is_tracked_alike(one.satellites[i], other.satellites[i])
  }
}

// Warnings use only tracking data and shared plans: two games that agree on those get the same
// ones.
pub fn secrets_change_no_warning(one: Game, other: Game) -> Bool {
  proved require are_tracked_alike(one, other)

  claim result

  proof tracking_is_alike(one, other)
  order_changes_no_list(one.tracks, one.tracked(), other.tracked(), one.hour)
    and one.warnings() == other.warnings()
}

pub proof fn is_found_alike(one: Game, other: Game, name: Str) {
  require are_tracked_alike(one, other)

  spec at = one.satellites.find_where(it => it.name == name)
  claim at == other.satellites.find_where(it => it.name == name)
  claim if at is some(i) {
    one.satellites[i].tracked().is_like(other.satellites[i].tracked())
  }

  if at is some(i) { is_tracked_alike(one.satellites[i], other.satellites[i]) }
}

// The same goes for every other prediction that players are sent, and for its refusals.
pub fn secrets_change_no_list(one: Game, other: Game, satellite: Str?) -> Bool fails nothing {
  proved require are_tracked_alike(one, other)

  claim result

  secrets_change_no_warning(one, other)
    and outcome(() => one.warnings_about(satellite))
      == outcome(() => other.warnings_about(satellite))
}

pub fn secrets_change_no_preview(one: Game, other: Game, satellite: Str, burn: Burn) -> Bool
    fails nothing {
  proved require are_tracked_alike(one, other)

  claim result

  proof tracking_is_alike(one, other)
  proof is_found_alike(one, other, satellite)
  if one.satellites.find_where(it => it.name == satellite) is some(at) {
    var ours = one.tracked(), theirs = other.tracked()
    ours[at].shared.push(burn)
    theirs[at].shared.push(burn)
    prove ours[at].is_like(theirs[at])
    if not order_changes_no_list(one.tracks, ours, theirs, one.hour) { return false }
  }

  outcome(() => one.preview(satellite, burn)) == outcome(() => other.preview(satellite, burn))
}

fn with_burn(take one: Tracked, take other: Tracked, burn: Burn?) -> (Tracked, Tracked) {
  claim if (old one).is_like(old other) { result.0.is_like(result.1) }

  if burn is some(added) {
    one.shared.push(added)
    other.shared.push(added)
  }

  (one, other)
}

pub fn secrets_change_no_proposal(one: Game, other: Game, proposal: Proposal) -> Bool
    fails nothing {
  proved require are_tracked_alike(one, other)

  claim result

  proof is_found_alike(one, other, proposal.terms.from)
  proof is_found_alike(one, other, proposal.terms.to)
  Terms { from, to, pass_hour, offer, ask, .. } = proposal.terms
  if one.satellites.find_where(it => it.name == from) is some(i)
      and one.satellites.find_where(it => it.name == to) is some(j) {
    (a, twin_a) = with_burn(one.satellites[i].tracked(), other.satellites[i].tracked(), offer)
    (b, twin_b) = with_burn(one.satellites[j].tracked(), other.satellites[j].tracked(), ask)
    proof order_changes_no_prediction(a, twin_a, pass_hour)
    proof order_changes_no_prediction(b, twin_b, pass_hour)
  }

  outcome(() => proposal_view(one, proposal)) == outcome(() => proposal_view(other, proposal))
}

pub fn secrets_change_no_new_threat(
  one: Game,
  other: Game,
  user: Str,
  after_hour: Hour,
  satellite: Str?,
) -> Bool fails nothing {
  proved require are_tracked_alike(one, other)

  claim result

  secrets_change_no_warning(one, other)
    and outcome(() => report(one, user, after_hour, satellite).new_threats)
      == outcome(() => report(other, user, after_hour, satellite).new_threats)
}

// A warning in one satellite's list is in the other's too, with the same numbers.
pub proof fn both_sides_get_the_same_warning(game: Game, mine: Text, theirs: Text) {
  claim every it in about(game.warnings(), mine) {
    if it.satellites.any(name => name == theirs) { about(game.warnings(), theirs).has(it) }
  }
}

// If neither side hides a burn or changes a plan, then a pass that turns out close is warned of as
// a threat, and a warning's true miss is within its uncertainty.
pub proof fn warning_is_honest(a: Satellite, b: Satellite, pass: Pass) {
  require a.hides_nothing() and b.hides_nothing()
  require a.fix.hour <= pass.hour and b.fix.hour <= pass.hour

  claim if warning(a.tracked(), b.tracked(), pass) is some(warned) {
    (warned.predicted_miss_m - encounter(a, b, pass).miss_m).abs() <= warned.uncertainty_m
  }

  claim if warning(a.tracked(), b.tracked(), pass) returns given {
    if encounter(a, b, pass) returns real {
      if real.miss_m < 500 { given is some(warned) and warned.status is not :cleared }
    }
  }

  prediction_is_within_margin(a, pass.hour)
  prediction_is_within_margin(b, pass.hour)
}

// Each sweep makes a pass less uncertain.
pub proof fn tracking_improves(
  a: Tracked,
  b: Tracked,
  later_a: Tracked,
  later_b: Tracked,
  at: Hour,
) {
  require a.fix.hour < later_a.fix.hour <= at and b.fix.hour < later_b.fix.hour <= at

  claim if forecast(a, b, at) returns earlier {
    if forecast(later_a, later_b, at) returns later { later.uncertainty_m < earlier.uncertainty_m }
  }
}

// After any write that the rules allow, each pass that had happened is reported just as it was.
pub fn seen_passes_stay(earlier: Game, later: Game) -> Bool {
  proved require earlier.stage is not :setting_up and keeps_past(earlier, later)

  claim succeeds and result

  prove earlier.satellites.map(it => it.slot) == later.satellites.map(it => it.slot)
  prove every k in 0..earlier.satellites.size {
    flew_alike(earlier.satellites[k], later.satellites[k], later.hour)
  } by {
    fired_burns_fix_past(earlier.satellites[k], later.satellites[k], later.hour)
  }

  (was, now) = (answer_key(earlier, earlier.instructor), answer_key(later, later.instructor))
  now.size == was.size and every i, seen in was { seen.hour > later.hour or now[i] == seen }
}

// Straight after a sweep, its forecast is the story's `now`, which has the numbers of the warning.
pub fn sweep_keeps_what_was_said(game: Game, pass: Pass) -> Bool {
  proved require game.has_just_recorded_sweep() and 1 <= pass.hour - game.hour <= 72

  claim result

  latest(game, pass) is some(now) and forecasts(game, pass).last() is some(last) and last == now
}

pub fn all_get_the_same_forecasts_and_drops(
  game: Game,
  me: Str,
  you: Str,
  hour: Int,
  a: Str,
  b: Str,
) -> Bool {
  claim if succeeds { result }

  (mine, yours) = (story(game, me, hour, a, b), story(game, you, hour, b, a))
  mine.forecasts == yours.forecasts and mine.now == yours.now and mine.dropped == yours.dropped
}

// After any write that the rules allow, a pass's forecasts begin with those that it had.
pub fn seen_forecasts_stay(earlier: Game, later: Game, pass: Pass) -> Bool {
  proved require keeps_sweeps(earlier, later)

  claim result

  (was, now) = (forecasts(earlier, pass), forecasts(later, pass))
  now.size >= was.size and now[..was.size] == was
}

// The chance that a preview of this burn gives the pass, which is 0 if it has no warning.
fn previewed_chance(game: Game, pass: Pass, name: Str, burn: Burn) -> Int {
  proved require pass.a < game.satellites.size and pass.b < game.satellites.size
  proved require pass.a != pass.b
    and every it in game.satellites { it.fix.hour < burn.hour <= pass.hour }

  spec first = game.satellites[pass.a]
  spec second = game.satellites[pass.b]
  claim result >= 0
  claim if forecast(first.tracked(), second.tracked(), pass.hour) returns planned {
    side = if name == first.name { 1 } else if name == second.name { -1 } else { 0 }
    (result == 0)
      == ((planned.gap_m + side * burn.slide(pass.hour)).abs() >= 200 + planned.uncertainty_m)
  }

  var a = game.satellites[pass.a].tracked(), b = game.satellites[pass.b].tracked()
  if name == a.name { a.shared.push(burn) } else if name == b.name { b.shared.push(burn) }
  warning(a, b, pass)?.collision_percent else 0
}

// Whether `later` is this game once every private burn that the user may see has been shared.
spec fn has_shared_all_seen(game: Game, later: Game, user: Str) -> Bool {
  later.satellites.size == game.satellites.size and every i, was in game.satellites {
    now = later.satellites[i]
    now.name == was.name
      and now.slot == was.slot
      and now.fix == was.fix
      and if is_rival(game, was, user) {
        now.tank.plans == was.tank.plans
      } else {
        now.tank.burns() == was.tank.burns()
          and every plan in now.tank.plans { plan.sharing is not :private }
      }
  }
}

proof fn sharing_shows_what_was_seen(game: Game, shared: Game, user: Str, at: Size) {
  require has_shared_all_seen(game, shared, user) and at < game.satellites.size

  claim visible_tracking(game, game.satellites[at], user) == shared.satellites[at].tracked()
}

// Once the private burns that I may see are shared, my dodge leaves no chance of a collision, and
// every smaller burn like it leaves some.
pub fn dodge_is_just_enough(
  game: Game,
  shared: Game,
  user: Str,
  pass: Pass,
  at: Size,
  less: Units,
) -> Bool {
  proved require pass.a != pass.b and every it in game.satellites { it.fix.hour <= game.hour }
  proved require has_shared_all_seen(game, shared, user)

  claim result

  dodge = dodges(game, user, pass).get(at) else return true
  proof sharing_shows_what_was_seen(game, shared, user, pass.a)
  proof sharing_shows_what_was_seen(game, shared, user, pass.b)
  burn = dodge.burn.value
  previewed_chance(shared, pass, dodge.satellite, burn) == 0
    and (less >= burn.fuel
      or previewed_chance(shared, pass, dodge.satellite, Burn { ..burn, fuel: less }) > 0)
}

// Whether neither side has a burn that's hidden from both this user and the radar.
spec fn knows_every_burn(game: Game, user: Str, pass: Pass) -> Bool {
  pass.a < pass.b < game.satellites.size
    and every it in [game.satellites[pass.a], game.satellites[pass.b]] {
      it.fix.hour <= game.hour and (not is_rival(game, it, user) or it.hides_nothing())
    }
}

proof fn seen_prediction_is_honest(game: Game, it: Satellite, user: Str, at: Hour) {
  require it.fix.hour <= at and (not is_rival(game, it, user) or it.hides_nothing())

  spec seen = visible_tracking(game, it, user)
  claim (seen.predict(at) - it.true_offset(at)).abs() <= seen.margin(at)

  open_prediction_is_within_margin(it, at)
  if it.hides_nothing() { prediction_is_within_margin(it, at) }
}

// A dodge never steers me into a collision, unless a rival hides a burn or a plan changes.
pub fn dodge_really_misses(game: Game, user: Str, pass: Pass, at: Size, take plan: Plan) -> Bool {
  proved require knows_every_burn(game, user, pass)

  claim if succeeds { result }

  dodge = dodges(game, user, pass).get(at) else return true
  proof seen_prediction_is_honest(game, game.satellites[pass.a], user, pass.hour)
  proof seen_prediction_is_honest(game, game.satellites[pass.b], user, pass.hour)
  plan.burn = dodge.burn.value
  var a = copy game.satellites[pass.a], b = copy game.satellites[pass.b]
  if dodge.satellite == a.name { a.schedule(plan, game.hour) } else { b.schedule(plan, game.hour) }
  encounter(a, b, pass).miss_m >= 200
}

// Nor am I left without one, while there's still time to avoid a collision.
pub fn collision_has_a_dodge(game: Game, user: Str, pass: Pass) -> Bool {
  proved require knows_every_burn(game, user, pass)
  proved require game.stage is :running(_) and 2 <= pass.hour - game.hour <= 72

  claim result

  (a, b) = (game.satellites[pass.a], game.satellites[pass.b])
  proof seen_prediction_is_honest(game, a, user, pass.hour)
  proof seen_prediction_is_honest(game, b, user, pass.hour)
  offered = dodges(game, user, pass)
  encounter(a, b, pass).miss_m >= 200
    or [a, b].all(it => it.operator is none or offered.any(dodge => dodge.satellite == it.name))
}

// My own dodge is refused for lack of fuel if it's flagged, and otherwise goes through.
pub fn flag_foretells_refusal(
  game: Game,
  user: Str,
  pass: Pass,
  at: Size,
  take plan: Plan,
) -> Bool {
  claim succeeds and result

  dodge = dodges(game, user, pass).get(at) else return true
  if not game.satellites[game.find(dodge.satellite)].is_operated_by(user) { return true }

  var after = copy game
  plan.burn = dodge.burn.value
  after.schedule(user, dodge.satellite, plan) catch refusal {
    return refusal is :not_enough_fuel and dodge.lacks_fuel == true
  }

  dodge.lacks_fuel is none
}
