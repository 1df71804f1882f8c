// How one write may change a game. `State.rules` holds every route and job to these. They keep
// their own helpers, so that a slip in a move doesn't change its rule too.
import ./burns { Dropped, Plan, Tank }
import ./game { Game }
import ./proposals { Proposal }
import ./satellite { Satellite }
import ./units { Hour }

// A write leaves a running game at the hour that the clock says, however late its job is. Only the
// instructor takes it further, and nobody puts an hour off.
pub fn keeps_time(earlier: Game, later: Game, user: Str, now: Moment) -> Bool {
  :running(was_due) = earlier.stage else return true
  hour_length = Duration.from_seconds(earlier.seconds_per_hour)
  hours_on = later.hour - earlier.hour
  on_time = was_due + hour_length * hours_on
  is_instructor = user == earlier.instructor

  later.seconds_per_hour == earlier.seconds_per_hour
    and (is_instructor or hours_on == 0 or was_due + hour_length * (hours_on - 1) <= now)
    and (later.stage is not :running(due)
      or (now < due and (due == on_time or (is_instructor and due < on_time))))
}

// Once the week has started, time only goes forward, and all that decided a pass so far is fixed:
// the tracks, the satellites and the burns that have fired, even in the hours that this write
// begins.
pub fn keeps_past(earlier: Game, later: Game) -> Bool {
  if earlier.stage is :setting_up { return true }

  later.stage is not :setting_up
    and later.hour >= earlier.hour
    and later.tracks == earlier.tracks
    and later.satellites.size == earlier.satellites.size
    and every k, was in earlier.satellites {
      now = later.satellites[k]
      now.was_placed_like(was) and now.tank.fired(later.hour) == was.tank.fired(later.hour)
    }
}

// Forecasts are worked out from the recorded sweeps. So none of those changes or goes, and none is
// added for an hour that had already begun.
pub fn keeps_sweeps(earlier: Game, later: Game) -> Bool {
  later.sweeps.size >= earlier.sweeps.size
    and later.sweeps[..earlier.sweeps.size] == earlier.sweeps
    and every i in earlier.sweeps.size..later.sweeps.size {
      earlier.stage is :setting_up or later.sweeps[i].hour > earlier.hour
    }
}

// A shared burn stands as it was, or goes on record as dropped in that hour. Nothing else goes on
// that record, and nothing on it changes.
pub fn keeps_shared_burns(earlier: Game, later: Game) -> Bool {
  if earlier.stage is :setting_up { return true }

  later.satellites.size == earlier.satellites.size and every k, was in earlier.satellites {
    accounts_for_shared(was.tank, later.satellites[k].tank, later.hour)
  }
}

fn accounts_for_shared(was: Tank, now: Tank, hour: Hour) -> Bool {
  if now == was { return true }
  if now.dropped.size < was.dropped.size { return false }

  added = now.dropped[was.dropped.size..]
  none_vanished = was.plans.all(plan => {
    plan.sharing is :private or now.plans.has(plan) or added.any(it => is_drop_of(it, plan, hour))
  })

  now.dropped[..was.dropped.size] == was.dropped
    and none_vanished
    and added.all(it => was.plans.any(plan => is_drop_of(it, plan, hour)))
}

fn is_drop_of(drop: Dropped, plan: Plan, hour: Hour) -> Bool {
  plan.sharing is :shared
    and drop.id == plan.id
    and drop.burn == plan.burn
    and drop.shared_hour == plan.shared_hour
    and drop.canceled_hour == hour
}

// A satellite's plans are changed only by its operator, or by the acceptance of a proposal, and
// only its operator proposes for it.
pub fn is_steered_by_operators(earlier: Game, later: Game, user: Str) -> Bool {
  if earlier.stage is :setting_up {
    return later.proposals.is_empty()
      and later.satellites.all(it => it.tank.plans.is_empty() or earlier.satellites.has(it))
  }

  if not has_same_sizes(earlier, later) { return false }

  are_steered = every k, was in earlier.satellites {
    now = later.satellites[k]
    was.is_operated_by(user)
      or now.tank.plans == was.tank.plans
      or any i, proposal in earlier.proposals {
        is_accepted_now(proposal, later.proposals[i])
          and has_gained_its_side(was, now, proposal, later.hour)
      }
  }

  are_steered and every i in earlier.proposals.size..later.proposals.size {
    later.proposals[i].answer is none and operates(earlier, user, later.proposals[i].terms.from)
  }
}

// A proposal's terms never change, and once it's closed, nor does its answer. Only its receiver
// accepts it, which schedules both of its burns. No agreed burn comes, goes or changes otherwise.
pub fn keeps_agreements(earlier: Game, later: Game, user: Str) -> Bool {
  if earlier.stage is :setting_up { return true }
  if not has_same_sizes(earlier, later) { return false }

  are_honored = every i, was in earlier.proposals {
    now = later.proposals[i]
    now.id == was.id
      and now.terms == was.terms
      and (now.answer == was.answer or was.status(earlier.hour) is :open)
      and (not is_accepted_now(was, now) or is_carried_out(earlier, later, was, user))
  }

  is_any_accepted = any i, was in earlier.proposals { is_accepted_now(was, later.proposals[i]) }
  are_honored
    and (is_any_accepted
      or every k, was in earlier.satellites { agreed(later.satellites[k]) == agreed(was) })
}

// A write catches the game up before it makes a move, and the rule compares across both.
pub proof fn catching_up_keeps_agreements(saved: Game, caught_up: Game, later: Game, user: Str) {
  require caught_up.has_only_flown_on_from(saved)

  claim if keeps_agreements(caught_up, later, user) { keeps_agreements(saved, later, user) }
}

fn is_carried_out(earlier: Game, later: Game, proposal: Proposal, user: Str) -> Bool {
  operates(earlier, user, proposal.terms.to)
    and later.satellites.size == earlier.satellites.size
    and every k, was in earlier.satellites {
      has_gained_its_side(was, later.satellites[k], proposal, later.hour)
    }
}

// After the start, no satellite comes or goes, and no proposal goes.
fn has_same_sizes(earlier: Game, later: Game) -> Bool {
  later.satellites.size == earlier.satellites.size
    and later.proposals.size >= earlier.proposals.size
}

fn is_accepted_now(was: Proposal, now: Proposal) -> Bool {
  now.answer == :accepted and was.answer != :accepted
}

fn operates(game: Game, user: Str, satellite: Str) -> Bool {
  game.satellites.any(it => it.name == satellite and it.is_operated_by(user))
}

fn agreed(satellite: Satellite) -> List<Plan> {
  satellite.tank.plans.filter(plan => plan.sharing is :agreed)
}

// Whether the satellite has its own burn of the proposal, if it has one, and is otherwise
// unchanged.
fn has_gained_its_side(was: Satellite, now: Satellite, proposal: Proposal, hour: Hour) -> Bool {
  Proposal { id, terms, .. } = proposal
  side = if was.name == terms.from {
    terms.offer
  } else if was.name == terms.to {
    terms.ask
  } else {
    none
  }

  burn = side else return now.tank.plans == was.tank.plans
  gained = Plan { id, burn, sharing: :agreed, planned_hour: hour, shared_hour: hour }
  now.tank.plans == was.tank.plans + [gained]
}
