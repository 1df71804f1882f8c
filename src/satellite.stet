// A satellite, with its hidden true motion.
import server/store
import ./burns { Capacity, Plan, Tank }
import ./tracking { Fix, Noise, Tracked, max_drift_error, max_offset_error }
import ./tracks { Slot }
import ./units { Hour, Name }

pub type Offset = Int where -50_000 <= it <= 50_000
pub type Drift = Int where -100 <= it <= 100

// How a satellite really moves if it never burns: it starts `offset_m` ahead of its mark, and gains
// `drift_m_per_hour`. Both are negative for "behind".
pub data Truth { offset_m: Offset, drift_m_per_hour: Drift }

fn Truth.offset_at(self, at: Hour) -> Int { @offset_m + @drift_m_per_hour * at }

pub data Operator { id: Text, name: Text }

pub type Satellite {
  pub readonly name: Name,
  pub readonly operator: Operator?,  // Debris has none, so it never dodges.
  pub readonly slot: Slot,
  pub readonly tank: Tank,
  pub readonly fix: Fix,  // the latest
  truth: Truth,
}
  // The fix is never further from the truth than the radar's noise, whatever is done to the plans.
  claim -max_offset_error
    <= @fix.offset_m
      - @truth.offset_at(@fix.hour)
      - @tank.plans.sum(plan => plan.burn.slide(@fix.hour))
    <= max_offset_error
  claim -max_drift_error
    <= @fix.drift_m_per_hour
      - @truth.drift_m_per_hour
      - @tank.plans.sum(plan => plan.burn.drift_by(@fix.hour))
    <= max_drift_error

pub Satellite is store.Row

pub fn Satellite.new(
  take name: Name,
  take operator: Operator?,
  take slot: Slot,
  truth: Truth,
  fuel: Capacity,
  noise: Noise,
) -> Satellite {
  claim result.has_fix(0, noise)

  tank = Tank(fuel)
  Satellite { name, operator, slot, fix: measure(truth, tank, 0, noise), tank, truth }
}

fn measure(truth: Truth, tank: Tank, now: Hour, noise: Noise) -> Fix {
  Fix {
    hour: now,
    offset_m: truth.offset_at(now) + tank.slide(now) + noise.offset_m,
    drift_m_per_hour: truth.drift_m_per_hour + tank.drift(now) + noise.drift_m_per_hour,
  }
}

pub fn Satellite.sweep(edit self, now: Hour, noise: Noise) {
  claim @has_fix(now, noise)

  @fix = measure(@truth, @tank, now, noise)
}

pub spec fn Satellite.is_only_swept_from(self, was: Satellite) -> Bool {
  @name == was.name
    and @operator == was.operator
    and @slot == was.slot
    and @truth == was.truth
    and @tank == was.tank
}

// Whether the fix is for that hour, and is out by all of that noise, in position and in speed.
pub spec fn Satellite.has_fix(self, hour: Hour, noise: Noise) -> Bool {
  @fix.hour == hour
    and @fix.offset_m == @true_offset(hour) + noise.offset_m
    and @fix.drift_m_per_hour
      == @truth.drift_m_per_hour + @tank.drift(hour) + noise.drift_m_per_hour
}

pub fn Satellite.schedule(edit self, plan: Plan, now: Hour, held: Size = 0) {
  require @fix.hour <= now

  claim succeeds == (plan.burn.hour > now and plan.burn.fuel <= (old @tank).unplanned() - held)
  claim @tank.plans
    == if succeeds { old @tank.plans + [plan.made_at(now)] } else { old @tank.plans }
  claim @announced()
    == if succeeds and plan.sharing is not :private {
      (old self).announced() + [Plan { ..plan, planned_hour: none, shared_hour: now }]
    } else {
      (old self).announced()
    }

  claim @name == old @name and @tank.capacity == old @tank.capacity

  // A pass that has happened keeps its true distance.
  claim every at: Hour {
    if at <= now { @true_offset(at) == (old self).true_offset(at) }
  }

  @tank.schedule(plan, now, held)
}

pub fn Satellite.cancel(edit self, burn_id: Str, now: Hour) {
  require @fix.hour <= now

  claim every at: Hour {
    if at <= now { @true_offset(at) == (old self).true_offset(at) }
  }

  @tank.cancel(burn_id, now)
}

pub fn Satellite.share(edit self, burn_id: Str, now: Hour) {
  claim every at: Hour { @true_offset(at) == (old self).true_offset(at) }

  @tank.share(burn_id, now)
}

pub fn Satellite.tracked(self) -> Tracked {
  Tracked { name: @name, slot: @slot, fix: @fix, shared: @tank.shared() }
}

// The same, if all of its burns were shared. package.stet keeps this from every module but
// visibility.stet.
pub fn Satellite.tracked_openly(self) -> Tracked { Tracked { ..@tracked(), shared: @tank.burns() } }

pub fn Satellite.is_operated_by(self, user: Str) -> Bool {
  @operator is some(operator) and operator.id == user
}

// Whether all that the instructor chose for the two is the same, including their true motion.
pub fn Satellite.was_placed_like(self, other: Satellite) -> Bool {
  @name == other.name
    and @operator == other.operator
    and @slot == other.slot
    and @truth == other.truth
    and @tank.capacity == other.tank.capacity
}

// How many meters ahead of its mark it really is at hour `at`, if its plans don't change.
// package.stet keeps this from every module but results.stet.
pub fn Satellite.true_offset(self, at: Hour) -> Int { @truth.offset_at(at) + @tank.slide(at) }

// The plans that everyone has been told of. That doesn't include when each was made.
pub spec fn Satellite.announced(self) -> [Plan] {
  @tank.plans
    .filter(plan => plan.sharing is :shared or plan.sharing is :agreed)
    .map(plan => Plan { ..plan, planned_hour: none })
}

// Whether the service knows of every burn: each was shared, or had fired before the latest fix.
pub spec fn Satellite.hides_nothing(self) -> Bool {
  every plan in @tank.plans { plan.sharing is not :private or plan.burn.hour <= @fix.hour }
}

pub proof fn prediction_is_within_margin(satellite: Satellite, at: Hour) {
  require satellite.hides_nothing() and satellite.fix.hour <= at

  claim (satellite.tracked().predict(at) - satellite.true_offset(at)).abs()
    <= satellite.tracked().margin(at)

  open_prediction_is_within_margin(satellite, at)
  unmeasured_burns_are_shared(satellite.tank.plans, satellite.fix.hour)
}

proof fn unmeasured_burns_are_shared(plans: [Plan], fixed: Hour) {
  require every plan in plans { plan.sharing is not :private or plan.burn.hour <= fixed }

  claim plans.map(plan => plan.burn).filter(burn => burn.hour > fixed)
    == plans
      .filter(plan => plan.sharing is not :private)
      .map(plan => plan.burn)
      .filter(burn => burn.hour > fixed)

  if plans.size > 0 { unmeasured_burns_are_shared(plans[..plans.size - 1], fixed) }
}

// Someone who may see all of its burns can predict it as well, whatever it hides from the others.
pub proof fn open_prediction_is_within_margin(satellite: Satellite, at: Hour) {
  require satellite.fix.hour <= at

  claim (satellite.tracked_openly().predict(at) - satellite.true_offset(at)).abs()
    <= satellite.tracked_openly().margin(at)

  Satellite { fix, truth, tank, .. } = satellite
  slide_splits_at_fix(tank.plans, fix.hour, at)
  error_builds_up(
    fix.drift_m_per_hour,
    truth.drift_m_per_hour,
    tank.plans.sum(plan => plan.burn.drift_by(fix.hour)),
    fix.hour,
    at,
  )
}

proof fn error_builds_up(measured: Int, natural: Int, burned: Int, fixed: Hour, at: Hour) {
  require fixed <= at and (measured - natural - burned).abs() <= max_drift_error

  claim (measured * (at - fixed) - (natural * at - natural * fixed) - burned * (at - fixed)).abs()
    <= max_drift_error * (at - fixed)
}

// A slide is what the fix saw of it, plus the drift that the fix saw, plus the later burns.
proof fn slide_splits_at_fix(plans: [Plan], fixed: Hour, at: Hour) {
  require fixed <= at

  claim plans.sum(plan => plan.burn.slide(at))
    == plans.sum(plan => plan.burn.slide(fixed))
      + plans.sum(plan => plan.burn.drift_by(fixed)) * (at - fixed)
      + plans.map(plan => plan.burn).filter(burn => burn.hour > fixed).sum(burn => burn.slide(at))

  if plans.size > 0 { slide_splits_at_fix(plans[..plans.size - 1], fixed, at) }
}

pub spec fn flew_alike(one: Satellite, other: Satellite, until: Hour) -> Bool {
  every at: Hour {
    if at <= until {
      one.tank.slide(at) == other.tank.slide(at) and one.true_offset(at) == other.true_offset(at)
    }
  }
}

// Where a satellite was at any hour so far is decided by its placing and the burns that have fired.
pub proof fn fired_burns_fix_past(was: Satellite, now: Satellite, hour: Hour) {
  require now.was_placed_like(was) and now.tank.fired(hour) == was.tank.fired(hour)

  claim flew_alike(was, now, hour)

  only_fired_burns_slide(was.tank.plans, hour)
  only_fired_burns_slide(now.tank.plans, hour)
}

proof fn only_fired_burns_slide(plans: [Plan], hour: Hour) {
  claim every at: Hour {
    if at <= hour {
      plans.sum(plan => plan.burn.slide(at))
        == plans
          .map(plan => plan.burn)
          .filter(burn => burn.hour <= hour)
          .sum(burn => burn.slide(at))
    }
  }
}
