// Burns, and the fuel that pays for them.
import json { Json }
import server/store
import ./refusal { Refusal }
import ./units { Hour }

// Each unit of fuel makes a satellite slide this many meters an hour, for the rest of the week. So
// an early burn does more than a late one, and goes on to change later passes.
const slide_per_unit = 10

// How many shared burns a satellite may cancel in a week.
const max_drops = 30

pub type Capacity = Int where 0 <= it <= 100
pub type Units = Int where 1 <= it <= 100
pub type Direction = ahead | behind

// A burn fires as its hour begins.
pub data Burn is Json { hour: Hour, direction: Direction, fuel: Units }

// The drift that it adds, in meters an hour.
pub fn Burn.drift(self) -> Int {
  match @direction {
    :ahead => slide_per_unit * @fuel
    :behind => -slide_per_unit * @fuel
  }
}

pub fn Burn.drift_by(self, at: Hour) -> Int {
  if at >= @hour { @drift() } else { 0 }
}

// How many meters ahead it has moved its satellite by hour `at`.
pub fn Burn.slide(self, at: Hour) -> Int {
  if at > @hour { @drift() * (at - @hour) } else { 0 }
}

pub fn total_slide(burns: [Burn], at: Hour) -> Int { burns.sum(burn => burn.slide(at)) }

// The fewest units that slide a satellite that far in that many hours.
pub fn fuel_to_slide(meters: Int, hours: Int) -> Int { meters.ceil_div(slide_per_unit * hours) }

// An `agreed` burn came from a proposal. It's shared, and binding.
pub type Sharing = private | shared | agreed

// A tank records the two hours. A plan that an earlier release saved may lack them.
pub data Plan {
  id: Text,
  burn: Burn,
  sharing: Sharing,
  planned_hour: Hour? = none,
  shared_hour: Hour? = none,  // when it was first shared or agreed
}

pub fn Plan.made_at(self, now: Hour) -> Plan {
  Plan { ..self, planned_hour: now, shared_hour: if @sharing is :private { none } else { now } }
}

// A plan that was canceled while shared. Everyone sees this, so it doesn't say when it was made.
pub data Dropped { id: Text, burn: Burn, shared_hour: Hour?, canceled_hour: Hour }

// A satellite's fuel. A plan commits its fuel at once, and stays in the list after it has fired.
pub type Tank {
  pub readonly capacity: Capacity,
  pub readonly plans: List<Plan> = [],
  pub readonly dropped: List<Dropped> = [],  // oldest first, without any from an earlier release
}
  // No more is ever spent or promised than the satellite started with.
  claim @plans.sum(plan => plan.burn.fuel) <= @capacity
  claim @dropped.size <= 30

pub Tank is store.Row

pub fn Tank.new(capacity: Capacity) -> Tank { Tank { capacity } }

pub fn Tank.burns(self) -> List<Burn> { @plans.map(plan => plan.burn) }

pub fn Tank.fired(self, now: Hour) -> List<Burn> { @burns().filter(burn => burn.hour <= now) }

// How many meters ahead all of its burns will have moved the satellite by hour `at`.
pub fn Tank.slide(self, at: Hour) -> Int { @plans.sum(plan => plan.burn.slide(at)) }

// The drift that they'll have added by then.
pub fn Tank.drift(self, at: Hour) -> Int { @plans.sum(plan => plan.burn.drift_by(at)) }

pub fn Tank.shared(self) -> List<Burn> {
  @plans.filter(plan => plan.sharing is not :private).map(plan => plan.burn)
}

// The fuel that's still on board, including what later burns will need.
pub fn Tank.remaining(self, now: Hour) -> Int { @capacity - @fired(now).sum(burn => burn.fuel) }

// The fuel that no plan needs. Some of it may be held for an open offer.
pub fn Tank.unplanned(self) -> Int {
  claim 0 <= result <= @capacity

  @capacity - @plans.sum(plan => plan.burn.fuel)
}

// `held` is the fuel that open offers hold, which a tank keeps no record of.
pub fn Tank.schedule(edit self, plan: Plan, now: Hour, held: Size = 0) {
  claim fails
    == (plan.burn.hour <= now
      or (old @plans).sum(it => it.burn.fuel) + held + plan.burn.fuel > @capacity)
  claim @plans == if succeeds { old @plans + [plan.made_at(now)] } else { old @plans }
  claim @capacity == old @capacity
  claim @fired(now) == (old self).fired(now)

  if plan.burn.hour <= now { fail Refusal.hour_has_come }
  if plan.burn.fuel > @unplanned() - held { fail Refusal.not_enough_fuel }
  @plans.push(plan.made_at(now))
}

fn Tank.find(self, id: Str) -> Size {
  @plans.find_where(plan => plan.id == id) else fail Refusal.no_such_burn
}

pub fn Tank.cancel(edit self, id: Str, now: Hour) {
  claim @capacity == old @capacity
  claim @fired(now) == (old self).fired(now)

  at = @find(id)
  if @plans[at].burn.hour <= now { fail Refusal.already_fired }
  if @plans[at].sharing is :agreed { fail Refusal.agreed_burn }
  if @plans[at].sharing is :shared and @dropped.size >= max_drops { fail Refusal.too_many_drops }

  plan = @plans.remove(at)
  if plan.sharing is :shared {
    @dropped.push(Dropped {
      id,
      burn: plan.burn,
      shared_hour: plan.shared_hour,
      canceled_hour: now,
    })
  }
}

// Owning up to a burn that has already fired is allowed, and corrects the warnings.
pub fn Tank.share(edit self, id: Str, now: Hour) {
  claim @capacity == old @capacity
  claim @burns() == (old self).burns()

  at = @find(id)
  if @plans[at].sharing is :private {
    @plans[at].sharing = :shared
    @plans[at].shared_hour = now
  }
}
