// One training week. Nothing here uses a port: the routes pass in the time, the noise and the ids.
part negotiating, upgrading

import random { Rng }
import server/store
import ./burns { Burn, Plan }
import ./changes
import ./proposals { Proposal, Terms, after_accepting, offered }
import ./refusal { Refusal }
import ./satellite { Satellite }
import ./tracking { Sweep, Tracked, draw_noise, sweep_hours }
import ./tracks { Pass, Tracks, check_layout, passes }
import ./units { Hour, week_hours }
import ./warnings { Prediction, Warning, about, prediction, upcoming }

const max_satellites = 30
const max_passes = 2_000

pub type Title = Text where 1 <= it.char_count() <= 80

// How many real seconds a game's hour lasts.
pub type Pace = Int where 1 <= it <= 86_400

// A running game holds the real time at which its next hour begins.
pub type Stage = setting_up | running(Moment) | over

pub type Game {
  pub readonly title: Title,
  pub readonly instructor: Text,  // a member's id
  pub readonly tracks: Tracks,
  pub readonly satellites: List<Satellite> = [],
  pub readonly seconds_per_hour: Pace,
  pub readonly stage: Stage = :setting_up,
  pub readonly hour: Hour = 0,
  pub readonly proposals: List<Proposal> = [],
  pub readonly sweeps: List<Sweep> = [],  // oldest first, without any that an earlier release made
}
  claim (@stage is :over) == (@hour == week_hours)
  claim if @stage is :setting_up { @proposals.is_empty() }
  // allow(slow-guard): A game has at most 30 satellites.
  claim every i in 0..@satellites.size {
    every j in 0..i { @satellites[i].name != @satellites[j].name }
  }
  claim every proposal in @proposals { proposal.terms.from != proposal.terms.to }
  // Plans and open offers never add up to more than a satellite started with.
  // allow(slow-guard): Each satellite makes at most 30 proposals.
  claim every satellite in @satellites {
    satellite.tank.plans.sum(plan => plan.burn.fuel)
        + @proposals.sum(it => it.holds(satellite.name, @hour))
      <= satellite.tank.capacity
  }

pub fn Game.new(
  take title: Title,
  instructor: Str,
  take tracks: Tracks,
  seconds_per_hour: Pace,
) -> Game {
  check_layout(tracks)
  Game { title, instructor, tracks, seconds_per_hour }
}

pub fn Game.includes(self, user: Str) -> Bool {
  @instructor == user or @satellites.any(satellite => satellite.is_operated_by(user))
}

pub fn Game.check_instructor(self, user: Str) {
  if @instructor != user { fail Refusal.not_the_instructor }
}

fn Game.check_setting_up(self) {
  if @stage is not :setting_up { fail Refusal.already_started }
}

fn Game.check_running(self) {
  match @stage {
    :setting_up => fail Refusal.not_started
    :running(_) => {}
    :over => fail Refusal.week_is_over
  }
}

// The position of a satellite in the game's list.
pub fn Game.find(self, name: Str) -> Size {
  claim if succeeds {
    result < @satellites.size and @satellites[result].name == name
  }

  @satellites.find_where(satellite => satellite.name == name) else fail Refusal.no_such_satellite
}

pub fn Game.passes(self) -> List<Pass> { passes(@tracks, @satellites.map(it => it.slot)) }

// The pass of the satellites at those two positions, in either order.
pub fn Game.find_pass(self, hour: Int, one: Size, other: Size) -> Pass {
  if one == other { fail Refusal.no_such_pass }

  pair = (min(one, other), max(one, other))
  @passes().first_where(it => it.hour == hour and (it.a, it.b) == pair)
    else fail Refusal.no_such_pass
}

pub fn Game.place(edit self, user: Str, take new: Satellite) {
  @check_instructor(user)
  @check_setting_up()
  if new.is_operated_by(@instructor) { fail Refusal.instructor_cannot_play }

  track = @tracks.first_where(it => it.name == new.slot.track) else fail Refusal.no_such_track
  if new.slot.mark >= track.lap_hours { fail Refusal.mark_off_track }
  if @satellites.any(it => it.name == new.name) { fail Refusal.name_taken }
  if @satellites.any(it => it.slot == new.slot) { fail Refusal.mark_taken }
  if @satellites.size >= max_satellites { fail Refusal.too_many_satellites }

  slots = @satellites.map(it => it.slot) + [new.slot]
  if passes(@tracks, slots).size > max_passes { fail Refusal.too_many_passes }
  @satellites.push(new)
}

pub fn Game.remove(edit self, user: Str, name: Str) {
  @check_instructor(user)
  @check_setting_up()
  _ = @satellites.remove(@find(name))
}

pub fn Game.next_hour_at(self) -> Moment? {
  if @stage is :running(due) { due } else { none }
}

pub fn Game.start(edit self, user: Str, now: Moment) {
  claim if succeeds { @has_just_recorded_sweep() }

  @check_instructor(user)
  @check_setting_up()
  @stage = :running(now + Duration.from_seconds(@seconds_per_hour))
  @sweeps.push(Sweep { hour: @hour, satellites: @tracked() })
}

pub spec fn Game.has_just_recorded_sweep(self) -> Bool {
  @sweeps.last() is some(sweep) and sweep.hour == @hour and sweep.satellites == @tracked()
}

// Begins every hour that's due. Each counts as having begun on time, however late this is called.
pub fn Game.catch_up(edit self, now: Moment, edit rng: Rng) {
  claim @has_only_flown_on_from(old self) and @is_on_time_from(old self, now)
  claim @stage is not :running(due) or now < due

  while @stage is :running(due) and due <= now {
    invariant @has_only_flown_on_from(old self) and @is_on_time_from(old self, now)

    @begin_next_hour(due, edit rng)
  }
}

// Whether only the clock and the tracking data have changed.
pub spec fn Game.has_only_flown_on_from(self, was: Game) -> Bool {
  @hour >= was.hour
    and (@stage is :setting_up) == (was.stage is :setting_up)
    and @instructor == was.instructor
    and @tracks == was.tracks
    and @seconds_per_hour == was.seconds_per_hour
    and @proposals == was.proposals
    and changes.keeps_sweeps(was, self)
    and @satellites.size == was.satellites.size
    and every k, it in was.satellites { @satellites[k].is_only_swept_from(it) }
}

// Whether each hour since `was` began when it was due, and by `now`.
spec fn Game.is_on_time_from(self, was: Game, now: Moment) -> Bool {
  :running(was_due) = was.stage else return identical(self, was)
  hour_length = Duration.from_seconds(was.seconds_per_hour)
  hours_on = @hour - was.hour
  (hours_on == 0 or was_due + hour_length * (hours_on - 1) <= now)
    and (@stage is not :running(due) or due == was_due + hour_length * hours_on)
}

// Lets a class move on without waiting. The hour that it reaches lasts its full length.
pub fn Game.skip(edit self, user: Str, to_hour: Hour, now: Moment, edit rng: Rng) {
  claim @has_only_flown_on_from(old self)

  @check_instructor(user)
  @check_running()
  if to_hour <= @hour { fail Refusal.hour_has_come }
  while @hour < to_hour {
    invariant @has_only_flown_on_from(old self)
    invariant @hour == old @hour
      or @stage is not :running(due)
      or due == now + Duration.from_seconds(@seconds_per_hour)

    @begin_next_hour(now, edit rng)
  }
}

fn Game.begin_next_hour(edit self, began: Moment, edit rng: Rng) {
  require @hour < week_hours

  claim if @hour % 6 == 0 { @has_just_recorded_sweep() }

  @hour += 1
  @stage = if @hour == week_hours {
    :over
  } else {
    :running(began + Duration.from_seconds(@seconds_per_hour))
  }

  if @hour % sweep_hours == 0 {
    for edit satellite in @satellites { satellite.sweep(@hour, draw_noise(edit rng)) }
    @sweeps.push(Sweep { hour: @hour, satellites: @tracked() })
  }
}

// The position of a satellite that this user may steer now.
fn Game.find_own(self, user: Str, name: Str) -> Size {
  claim if succeeds {
    result < @satellites.size and @satellites[result].name == name
  }

  at = @find(name)
  if not @satellites[at].is_operated_by(user) { fail Refusal.not_your_satellite }
  @check_running()
  at
}

// The fuel that neither a plan nor an open offer needs.
pub fn Game.uncommitted(self, satellite: Satellite) -> Int {
  claim result
    == satellite.tank.capacity
      - satellite.tank.plans.sum(plan => plan.burn.fuel)
      - @proposals.sum(it => it.holds(satellite.name, @hour))

  satellite.tank.unplanned() - offered(@proposals, satellite.name, @hour)
}

pub fn Game.schedule(edit self, user: Str, name: Str, plan: Plan) {
  // While the week runs, an operator's burn is refused exactly if it's late or short of fuel.
  claim every it in old @satellites {
    if it.name == name and it.is_operated_by(user) and @stage is :running(_) {
      committed = it.tank.plans.sum(planned => planned.burn.fuel)
        + @proposals.sum(proposal => proposal.holds(it.name, @hour))
      fails == (plan.burn.hour <= @hour or committed + plan.burn.fuel > it.tank.capacity)
    }
  }

  claim if plan.sharing is not :agreed { changes.keeps_agreements(old self, self, user) }

  at = @find_own(user, name)
  @satellites[at].schedule(plan, @hour, held: offered(@proposals, name, @hour))
}

pub fn Game.cancel(edit self, user: Str, name: Str, burn_id: Str) {
  claim changes.keeps_agreements(old self, self, user)

  at = @find_own(user, name)
  @satellites[at].cancel(burn_id, @hour)
}

pub fn Game.share(edit self, user: Str, name: Str, burn_id: Str) {
  at = @find_own(user, name)
  @satellites[at].share(burn_id, @hour)
}

pub fn Game.tracked(self) -> List<Tracked> { @satellites.map(satellite => satellite.tracked()) }

pub fn Game.warnings(self) -> List<Warning> { upcoming(@tracks, @tracked(), @hour) }

// One satellite's warnings, or everyone's if no name is given.
pub fn Game.warnings_about(self, satellite: Str?) -> List<Warning> {
  claim if succeeds {
    result == if satellite is some(wanted) { about(@warnings(), wanted) } else { @warnings() }
  }

  name = satellite else return @warnings()
  _ = @find(name)
  about(@warnings(), name)
}

// A satellite's warnings as they'd be if it shared this burn too. It uses nothing secret, so a
// player may try it on a rival's satellite, and it doesn't look at the fuel.
pub fn Game.preview(self, name: Str, burn: Burn) -> List<Warning> {
  at = @find(name)
  if burn.hour <= @hour { fail Refusal.hour_has_come }

  var tracked = @tracked()
  tracked[at].shared.push(burn)
  about(upcoming(@tracks, tracked, @hour), name)
}
