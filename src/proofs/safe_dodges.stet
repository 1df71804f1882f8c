// Proofs that a dodge is just enough, really misses and is flagged when it should be. None of this
// runs.
import ../burns { Burn, Plan, Units }
import ../dodges { dodges }
import ../game { Game }
import ../results { encounter }
import ../satellite { Satellite, open_prediction_is_within_margin, prediction_is_within_margin }
import ../tracks { Pass }
import ../units { Hour }
import ../visibility { is_rival, visible_tracking }
import ../warnings { prediction, warning }

// The chance that a preview of this burn gives the pass, which is 0 if it has no warning.
fn previewed_chance(game: Game, pass: Pass, name: Str, burn: Burn) -> Int {
  proved require pass.a < game.satellites.size and pass.b < game.satellites.size
  proved require pass.a != pass.b
    and every it in game.satellites { it.fix.hour < burn.hour <= pass.hour }

  spec first = game.satellites[pass.a]
  spec second = game.satellites[pass.b]
  claim result >= 0
  claim if prediction(first.tracked(), second.tracked(), pass.hour) returns planned {
    side = if name == first.name { 1 } else if name == second.name { -1 } else { 0 }
    (result == 0)
      == ((planned.gap_m + side * burn.slide(pass.hour)).abs() >= 200 + planned.uncertainty_m)
  }

  var a = game.satellites[pass.a].tracked(), b = game.satellites[pass.b].tracked()
  if name == a.name { a.shared.push(burn) } else if name == b.name { b.shared.push(burn) }
  warning(a, b, pass)?.outlook.value.collision_percent else 0
}

// Whether `later` is this game once every private burn that the user may see has been shared.
spec fn has_shared_all_seen(game: Game, later: Game, user: Str) -> Bool {
  later.satellites.size == game.satellites.size and every i, was in game.satellites {
    now = later.satellites[i]
    now.name == was.name
      and now.slot == was.slot
      and now.fix == was.fix
      and if is_rival(game, was, user) {
        now.tank.plans == was.tank.plans
      } else {
        now.tank.burns() == was.tank.burns()
          and every plan in now.tank.plans { plan.sharing is not :private }
      }
  }
}

proof fn sharing_shows_what_was_seen(game: Game, shared: Game, user: Str, at: Size) {
  require has_shared_all_seen(game, shared, user) and at < game.satellites.size

  claim visible_tracking(game, game.satellites[at], user) == shared.satellites[at].tracked()
}

// Once the private burns that I may see are shared, my dodge leaves no chance of a collision, and
// every smaller burn like it leaves some.
pub fn dodge_is_just_enough(
  game: Game,
  shared: Game,
  user: Str,
  pass: Pass,
  at: Size,
  less: Units,
) -> Bool {
  proved require pass.a != pass.b and every it in game.satellites { it.fix.hour <= game.hour }
  proved require has_shared_all_seen(game, shared, user)

  claim result

  dodge = dodges(game, user, pass).get(at) else return true
  proof sharing_shows_what_was_seen(game, shared, user, pass.a)
  proof sharing_shows_what_was_seen(game, shared, user, pass.b)
  burn = dodge.burn.value
  previewed_chance(shared, pass, dodge.satellite, burn) == 0
    and (less >= burn.fuel
      or previewed_chance(shared, pass, dodge.satellite, Burn { ..burn, fuel: less }) > 0)
}

// Whether neither side has a burn that's hidden from both this user and the radar.
spec fn knows_every_burn(game: Game, user: Str, pass: Pass) -> Bool {
  pass.a < pass.b < game.satellites.size
    and every it in [game.satellites[pass.a], game.satellites[pass.b]] {
      it.fix.hour <= game.hour and (not is_rival(game, it, user) or it.hides_nothing())
    }
}

proof fn seen_prediction_is_honest(game: Game, it: Satellite, user: Str, at: Hour) {
  require it.fix.hour <= at and (not is_rival(game, it, user) or it.hides_nothing())

  spec seen = visible_tracking(game, it, user)
  claim (seen.predict(at) - it.true_offset(at)).abs() <= seen.margin(at)

  open_prediction_is_within_margin(it, at)
  if it.hides_nothing() { prediction_is_within_margin(it, at) }
}

// A dodge never steers me into a collision, unless a rival hides a burn or a plan changes.
pub fn dodge_really_misses(game: Game, user: Str, pass: Pass, at: Size, take plan: Plan) -> Bool {
  proved require knows_every_burn(game, user, pass)

  claim if succeeds { result }

  dodge = dodges(game, user, pass).get(at) else return true
  proof seen_prediction_is_honest(game, game.satellites[pass.a], user, pass.hour)
  proof seen_prediction_is_honest(game, game.satellites[pass.b], user, pass.hour)
  plan.burn = dodge.burn.value
  var a = copy game.satellites[pass.a], b = copy game.satellites[pass.b]
  if dodge.satellite == a.name { a.schedule(plan, game.hour) } else { b.schedule(plan, game.hour) }
  encounter(a, b, pass).miss_m >= 200
}

// Nor am I left without one, while there's still time to avoid a collision.
pub fn collision_has_a_dodge(game: Game, user: Str, pass: Pass) -> Bool {
  proved require knows_every_burn(game, user, pass)
  proved require game.stage is :running(_) and 2 <= pass.hour - game.hour <= 72

  claim result

  (a, b) = (game.satellites[pass.a], game.satellites[pass.b])
  proof seen_prediction_is_honest(game, a, user, pass.hour)
  proof seen_prediction_is_honest(game, b, user, pass.hour)
  offered = dodges(game, user, pass)
  encounter(a, b, pass).miss_m >= 200
    or [a, b].all(it => it.operator is none or offered.any(dodge => dodge.satellite == it.name))
}

// My own dodge is refused for lack of fuel if it's flagged, and otherwise goes through.
pub fn flag_foretells_refusal(
  game: Game,
  user: Str,
  pass: Pass,
  at: Size,
  take plan: Plan,
) -> Bool {
  claim succeeds and result

  dodge = dodges(game, user, pass).get(at) else return true
  if not game.satellites[game.find(dodge.satellite)].is_operated_by(user) { return true }

  var after = copy game
  plan.burn = dodge.burn.value
  after.schedule(user, dodge.satellite, plan) catch refusal {
    return refusal is :not_enough_fuel and dodge.lacks_fuel == true
  }

  dodge.lacks_fuel is none
}
