// Proofs that warnings are fair and honest. None of this runs.
import ./burns { Plan }
import ./game { Game }
import ./results { encounter }
import ./satellite { Satellite, prediction_is_within_margin }
import ./tracking { Tracked }
import ./tracks { Pass }
import ./units { Hour }
import ./warnings { about, forecast, warning }

spec fn is_announced(plan: Plan) -> Bool { plan.sharing is :shared or plan.sharing is :agreed }

// The two may differ in where they really are, in their private plans, their fuel and their
// operators.
spec fn look_alike(one: Satellite, other: Satellite) -> Bool {
  one.name == other.name
    and one.slot == other.slot
    and one.fix == other.fix
    and one.tank.plans.filter(plan => is_announced(plan))
      == other.tank.plans.filter(plan => is_announced(plan))
}

// Warnings use only tracking data and shared plans: two games that agree on those get the same
// ones.
pub proof fn secrets_change_no_warning(one: Game, other: Game) {
  require one.tracks == other.tracks and one.hour == other.hour
  require one.satellites.size == other.satellites.size
  require every i in 0..one.satellites.size { look_alike(one.satellites[i], other.satellites[i]) }

  claim one.tracked() == other.tracked()
  claim one.warnings() == other.warnings()
}

// A warning in one satellite's list is in the other's too, with the same numbers.
pub proof fn both_sides_get_the_same_warning(game: Game, mine: Text, theirs: Text) {
  claim every it in about(game.warnings(), mine) {
    if it.satellites.any(name => name == theirs) { about(game.warnings(), theirs).has(it) }
  }
}

// If neither side hides a burn or changes a plan, then a pass that turns out close is warned of as
// a threat, and a warning's true miss is within its uncertainty.
pub proof fn warning_is_honest(a: Satellite, b: Satellite, pass: Pass) {
  require a.hides_nothing() and b.hides_nothing()
  require a.fix.hour <= pass.hour and b.fix.hour <= pass.hour

  claim if warning(a.tracked(), b.tracked(), pass) is some(warned) {
    (warned.predicted_miss_m - encounter(a, b, pass).miss_m).abs() <= warned.uncertainty_m
  }

  claim if warning(a.tracked(), b.tracked(), pass) returns given {
    if encounter(a, b, pass) returns real {
      if real.miss_m < 500 { given is some(warned) and warned.status is not :cleared }
    }
  }

  prediction_is_within_margin(a, pass.hour)
  prediction_is_within_margin(b, pass.hour)
}

// Each sweep makes a pass less uncertain.
pub proof fn tracking_improves(
  a: Tracked,
  b: Tracked,
  later_a: Tracked,
  later_b: Tracked,
  at: Hour,
) {
  require a.fix.hour < later_a.fix.hour <= at and b.fix.hour < later_b.fix.hour <= at

  claim if forecast(a, b, at) returns earlier {
    if forecast(later_a, later_b, at) returns later { later.uncertainty_m < earlier.uncertainty_m }
  }
}
