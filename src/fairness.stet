// Proofs that warnings are fair. None of this runs.
import ./burns { Plan }
import ./game { Game }
import ./satellite { Satellite }
import ./warnings { about }

spec fn is_announced(plan: Plan) -> Bool { plan.sharing is :shared or plan.sharing is :agreed }

// The two may differ in where they really are, in their private plans, their fuel and their
// operators.
spec fn look_alike(one: Satellite, other: Satellite) -> Bool {
  one.name == other.name
    and one.slot == other.slot
    and one.fix == other.fix
    and one.tank.plans.filter(plan => is_announced(plan))
      == other.tank.plans.filter(plan => is_announced(plan))
}

// Warnings use only tracking data and shared plans: two games that agree on those get the same
// ones.
pub proof fn secrets_change_no_warning(one: Game, other: Game) {
  require one.tracks == other.tracks and one.hour == other.hour
  require one.satellites.size == other.satellites.size
  require every i in 0..one.satellites.size { look_alike(one.satellites[i], other.satellites[i]) }

  claim one.tracked() == other.tracked()
  claim one.warnings() == other.warnings()
}

// A warning in one satellite's list is in the other's too, with the same numbers.
pub proof fn both_sides_get_the_same_warning(game: Game, mine: Text, theirs: Text) {
  claim every warning in about(game.warnings(), mine) {
    if warning.satellites.any(name => name == theirs) {
      about(game.warnings(), theirs).has(warning)
    }
  }
}
