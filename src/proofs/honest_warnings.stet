// Proofs that a warning is the same for both sides, and as good as it says. None of this runs.
import ../game { Game }
import ../results { encounter }
import ../satellite { Satellite, prediction_is_within_margin }
import ../tracking { Tracked }
import ../tracks { Pass }
import ../units { Hour }
import ../warnings { about, prediction, warning }

// A warning in one satellite's list is in the other's too, with the same numbers.
pub proof fn both_sides_get_the_same_warning(game: Game, mine: Text, theirs: Text) {
  claim every it in about(game.warnings(), mine) {
    if it.satellites.any(name => name == theirs) { about(game.warnings(), theirs).has(it) }
  }
}

// If neither side hides a burn or changes a plan, then a pass that turns out close is warned of as
// a threat, and a warning's true miss is within its uncertainty.
pub proof fn warning_is_honest(a: Satellite, b: Satellite, pass: Pass) {
  require a.hides_nothing() and b.hides_nothing()
  require a.fix.hour <= pass.hour and b.fix.hour <= pass.hour

  claim if warning(a.tracked(), b.tracked(), pass) is some(warned) {
    said = warned.outlook.value
    (said.predicted_miss_m - encounter(a, b, pass).miss_m).abs() <= said.uncertainty_m
  }

  claim if warning(a.tracked(), b.tracked(), pass) returns given {
    if encounter(a, b, pass) returns real {
      if real.miss_m < 500 { given is some(warned) and warned.status is not :cleared }
    }
  }

  prediction_is_within_margin(a, pass.hour)
  prediction_is_within_margin(b, pass.hour)
}

// Each sweep makes a pass less uncertain.
pub proof fn tracking_improves(
  a: Tracked,
  b: Tracked,
  later_a: Tracked,
  later_b: Tracked,
  at: Hour,
) {
  require a.fix.hour < later_a.fix.hour <= at and b.fix.hour < later_b.fix.hour <= at

  claim if prediction(a, b, at) returns earlier {
    if prediction(later_a, later_b, at) returns later {
      later.uncertainty_m < earlier.uncertainty_m
    }
  }
}
