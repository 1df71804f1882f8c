// What it would take for one side alone to make a pass safe. It's only advice, and changes nothing.
import format { Flat }
import ./burns { Burn, Units, fuel_to_slide }
import ./game { Game }
import ./satellite { Satellite }
import ./tracks { Pass }
import ./units { Hour, Name }
import ./visibility { visible_fuel, visible_tracking }
import ./warnings { Prediction, is_in_horizon, prediction }

pub data Dodge {
  satellite: Name,
  burn: Flat<Burn>,
  lacks_fuel: Bool?,  // true, or left out
}

// Whether the burn would leave no chance of a collision, and any smaller one like it would leave
// some. `side` is 1 for the first satellite and -1 for the second.
spec fn is_just_enough(burn: Burn, side: Int, planned: Prediction, pass_hour: Hour) -> Bool {
  safe_m = 200 + planned.uncertainty_m
  (planned.gap_m + side * burn.slide(pass_hour)).abs() >= safe_m and every less: Units {
    less >= burn.fuel
      or (planned.gap_m + side * Burn { ..burn, fuel: less }.slide(pass_hour)).abs() < safe_m
  }
}

// The least burn at that hour for the first satellite, and the least for the second. Each widens
// the gap, and in a dead heat the first goes ahead.
fn least_burns(planned: Prediction, hour: Hour, pass_hour: Hour) -> (Burn, Burn) {
  claim result.0.hour == hour and result.1.hour == hour
  claim if hour < pass_hour {
    is_just_enough(result.0, 1, planned, pass_hour)
      and is_just_enough(result.1, -1, planned, pass_hour)
  }

  // The latest sweep is never more than 5 hours old, so this is at most 37.
  fuel: Units = fuel_to_slide(planned.shortfall_m(), pass_hour - hour)
  (ahead, behind) =
    (Burn { hour, direction: :ahead, fuel }, Burn { hour, direction: :behind, fuel })
  if planned.gap_m >= 0 { (ahead, behind) } else { (behind, ahead) }
}

// Debris can't dodge, so it has none.
fn dodge_for(game: Game, user: Str, satellite: Satellite, burn: Burn) -> List<Dodge> {
  if satellite.operator is none { return [] }

  // A flag that went by a rival's real fuel would give their private plans away.
  lacks_fuel: Bool? = if burn.fuel > visible_fuel(game, satellite, user) { true } else { none }
  [Dodge { satellite: satellite.name, burn: Flat(burn), lacks_fuel }]
}

// Unlike a warning, these count the private burns that the user may see.
pub fn dodges(game: Game, user: Str, pass: Pass) -> List<Dodge> {
  if game.stage is :setting_up or not is_in_horizon(pass, game.hour) { return [] }

  next_hour = game.hour + 1
  if next_hour == pass.hour { return [] }  // A burn has slid nothing by its own hour.

  (a, b) = (game.satellites[pass.a], game.satellites[pass.b])
  planned = prediction(visible_tracking(game, a, user), visible_tracking(game, b, user), pass.hour)
  if planned.collision_percent() == 0 { return [] }

  (a_burn, b_burn) = least_burns(planned, next_hour, pass.hour)
  dodge_for(game, user, a, a_burn) + dodge_for(game, user, b, b_burn)
}
