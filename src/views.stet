// What each person is shown of a game. These have their own types, so that a field that's added to
// a stored record isn't sent by accident.
import json { Json }
import ./burns { Burn, Direction, Plan, Sharing }
import ./game { Game }
import ./satellite { Satellite }
import ./tracks { Track }
import ./units { Hour }

pub data BurnView is Json {
  id: Text,
  hour: Int,
  direction: Direction,
  fuel: Int,
  sharing: Sharing,
  has_fired: Bool,
}

pub data FuelView { remaining: Int, uncommitted: Int }

pub data SatelliteView {
  name: Text,
  operator: Text?,
  track: Text,
  mark: Int,
  starting_fuel: Int,
  fuel: FuelView?,  // It would give away private burns, so it's shown only along with them.
  burns: List<BurnView>,
}

pub data GameView is Json {
  title: Text,
  you_instruct: Bool,
  stage: Text,
  hour: Int,
  next_hour_at: Moment?,
  seconds_per_hour: Int,
  tracks: List<Track>,
  satellites: List<SatelliteView>,
}

pub fn burn_view(plan: Plan, now: Hour) -> BurnView {
  Burn { hour, direction, fuel } = plan.burn
  BurnView { id: plan.id, hour, direction, fuel, sharing: plan.sharing, has_fired: hour <= now }
}

fn satellite_view(game: Game, satellite: Satellite, user: Str) -> SatelliteView {
  // While the week runs, a rival is shown no private plan and no fuel gauge.
  claim if game.stage is not :over and user != game.instructor and satellite.operator?.id != user {
    result.fuel is none and every burn in result.burns { burn.sharing is not :private }
  }

  sees_all = satellite.is_operated_by(user) or user == game.instructor or game.stage is :over
  tank = satellite.tank
  fuel = FuelView { remaining: tank.remaining(game.hour), uncommitted: tank.uncommitted() }
  plans = tank.plans.filter(plan => sees_all or plan.sharing is not :private)
  SatelliteView {
    name: satellite.name,
    operator: satellite.operator?.name,
    track: satellite.slot.track,
    mark: satellite.slot.mark,
    starting_fuel: tank.capacity,
    fuel: if sees_all { fuel } else { none },
    burns: plans.map(plan => burn_view(plan, game.hour)),
  }
}

pub fn game_view(game: Game, user: Str) -> GameView {
  GameView {
    title: game.title,
    you_instruct: game.instructor == user,
    stage: match game.stage {
      :setting_up => "setting_up"
      :running(_) => "running"
      :over => "over"
    },
    hour: game.hour,
    next_hour_at: game.next_hour_at(),
    seconds_per_hour: game.seconds_per_hour,
    tracks: game.tracks,
    satellites: game.satellites.map(satellite => satellite_view(game, satellite, user)),
  }
}
