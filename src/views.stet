// What each person is shown of a game. These have their own types, so that a field that's added to
// a stored record isn't sent by accident.
import json { Json }
import ./game { Game }
import ./satellite { Satellite }
import ./tracks { Track }

pub data SatelliteView { name: Text, operator: Text?, track: Text, mark: Int }

pub data GameView is Json {
  title: Text,
  you_instruct: Bool,
  stage: Text,
  hour: Int,
  next_hour_at: Moment?,
  seconds_per_hour: Int,
  tracks: List<Track>,
  satellites: List<SatelliteView>,
}

fn satellite_view(satellite: Satellite) -> SatelliteView {
  SatelliteView {
    name: satellite.name,
    operator: satellite.operator?.name,
    track: satellite.slot.track,
    mark: satellite.slot.mark,
  }
}

pub fn game_view(game: Game, user: Str) -> GameView {
  GameView {
    title: game.title,
    you_instruct: game.instructor == user,
    stage: match game.stage {
      :setting_up => "setting_up"
      :running(_) => "running"
      :over => "over"
    },
    hour: game.hour,
    next_hour_at: game.next_hour_at(),
    seconds_per_hour: game.seconds_per_hour,
    tracks: game.tracks,
    satellites: game.satellites.map(satellite => satellite_view(satellite)),
  }
}
