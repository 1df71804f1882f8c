// The story of one pass, for a player who was away and for the debrief. It gets a player's own
// proposals and the result from the same functions as their list and their report.
import json { Json }
import ./burns { total_slide }
import ./game { Game }
import ./results { Encounter }
import ./tracking { Tracked }
import ./tracks { Pass }
import ./units { Hour, Name }
import ./views { ProposalView }
import ./warnings { forecast, is_in_horizon, warning }

pub data ForecastView {
  sweep_hour: Hour,
  status: Text,  // a warning's, or "no_warning"
  predicted_miss_m: Int,
  uncertainty_m: Int,
  collision_percent: Int,
  ahead: Name?,
  shared_slide_m: List<Int>,
}

pub data Story is Json {
  hour: Hour,
  crossing: Name,
  satellites: List<Name>,
  now: ForecastView?,
  proposals: List<ProposalView>,
  result: Encounter?,
}

fn forecast_view(a: Tracked, b: Tracked, pass: Pass) -> ForecastView {
  planned = forecast(a, b, pass.hour)
  ForecastView {
    sweep_hour: a.fix.hour,
    status: if warning(a, b, pass) is some(warned) { warned.status.name } else { "no_warning" },
    predicted_miss_m: planned.gap_m.abs(),
    uncertainty_m: planned.uncertainty_m,
    collision_percent: planned.collision_percent(),
    ahead: planned.ahead(a, b),
    shared_slide_m: [total_slide(a.shared, pass.hour), total_slide(b.shared, pass.hour)],
  }
}

fn latest(game: Game, pass: Pass) -> ForecastView? {
  if not is_in_horizon(pass, game.hour) { return none }
  forecast_view(game.satellites[pass.a].tracked(), game.satellites[pass.b].tracked(), pass)
}

// The two satellites may be named in either order.
pub fn story(game: Game, user: Str, hour: Int, one: Str, other: Str) -> Story {
  pass = game.find_pass(hour, game.find(one), game.find(other))
  names: List<Name> = [game.satellites[pass.a].name, game.satellites[pass.b].name]
  Story {
    hour: pass.hour,
    crossing: pass.crossing,
    satellites: names,
    now: latest(game, pass),
    proposals: views.proposal_views(game, user).filter(it => {
      it.pass_hour == hour and names.has(it.from) and names.has(it.to)
    }),
    result: results.so_far(game).first_where(it => it.hour == hour and it.satellites == names),
  }
}
