// The story of one pass, for a player who was away and for the debrief. It gets a player's burns,
// proposals and result from the same functions as their game, their list and their report.
import format { Flat }
import json { Json }
import ./burns { Burn, total_slide }
import ./dodges { Dodge, dodges }
import ./game { Game }
import ./results { Encounter }
import ./satellite { Satellite }
import ./tracking { Tracked }
import ./tracks { Pass }
import ./units { Hour, Name }
import ./views { BurnView, ProposalView }
import ./visibility { visible_plans }
import ./warnings { Outlook, Status, is_in_horizon, prediction, warning }

pub data ForecastView {
  sweep_hour: Hour,
  status: Status,
  outlook: Flat<Outlook>,
  ahead: Name?,
  shared_slide_m: List<Int>,
}

pub data StoryBurn {
  usual: Flat<BurnView>,
  satellite: Name,
  slide_m: Int,  // how far ahead it moves the satellite by the pass
  shared_hour: Hour?,
  planned_hour: Hour?,
}

pub data StoryDrop {
  satellite: Name,
  id: Text,
  burn: Flat<Burn>,
  shared_hour: Hour?,
  canceled_hour: Hour,
}

pub data Story is Json {
  hour: Hour,
  crossing: Name,
  satellites: List<Name>,
  forecasts: List<ForecastView>,
  now: ForecastView?,
  dodges: List<Dodge>,
  burns: List<StoryBurn>,
  dropped: List<StoryDrop>,
  proposals: List<ProposalView>,
  result: Encounter?,
}

pub fn forecast_view(a: Tracked, b: Tracked, pass: Pass) -> ForecastView {
  claim if warning(a, b, pass) returns given {
    match given {
      some(warned) => result.status == warned.status
        and result.outlook == warned.outlook
        and result.ahead == warned.ahead
      none => result.status is :no_warning
    }
  }

  planned = prediction(a, b, pass.hour)
  ForecastView {
    sweep_hour: a.fix.hour,
    status: planned.status(a, b, pass.hour),
    outlook: Flat(planned.outlook()),
    ahead: planned.ahead(a, b),
    shared_slide_m: [total_slide(a.shared, pass.hour), total_slide(b.shared, pass.hour)],
  }
}

pub fn forecasts(game: Game, pass: Pass) -> List<ForecastView> {
  game.sweeps
    .filter(sweep => is_in_horizon(pass, sweep.hour))
    .map(sweep => forecast_view(sweep.satellites[pass.a], sweep.satellites[pass.b], pass))
}

pub fn latest(game: Game, pass: Pass) -> ForecastView? {
  if not is_in_horizon(pass, game.hour) { return none }
  forecast_view(game.satellites[pass.a].tracked(), game.satellites[pass.b].tracked(), pass)
}

pub fn burns_before(game: Game, satellite: Satellite, user: Str, at: Hour) -> List<StoryBurn> {
  visible_plans(game, satellite, user).filter(plan => plan.burn.hour < at).map(plan => StoryBurn {
    usual: Flat(views.burn_view(plan, game.hour)),
    satellite: satellite.name,
    slide_m: plan.burn.slide(at),
    shared_hour: plan.shared_hour,
    planned_hour: plan.planned_hour,
  })
}

pub fn drops_before(satellite: Satellite, at: Hour) -> List<StoryDrop> {
  satellite.tank.dropped.filter(drop => drop.burn.hour < at).map(drop => StoryDrop {
    satellite: satellite.name,
    id: drop.id,
    burn: Flat(drop.burn),
    shared_hour: drop.shared_hour,
    canceled_hour: drop.canceled_hour,
  })
}

// The two satellites may be named in either order.
pub fn story(game: Game, user: Str, hour: Int, one: Str, other: Str) -> Story {
  claim if succeeds and hour > game.hour { result.result is none }

  pass = game.find_pass(hour, game.find(one), game.find(other))
  (a, b) = (game.satellites[pass.a], game.satellites[pass.b])
  names: List<Name> = [a.name, b.name]
  burns = burns_before(game, a, user, pass.hour) + burns_before(game, b, user, pass.hour)
  Story {
    hour: pass.hour,
    crossing: pass.crossing,
    satellites: names,
    forecasts: forecasts(game, pass),
    now: latest(game, pass),
    dodges: dodges(game, user, pass),
    burns: burns.sorted_by(it => it.usual.value.hour),
    dropped: drops_before(a, pass.hour) + drops_before(b, pass.hour),
    proposals: views.proposal_views(game, user).filter(it => {
      it.pass_hour == hour and names.all(name => name == it.from or name == it.to)
    }),
    result: results.so_far(game).first_where(it => it.hour == hour and it.satellites == names),
  }
}
