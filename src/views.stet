// What each person is shown of a game. These have their own types, so that a field that's added to
// a stored record isn't sent by accident.
import json { Json }
import ./burns { Burn, Direction, Plan, Sharing }
import ./game { Game }
import ./proposals { Proposal, Status, Terms, offered }
import ./results { Encounter }
import ./satellite { Satellite }
import ./tracks { Track }
import ./units { Hour }
import ./visibility { is_rival, may_see_secrets, visible_plans }
import ./warnings { Outlook, Warning }

pub data BurnView is Json {
  id: Text,
  hour: Int,
  direction: Direction,
  fuel: Int,
  sharing: Sharing,
  has_fired: Bool,
}

pub data FuelView { remaining: Int, offered: Int, uncommitted: Int }

pub data SatelliteView {
  name: Text,
  operator: Text?,
  track: Text,
  mark: Int,
  starting_fuel: Int,
  fuel: FuelView?,  // It would give away private burns, so it's shown only along with them.
  burns: List<BurnView>,
}

pub data GameView is Json {
  title: Text,
  instructor: Text,  // a member's name
  you_instruct: Bool,
  stage: Text,
  hour: Int,
  next_hour_at: Moment?,
  seconds_per_hour: Int,
  tracks: List<Track>,
  satellites: List<SatelliteView>,
}

pub fn burn_view(plan: Plan, now: Hour) -> BurnView {
  Burn { hour, direction, fuel } = plan.burn
  BurnView { id: plan.id, hour, direction, fuel, sharing: plan.sharing, has_fired: hour <= now }
}

fn satellite_view(game: Game, satellite: Satellite, user: Str) -> SatelliteView {
  claim if is_rival(game, satellite, user) {
    result.fuel is none and every burn in result.burns { burn.sharing is not :private }
  }

  sees_all = may_see_secrets(game, satellite, user)
  tank = satellite.tank
  fuel = FuelView {
    remaining: tank.remaining(game.hour),
    offered: offered(game.proposals, satellite.name, game.hour),
    uncommitted: game.uncommitted(satellite),
  }

  SatelliteView {
    name: satellite.name,
    operator: satellite.operator?.name,
    track: satellite.slot.track,
    mark: satellite.slot.mark,
    starting_fuel: tank.capacity,
    fuel: if sees_all { fuel } else { none },
    burns: visible_plans(game, satellite, user).map(plan => burn_view(plan, game.hour)),
  }
}

pub fn game_view(game: Game, user: Str, instructor_name: Str) -> GameView {
  GameView {
    title: game.title,
    instructor: instructor_name,
    you_instruct: game.instructor == user,
    stage: match game.stage {
      :setting_up => "setting_up"
      :running(_) => "running"
      :over => "over"
    },
    hour: game.hour,
    next_hour_at: game.next_hour_at(),
    seconds_per_hour: game.seconds_per_hour,
    tracks: game.tracks,
    satellites: game.satellites.map(satellite => satellite_view(game, satellite, user)),
  }
}

pub data Standing {
  satellite: Text,
  operator: Text,
  collisions: Int,
  fuel_remaining: Int?,
  score: Int?,
}

// What a player comes back to.
pub data Report is Json {
  hour: Int,
  passes: List<Encounter>,
  new_threats: List<Warning>,
  standings: List<Standing>,
}

// Debris has no standing.
fn standing(game: Game, satellite: Satellite, user: Str, past: [Encounter]) -> Standing? {
  claim if is_rival(game, satellite, user) and result is some(shown) {
    shown.fuel_remaining is none and shown.score is none
  }

  operator = try satellite.operator
  collisions = results.collisions(past, satellite.name)
  fuel_remaining: Int? = if may_see_secrets(game, satellite, user) {
    satellite.tank.remaining(game.hour)
  } else {
    none
  }

  score = fuel_remaining.map(fuel => results.score(fuel, collisions))
  Standing { satellite: satellite.name, operator: operator.name, collisions, fuel_remaining, score }
}

pub fn standings(game: Game, user: Str, past: [Encounter]) -> List<Standing> {
  game.satellites.map(satellite => standing(game, satellite, user, past)).filter_map(it => it)
}

// `after_hour` and `about`, which is a satellite's name, narrow the passes and not the standings.
pub fn report(game: Game, user: Str, after_hour: Hour, about: Str?) -> Report {
  claim if succeeds {
    every pass in result.passes { pass.hour <= game.hour }
  }

  threats = game.warnings_about(about).filter(it => it.status is :new_threat)
  past = results.so_far(game)
  Report {
    hour: game.hour,
    passes: past.filter(
      it => it.hour > after_hour and (about is not some(name) or it.involves(name))
    ),
    new_threats: threats,
    standings: standings(game, user, past),
  }
}

pub data ProposalView is Json {
  id: Text,
  from: Text,
  to: Text,
  pass_hour: Int,
  offer: Burn?,
  ask: Burn?,
  note: Text,
  status: Status,
  if_accepted: Outlook?,  // while it's open
}

pub fn proposal_view(game: Game, proposal: Proposal) -> ProposalView {
  Terms { from, to, pass_hour, offer, ask, note } = proposal.terms
  status = proposal.status(game.hour)
  if_accepted: Outlook? = if status is :open {
    game.prediction_if_agreed(proposal.terms).outlook()
  } else {
    none
  }

  ProposalView { id: proposal.id, from, to, pass_hour, offer, ask, note, status, if_accepted }
}

spec fn is_party(game: Game, terms: Terms, user: Str) -> Bool {
  any it in game.satellites {
    it.operator?.id == user and (it.name == terms.from or it.name == terms.to)
  }
}

pub fn proposal_views(game: Game, user: Str) -> List<ProposalView> {
  spec theirs =
    game.proposals.filter(it => user == game.instructor or is_party(game, it.terms, user))
  claim if succeeds {
    result.size == theirs.size and every i, it in theirs {
      if proposal_view(game, it) returns view { result[i] == view }
    }
  }

  game.proposals.filter(it => game.may_see_proposal(user, it)).map(it => proposal_view(game, it))
}
