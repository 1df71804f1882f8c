// Who may see a satellite's secrets, which are its private plans, when it made its shared ones, and
// its fuel. Views, stories and dodges all ask here.
import ./burns { Plan }
import ./game { Game }
import ./proposals { offered }
import ./satellite { Satellite }
import ./tracking { Tracked }

// Someone who is still playing against this satellite, and so mustn't see its secrets. Claims use
// this and not `may_see_secrets`, so that a slip there doesn't change them too.
pub spec fn is_rival(game: Game, satellite: Satellite, user: Str) -> Bool {
  game.hour < 168 and user != game.instructor and satellite.operator?.id != user
}

pub fn may_see_secrets(game: Game, satellite: Satellite, user: Str) -> Bool {
  satellite.is_operated_by(user) or user == game.instructor or game.stage is :over
}

// A tank has its plans in the order that they were made, which is a secret.
pub fn in_listed_order(plans: [Plan]) -> List<Plan> {
  plans.sorted_by(it => (it.burn.hour, it.burn.direction is :behind, it.burn.fuel, it.id[..]))
}

// A rival isn't told when a shared burn was planned, which would show how long it was kept private.
pub fn visible_plans(game: Game, satellite: Satellite, user: Str) -> List<Plan> {
  if may_see_secrets(game, satellite, user) { return in_listed_order(satellite.tank.plans) }
  in_listed_order(
    satellite.tank.plans
      .filter(plan => plan.sharing is not :private)
      .map(plan => Plan { ..plan, planned_hour: none })
  )
}

// The satellite as it would be tracked if the private burns that this user may see were shared.
pub fn visible_tracking(game: Game, satellite: Satellite, user: Str) -> Tracked {
  if may_see_secrets(game, satellite, user) {
    satellite.tracked_openly()
  } else {
    satellite.tracked()
  }
}

// The satellite's uncommitted fuel, as far as this user can tell. For a rival that leaves out its
// private plans and its offers to others, so it may really have less.
pub fn visible_fuel(game: Game, satellite: Satellite, user: Str) -> Int {
  claim result >= game.uncommitted(satellite)

  if may_see_secrets(game, satellite, user) { return game.uncommitted(satellite) }
  satellite.tank.capacity
    - satellite.tank.shared().sum(burn => burn.fuel)
    - offered(
      game.proposals.filter(it => game.may_see_proposal(user, it)),
      satellite.name,
      game.hour,
    )
}
