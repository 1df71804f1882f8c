// The stored data, and the rules that every change to it has to pass.
import server/saved_state { Tx }
import server/store
import ./game { Game }
import ./proposals { Terms }

pub data GameIndexes {
  instructor: store.Index<Text>,
  person: store.Index<Text>,
  next_hour: store.Due,
}

pub GameIndexes is store.Indexes<Text, Game> {
  fn add_keys(edit self, _id: Text, game: Game) {
    @instructor.add(game.instructor)
    @next_hour.add(game.next_hour_at())
    @person.add(game.instructor)
    for satellite in game.satellites {
      if satellite.operator is some(operator) { @person.add(operator.id) }
    }
  }
}

pub type State { pub games: store.Table<Text, Game, store.InMemory, GameIndexes> = store.Table() }
pub State is store.Tables

pub const database = saved_state.Database<State>.new()

pub State is saved_state.Stored {
  keeps_members = true

  fn rules(before: State, after: State, edit tx: Tx) {
    State { games } = after

    by_instructor = games.all_changes(before.games, (_, was, now) => match (was, now) {
      (some(earlier), some(later)) => earlier.instructor == later.instructor
      (some(game), none) | (none, some(game)) => game.instructor == tx.user_id
      (none, none) => true
    })

    tx.guard_rule("a game is created and deleted only by its one instructor", by_instructor)

    past_is_kept = games.all_changes(before.games, (_, was, now) => keeps_past(was, now))
    tx.guard_rule("what has happened stays as it was", past_is_kept)

    steered_by_operators = games.all_changes(
      before.games,
      (_, was, now) => is_steered_by_operators(was, now, tx.user_id),
    )
    tx.guard_rule("nobody steers another's satellite", steered_by_operators)

    within_quota = games.all_new_values(
      before.games,
      game => game.instructor,
      instructor => games.count_by(it => it.instructor, instructor) <= 100,
    )
    tx.guard_rule(
      "an instructor has at most 100 games",
      within_quota,
      message: "You have 100 games. Delete one first.",
    )
  }
}

fn keeps_past(before: Game?, after: Game?) -> Bool {
  (some(earlier), some(later)) = (before, after) else return true
  if earlier.stage is :setting_up { return true }

  later.stage is not :setting_up
    and later.hour >= earlier.hour
    and later.satellites.map(it => it.tank.fired(earlier.hour))
      == earlier.satellites.map(it => it.tank.fired(earlier.hour))
}

// A satellite's plans are changed only by its operator, or by someone taking up the operator's
// offer.
fn is_steered_by_operators(before: Game?, after: Game?, user: Str) -> Bool {
  (some(earlier), some(later)) = (before, after) else return true
  earlier.satellites.all(was => {
    now = later.satellites.first_where(it => it.name == was.name) else return true
    if was.is_operated_by(user) { return true }
    if terms_from(later, was.name) != terms_from(earlier, was.name) { return false }

    now.tank.plans == was.tank.plans or earlier.proposals.any(proposal => {
      offer = proposal.terms.offer else return false
      proposal.terms.from == was.name
        and proposal.status(earlier.hour) is :open
        and earlier.satellites.any(it => it.name == proposal.terms.to and it.is_operated_by(user))
        and now.tank.burns() == was.tank.burns() + [offer]
    })
  })
}

fn terms_from(game: Game, satellite: Str) -> List<Terms> {
  game.proposals.filter(it => it.terms.from == satellite).map(it => it.terms)
}
