// The stored data, and the rules that every change to it has to pass. Each `keeps_rule` is also
// proved for every route and job.
import server/saved_state { Tx }
import server/store
import ./changes
import ./game { Game }

pub data GameIndexes {
  instructor: store.Index<Text>,
  person: store.Index<Text>,
  next_hour: store.Due,
}

pub GameIndexes is store.Indexes<Text, Game> {
  fn add_keys(edit self, _id: Text, game: Game) {
    @instructor.add(game.instructor)
    @next_hour.add(game.next_hour_at())
    @person.add(game.instructor)
    for satellite in game.satellites {
      if satellite.operator is some(operator) { @person.add(operator.id) }
    }
  }
}

pub type State { pub games: store.Table<Text, Game, store.InMemory, GameIndexes> = store.Table() }
pub State is store.Tables

pub const database = saved_state.Database<State>.new()

pub State is saved_state.Stored {
  keeps_members = true

  fn rules(before: State, after: State, edit tx: Tx) {
    State { games } = after

    by_instructor = games.all_changes(before.games, (_, was, now) => match (was, now) {
      (some(earlier), some(later)) => earlier.instructor == later.instructor
      (some(game), none) | (none, some(game)) => game.instructor == tx.user_id
      (none, none) => true
    })

    kept_by_instructor =
      tx.keeps_rule("a game is created and deleted only by its one instructor", by_instructor)
    proved require kept_by_instructor

    time_is_kept = games.all_changes(before.games, (_, was, now) => {
      (some(earlier), some(later)) = (was, now) else return true
      changes.keeps_time(earlier, later, tx.user_id, tx.now)
    })

    kept_time = tx.keeps_rule("a game keeps to its clock", time_is_kept)
    proved require kept_time

    past_is_kept = games.all_changes(before.games, (_, was, now) => {
      (some(earlier), some(later)) = (was, now) else return true
      changes.keeps_past(earlier, later)
    })

    kept_past = tx.keeps_rule("what has happened stays as it was", past_is_kept)
    proved require kept_past

    sweeps_are_kept = games.all_changes(before.games, (_, was, now) => {
      (some(earlier), some(later)) = (was, now) else return true
      changes.keeps_sweeps(earlier, later)
    })

    kept_sweeps = tx.keeps_rule("a forecast never changes", sweeps_are_kept)
    proved require kept_sweeps

    shared_burns_are_kept = games.all_changes(before.games, (_, was, now) => {
      (some(earlier), some(later)) = (was, now) else return true
      changes.keeps_shared_burns(earlier, later)
    })

    kept_shared_burns = tx.keeps_rule("a shared burn never vanishes", shared_burns_are_kept)
    proved require kept_shared_burns

    steered_by_operators = games.all_changes(before.games, (_, was, now) => {
      (some(earlier), some(later)) = (was, now) else return true
      changes.is_steered_by_operators(earlier, later, tx.user_id)
    })

    kept_steering = tx.keeps_rule("nobody steers another's satellite", steered_by_operators)
    proved require kept_steering

    agreements_are_kept = games.all_changes(before.games, (_, was, now) => {
      (some(earlier), some(later)) = (was, now) else return true
      changes.keeps_agreements(earlier, later, tx.user_id)
    })

    kept_agreements = tx.keeps_rule("an agreement binds both sides, for good", agreements_are_kept)
    proved require kept_agreements

    within_quota = games.all_new_values(
      before.games,
      game => game.instructor,
      instructor => games.count_by(it => it.instructor, instructor) <= 100,
    )
    tx.guard_rule(
      "an instructor has at most 100 games",
      within_quota,
      message: "You have 100 games. Delete one first.",
    )
  }
}
