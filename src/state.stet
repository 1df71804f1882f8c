// The stored data, and the rules that every change to it has to pass. Each `keeps_rule` is also
// proved for every route and job.
import server/saved_state { Tx }
import server/store
import ./changes
import ./game { Game }

pub data GameIndexes {
  instructor: store.Index<Text>,
  person: store.Index<Text>,
  next_hour: store.Due,
}

pub GameIndexes is store.Indexes<Text, Game> {
  fn add_keys(edit self, _id: Text, game: Game) {
    @instructor.add(game.instructor)
    @next_hour.add(game.next_hour_at())
    @person.add(game.instructor)
    for satellite in game.satellites {
      if satellite.operator is some(operator) { @person.add(operator.id) }
    }
  }
}

pub type State { pub games: store.Table<Text, Game, store.InMemory, GameIndexes> = store.Table() }
pub State is store.Tables

pub const database = saved_state.Database<State>.new()

// Whether each game that the write edited passes this rule, which is given it before and after. A
// game that was created or deleted isn't looked at.
fn all_edits(before: State, after: State, rule: pure fn(Game, Game) -> Bool) -> Bool {
  after.games.all_changes(before.games, (_, was, became) => {
    (some(earlier), some(later)) = (was, became) else return true
    rule(earlier, later)
  })
}

pub State is saved_state.Stored {
  keeps_members = true

  fn rules(before: State, after: State, edit tx: Tx) {
    State { games } = after
    (user, now) = (copy tx.user_id, tx.now)

    // `keeps_rule` checks each write as it runs. The `proved require` after it never runs, and is
    // what has the prover show that no route or job can break the rule.
    has_one_instructor = tx.keeps_rule(
      "a game is created and deleted only by its one instructor",
      games.all_changes(before.games, (_, was, became) => match (was, became) {
        (some(earlier), some(later)) => earlier.instructor == later.instructor
        (some(game), none) | (none, some(game)) => game.instructor == user
        (none, none) => true
      }),
    )
    proved require has_one_instructor

    keeps_time = tx.keeps_rule(
      "a game keeps to its clock",
      all_edits(before, after, (earlier, later) => changes.keeps_time(earlier, later, user, now)),
    )
    proved require keeps_time

    keeps_past = tx.keeps_rule(
      "what has happened stays as it was",
      all_edits(before, after, changes.keeps_past),
    )
    proved require keeps_past

    keeps_sweeps =
      tx.keeps_rule("a forecast never changes", all_edits(before, after, changes.keeps_sweeps))
    proved require keeps_sweeps

    keeps_shared_burns = tx.keeps_rule(
      "a shared burn never vanishes",
      all_edits(before, after, changes.keeps_shared_burns),
    )
    proved require keeps_shared_burns

    is_steered_by_operators = tx.keeps_rule(
      "nobody steers another's satellite",
      all_edits(
        before,
        after,
        (earlier, later) => changes.is_steered_by_operators(earlier, later, user),
      ),
    )
    proved require is_steered_by_operators

    keeps_agreements = tx.keeps_rule(
      "an agreement binds both sides, for good",
      all_edits(before, after, (earlier, later) => changes.keeps_agreements(earlier, later, user)),
    )
    proved require keeps_agreements

    within_quota = games.all_new_values(
      before.games,
      game => game.instructor,
      instructor => games.count_by(it => it.instructor, instructor) <= 100,
    )
    tx.guard_rule(
      "an instructor has at most 100 games",
      within_quota,
      message: "You have 100 games. Delete one first.",
    )
  }
}
