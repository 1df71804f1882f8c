// Proofs that what a player is sent doesn't depend on a rival's secrets. None of this runs.
import ./fairness { are_tracked_alike, outcome, secrets_change_no_warning }
import ./game { Game }
import ./results { Encounter, encounter, so_far }
import ./satellite { Satellite, flew_alike }
import ./tracks { Pass }
import ./units { Hour }
import ./views { game_view, report, standings }

// Two games, before their end, that a player should be unable to tell apart. They may differ in
// where each satellite really is, and in the private plans of the others, and so in their fuel.
pub spec fn differ_only_in_secrets(one: Game, other: Game, player: Str) -> Bool {
  are_tracked_alike(one, other)
    and one.hour < 168
    and one.instructor != player
    and one.instructor == other.instructor
    and one.title == other.title
    and one.stage == other.stage
    and one.seconds_per_hour == other.seconds_per_hour
    and one.proposals == other.proposals
    and every i, it in one.satellites {
      twin = other.satellites[i]
      it.operator == twin.operator
        and it.tank.capacity == twin.tank.capacity
        and (it.operator?.id != player or it.tank.plans == twin.tank.plans)
    }
}

pub fn secrets_change_no_view(one: Game, other: Game, player: Str) -> Bool {
  proved require differ_only_in_secrets(one, other, player)

  claim result

  game_view(one, player) == game_view(other, player)
}

proof fn standings_are_alike(one: Game, other: Game, player: Str, past: [Encounter]) {
  require differ_only_in_secrets(one, other, player)

  claim if standings(one, player, past) returns ours {
    if standings(other, player, past) returns theirs { ours == theirs }
  }
}

// A report does show the passes so far.
pub fn secrets_change_no_report(
  one: Game,
  other: Game,
  player: Str,
  after_hour: Hour,
  about: Str?,
) -> Bool fails nothing {
  proved require differ_only_in_secrets(one, other, player)

  claim result

  proof secrets_change_no_warning(one, other)
  past = so_far(one)
  if past != so_far(other) { return true }

  proof standings_are_alike(one, other, player, past)
  outcome(() => report(one, player, after_hour, about))
    == outcome(() => report(other, player, after_hour, about))
}

// And of the two satellites in a pass, it shows only where they were then, and how far they had
// slid.
pub proof fn pass_shows_only_its_hour(
  a: Satellite,
  b: Satellite,
  twin_a: Satellite,
  twin_b: Satellite,
  pass: Pass,
) {
  require a.name == twin_a.name and flew_alike(a, twin_a, pass.hour)
  require b.name == twin_b.name and flew_alike(b, twin_b, pass.hour)

  claim encounter(a, b, pass) == encounter(twin_a, twin_b, pass)
}
