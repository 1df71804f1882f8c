// A secret is kept if two games that differ only in it get the same answers. This says how such
// twins may differ, for the proofs in secret_replies.stet and secret_moves.stet. None of it runs.
import ../game { Game }
import ../satellite { Satellite }
import ../tracking { each_differs_only_in_burn_order }

// The two may differ in where they really are, in their private plans, in when they made their
// shared ones and so in the order of those, and in their fuel and their operators.
spec fn satellites_agree_in_public(one: Satellite, other: Satellite) -> Bool {
  one.name == other.name
    and one.slot == other.slot
    and one.fix == other.fix
    and is_permutation(one.announced(), other.announced())
}

pub spec fn games_agree_in_public(one: Game, other: Game) -> Bool {
  one.tracks == other.tracks
    and one.hour == other.hour
    and one.satellites.size == other.satellites.size
    and every i in 0..one.satellites.size {
      satellites_agree_in_public(one.satellites[i], other.satellites[i])
    }
}

// Two games, before their end, that a player should be unable to tell apart. They may differ in
// where each satellite really is, and in the private plans of the others, and so in their fuel,
// and in when the others planned the burns that they've shared, and so in the order of those.
pub spec fn differ_only_in_secrets(one: Game, other: Game, player: Str) -> Bool {
  games_agree_in_public(one, other)
    and one.hour < 168
    and one.instructor != player
    and one.instructor == other.instructor
    and one.title == other.title
    and one.stage == other.stage
    and one.seconds_per_hour == other.seconds_per_hour
    and one.proposals == other.proposals
    and one.sweeps.size == other.sweeps.size
    and every i, it in one.sweeps {
      it.hour == other.sweeps[i].hour
        and each_differs_only_in_burn_order(it.satellites, other.sweeps[i].satellites)
    }
    and every i, it in one.satellites {
      twin = other.satellites[i]
      it.operator == twin.operator
        and it.tank.capacity == twin.tank.capacity
        and it.tank.dropped == twin.tank.dropped
        and (it.operator?.id != player or it.tank.plans == twin.tank.plans)
    }
}

// Of all that may differ between them, tracking keeps only the order of the shared burns.
pub proof fn satellite_is_tracked_without_secrets(one: Satellite, other: Satellite) {
  require satellites_agree_in_public(one, other)

  claim one.tracked().differs_only_in_burn_order(other.tracked())

  prove one.tank.shared() == one.announced().map(plan => plan.burn)
  prove other.tank.shared() == other.announced().map(plan => plan.burn)

  permutation_map(one.announced(), other.announced(), plan => plan.burn)
}

pub proof fn game_is_tracked_without_secrets(one: Game, other: Game) {
  require games_agree_in_public(one, other)

  claim each_differs_only_in_burn_order(one.tracked(), other.tracked())

  prove every i in 0..one.satellites.size {
    one.satellites[i].tracked().differs_only_in_burn_order(other.satellites[i].tracked())
  } by {
    satellite_is_tracked_without_secrets(one.satellites[i], other.satellites[i])
  }
}

pub proof fn is_found_alike(one: Game, other: Game, name: Str) {
  require games_agree_in_public(one, other)

  spec at = one.satellites.find_where(it => it.name == name)
  claim at == other.satellites.find_where(it => it.name == name)
  claim if at is some(i) {
    one.satellites[i].tracked().differs_only_in_burn_order(other.satellites[i].tracked())
  }

  if at is some(i) {
    satellite_is_tracked_without_secrets(one.satellites[i], other.satellites[i])
  }
}
