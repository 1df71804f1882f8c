// Proofs that the results and forecasts that players have seen stay as they were, and that
// everyone is told the same past. None of this runs.
import ../changes { keeps_past, keeps_sweeps }
import ../game { Game }
import ../results { answer_key }
import ../satellite { fired_burns_fix_past, flew_alike }
import ../stories { forecasts, latest, story }
import ../tracks { Pass }

// After any write that the rules allow, each pass that had happened is reported just as it was.
pub fn seen_passes_stay(earlier: Game, later: Game) -> Bool {
  proved require earlier.stage is not :setting_up and keeps_past(earlier, later)

  claim succeeds and result

  prove earlier.satellites.map(it => it.slot) == later.satellites.map(it => it.slot)
  prove every k in 0..earlier.satellites.size {
    flew_alike(earlier.satellites[k], later.satellites[k], later.hour)
  } by {
    fired_burns_fix_past(earlier.satellites[k], later.satellites[k], later.hour)
  }

  (was, now) = (answer_key(earlier, earlier.instructor), answer_key(later, later.instructor))
  now.size == was.size and every i, seen in was { seen.hour > later.hour or now[i] == seen }
}

// Straight after a sweep, its forecast is the story's `now`, which has the numbers of the warning.
pub fn sweep_keeps_what_was_said(game: Game, pass: Pass) -> Bool {
  proved require game.has_just_recorded_sweep() and 1 <= pass.hour - game.hour <= 72

  claim result

  latest(game, pass) is some(now) and forecasts(game, pass).last() is some(last) and last == now
}

pub fn all_get_the_same_forecasts_and_drops(
  game: Game,
  me: Str,
  you: Str,
  hour: Int,
  a: Str,
  b: Str,
) -> Bool {
  claim if succeeds { result }

  (mine, yours) = (story(game, me, hour, a, b), story(game, you, hour, b, a))
  mine.forecasts == yours.forecasts and mine.now == yours.now and mine.dropped == yours.dropped
}

// After any write that the rules allow, a pass's forecasts begin with those that it had.
pub fn seen_forecasts_stay(earlier: Game, later: Game, pass: Pass) -> Bool {
  proved require keeps_sweeps(earlier, later)

  claim result

  (was, now) = (forecasts(earlier, pass), forecasts(later, pass))
  now.size >= was.size and now[..was.size] == was
}
