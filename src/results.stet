// What really happens at each pass. The truth is worked out from where the instructor put each
// satellite and from its burns, so nothing is stored when a pass goes by.
import json { Json }
import ./game { Game }
import ./satellite { Satellite }
import ./tracks { Pass }
import ./units { Hour, Name, close_m, collision_m }

// A satellite scores a point for each unit of fuel that it has left, and loses these for a
// collision.
const collision_penalty = 20

pub table Outcome | severity: Int {
  clear           | 0
  close           | 1
  collision       | 2
}

// What the two satellites' burns did to a pass.
pub type Verdict = coasted | clashed | made_worse | both_paid | helped | no_difference

pub data Encounter is Json {
  hour: Hour,
  crossing: Name,
  satellites: List<Name>,
  slid_m: List<Int>,  // how far ahead each one's burns had moved it
  miss_m: Int,
  outcome: Outcome,
  miss_without_burns_m: Int,
  created_by_dodge: Bool,   // The outcome would have been better if neither had ever burned.
  alone_miss_m: List<Int>,  // had only the first made its burns, and had only the second
  verdict: Verdict,
}

fn outcome_of(miss_m: Int) -> Outcome {
  if miss_m < collision_m { :collision } else if miss_m < close_m { :close } else { :clear }
}

fn verdict(is_coasting: Bool, real: Outcome, without_burns: Outcome, alone: [Outcome]) -> Verdict {
  if is_coasting { return :coasted }
  if alone.all(it => it.severity < real.severity) { return :clashed }
  if real.severity > without_burns.severity { return :made_worse }
  if real == without_burns { return :no_difference }
  if alone.all(it => it.severity <= real.severity) { :both_paid } else { :helped }
}

pub fn encounter(a: Satellite, b: Satellite, pass: Pass) -> Encounter {
  (a_slid, b_slid) = (a.tank.slide(pass.hour), b.tank.slide(pass.hour))
  gap_m = a.true_offset(pass.hour) - b.true_offset(pass.hour)
  miss_without_burns_m = (gap_m - a_slid + b_slid).abs()
  (a_alone_m, b_alone_m) = ((gap_m + b_slid).abs(), (gap_m - a_slid).abs())
  (outcome, without_burns) = (outcome_of(gap_m.abs()), outcome_of(miss_without_burns_m))
  alone = [outcome_of(a_alone_m), outcome_of(b_alone_m)]
  Encounter {
    hour: pass.hour,
    crossing: pass.crossing,
    satellites: [a.name, b.name],
    slid_m: [a_slid, b_slid],
    miss_m: gap_m.abs(),
    outcome,
    miss_without_burns_m,
    created_by_dodge: outcome.severity > without_burns.severity,
    alone_miss_m: [a_alone_m, b_alone_m],
    verdict: verdict(a_slid == 0 and b_slid == 0, outcome, without_burns, alone),
  }
}

fn whole_week(game: Game) -> List<Encounter> {
  game.passes().map(pass => encounter(game.satellites[pass.a], game.satellites[pass.b], pass))
}

// The passes that have happened, which everyone in the game may see.
pub fn so_far(game: Game) -> List<Encounter> {
  claim every it in result { it.hour <= game.hour }

  whole_week(game).filter(it => it.hour <= game.hour)
}

// How the whole week goes if no plan changes, which an instructor needs in order to design it.
pub fn answer_key(game: Game, user: Str) -> List<Encounter> {
  claim succeeds == (user == game.instructor)

  game.check_instructor(user)
  whole_week(game)
}

pub fn Encounter.involves(self, satellite: Str) -> Bool {
  @satellites.any(name => name == satellite)
}

pub fn collisions(encounters: [Encounter], satellite: Str) -> Int {
  encounters.count(it => it.involves(satellite) and it.outcome is :collision)
}

pub fn score(fuel_remaining: Int, collisions: Int) -> Int {
  fuel_remaining - collision_penalty * collisions
}
