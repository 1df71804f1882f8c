// Predicts close passes. It's given only `Tracked` satellites, and isn't told who is asking.
import format { Flat }
import json { Json }
import ./burns { total_slide }
import ./tracking { Tracked }
import ./tracks { Pass, Track, passes }
import ./units { Hour, Name, close_m, collision_m }

// How far ahead the service looks.
const horizon_hours = 72

// A pass is a threat if it could be close. It's a `new_threat` if only shared burns have made it
// one, and `cleared` if they're what has made it safe. If it's safe either way, it gets no warning.
pub type Status = threat | new_threat | cleared | no_warning
pub type WarningStatus = Status where it is not :no_warning

// A prediction as players are sent it: in a warning, a story's forecast or a proposal.
pub data Outlook { predicted_miss_m: Int, uncertainty_m: Int, collision_percent: Int }

pub data Warning is Json {
  hour: Hour,
  crossing: Name,
  satellites: List<Name>,
  status: WarningStatus,
  outlook: Flat<Outlook>,
  ahead: Name?,  // which should reach the crossing first, or none for a dead heat
}

pub data Prediction { gap_m: Int, uncertainty_m: Int }  // The gap is how far `a` is ahead of `b`.

pub fn prediction(a: Tracked, b: Tracked, at: Hour) -> Prediction {
  Prediction { gap_m: a.predict(at) - b.predict(at), uncertainty_m: a.margin(at) + b.margin(at) }
}

fn Prediction.could_be_close(self) -> Bool { @gap_m.abs() - @uncertainty_m < close_m }

// Compares it with what would have been predicted had neither side shared a burn.
pub fn Prediction.status(self, a: Tracked, b: Tracked, at: Hour) -> Status {
  dodged_m = total_slide(a.shared, at) - total_slide(b.shared, at)
  coasting = Prediction { ..self, gap_m: @gap_m - dodged_m }
  match (coasting.could_be_close(), @could_be_close()) {
    (true, true) => :threat
    (false, true) => :new_threat
    (true, false) => :cleared
    (false, false) => :no_warning
  }
}

pub fn Prediction.ahead(self, a: Tracked, b: Tracked) -> Name? {
  if @gap_m > 0 { a.name } else if @gap_m < 0 { b.name } else { none }
}

// The chance of a collision if no plan changes. Two evenly spread errors add up to a triangle, so
// each possible error is weighted by its distance from the edge. It's rounded up, so 0 means none.
pub fn Prediction.collision_percent(self) -> Int {
  claim result >= 0
    and (result == 0) == (@uncertainty_m < 0 or @gap_m.abs() - @uncertainty_m >= 200)

  edge = @uncertainty_m + 1
  var weight = 0
  for gap in 1 - collision_m..collision_m {
    invariant (weight > 0)
      == (edge > 0 and gap > 1 - collision_m and 1 - collision_m - edge < @gap_m < gap - 1 + edge)

    weight += max(edge - (gap - @gap_m).abs(), 0)
  }

  (100 * weight).ceil_div(edge * edge)
}

pub fn Prediction.outlook(self) -> Outlook {
  Outlook {
    predicted_miss_m: @gap_m.abs(),
    uncertainty_m: @uncertainty_m,
    collision_percent: @collision_percent(),
  }
}

// How much wider the gap would have to be for that chance to be 0.
pub fn Prediction.shortfall_m(self) -> Int { collision_m + @uncertainty_m - @gap_m.abs() }

pub fn warning(a: Tracked, b: Tracked, pass: Pass) -> Warning? {
  planned = prediction(a, b, pass.hour)
  status = planned.status(a, b, pass.hour)
  if status is :no_warning { return none }

  Warning {
    hour: pass.hour,
    crossing: pass.crossing,
    satellites: [a.name, b.name],
    status,
    outlook: Flat(planned.outlook()),
    ahead: planned.ahead(a, b),
  }
}

pub fn is_in_horizon(pass: Pass, now: Hour) -> Bool { now < pass.hour <= now + horizon_hours }

spec fn are_all_rated(near: [Pass], satellites: [Tracked]) -> Bool {
  every pass in near {
    pass.a < satellites.size
      and pass.b < satellites.size
      and warning(satellites[pass.a], satellites[pass.b], pass) returns _
  }
}

pub fn upcoming(tracks: [Track], satellites: [Tracked], now: Hour) -> List<Warning> {
  // This lets a proof compare two lists a pass at a time.
  claim are_all_rated(
    passes(tracks, satellites.map(it => it.slot)).filter(pass => is_in_horizon(pass, now)),
    satellites,
  )

  passes(tracks, satellites.map(it => it.slot))
    .filter(pass => is_in_horizon(pass, now))
    .filter_map(pass => warning(satellites[pass.a], satellites[pass.b], pass))
}

pub fn about(warnings: [Warning], satellite: Str) -> List<Warning> {
  warnings.filter(it => it.satellites.any(name => name == satellite))
}
