// The small games that the tests play, and the moves that they make in them.
import json
import random
import ./burns { Burn, Capacity, Direction, Plan, Sharing, Units }
import ./game { Game }
import ./proposals { Terms }
import ./satellite { Drift, Offset, Operator, Satellite, Truth }
import ./tracking { Noise, draw_noise }
import ./tracks { Mark, Slot, Tracks }
import ./units { Hour, Name }

// Satellites that start at mark 0 of these two meet at "north" at hours 48 and 144.
pub const two_tracks = """
  [\{"name": "polar", "lap_hours": 96, "crossings": [\{"name": "north", "mark": 48}]},
   \{"name": "low", "lap_hours": 48, "crossings": [\{"name": "north", "mark": 0}]}]
  """

pub fn empty_game(instructor: Str) -> Game {
  Game("Week one", instructor, json.decode<Tracks>(two_tracks), 3600)
}

// Noise can only be drawn, so this draws until it gets none.
fn draw_no_noise() -> Noise {
  var rng = random.new(1)
  loop {
    noise = draw_noise(edit rng)
    if noise.offset_m == 0 and noise.drift_m_per_hour == 0 { return noise }
  }
}

const no_noise = draw_no_noise()

pub fn satellite(
  name: Name,
  player: Str?,
  track: Name,
  mark: Mark,
  offset_m: Offset = 0,
  drift: Drift = 0,
  fuel: Capacity = 10,
) -> Satellite {
  truth = Truth { offset_m, drift_m_per_hour: drift }
  Satellite(
    name,
    player.map(id => Operator { id, name: id }),
    Slot { track, mark },
    truth,
    fuel,
    no_noise,
  )
}

// A game on the two tracks that Ida hasn't started yet.
pub fn draft_with(satellites: [Satellite]) -> Game {
  var game = empty_game("ida")
  for it in satellites { game.place("ida", it) }
  game
}

// The same, just started.
pub fn week_with(satellites: [Satellite]) -> Game {
  var game = draft_with(satellites)
  game.start("ida", Moment.epoch())
  game
}

// A game at hour 0, in which Ann's "a" and Bo's "b" will collide at hours 48 and 144.
pub fn duel() -> Game {
  week_with([satellite("a", "ann", "polar", 0), satellite("b", "bo", "low", 0)])
}

pub fn burn(hour: Hour, direction: Direction, fuel: Units) -> Burn {
  Burn { hour, direction, fuel }
}

pub fn plan(
  id: Str,
  hour: Hour,
  direction: Direction,
  fuel: Units,
  sharing: Sharing = :private,
) -> Plan {
  Plan { id, burn: burn(hour, direction, fuel), sharing }
}

pub fn skip_to(edit game: Game, hour: Hour) {
  var rng = random.new(hour)
  game.skip("ida", hour, Moment.epoch(), edit rng)
}

// Ann proposes that they dodge apart before the pass at hour 48.
pub fn split_dodge() -> Terms {
  Terms { from: "a", to: "b", pass_hour: 48, offer: burn(8, :ahead, 2), ask: burn(18, :behind, 3) }
}
