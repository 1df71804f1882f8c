// The small game that the tests play.
import json { Json }
import random
import ./burns { Burn, Capacity, Direction, Plan, Sharing, Units }
import ./game { Game }
import ./proposals { Terms }
import ./satellite { Drift, Offset, Operator, Satellite, Truth }
import ./tracking { Noise, draw_noise }
import ./tracks { Mark, Slot, Tracks }
import ./units { Hour, Name }

// Satellites that start at mark 0 of these two meet at "north" at hours 48 and 144.
pub const two_tracks = """
  [\{"name": "polar", "lap_hours": 96, "crossings": [\{"name": "north", "mark": 48}]},
   \{"name": "low", "lap_hours": 48, "crossings": [\{"name": "north", "mark": 0}]}]
  """

pub fn empty_game(instructor: Str) -> Game {
  Game("Week one", instructor, json.decode<Tracks>(two_tracks), 3600)
}

// Noise can only be drawn, so this draws until it gets none.
fn draw_no_noise() -> Noise {
  var rng = random.new(1)
  loop {
    noise = draw_noise(edit rng)
    if noise.offset_m == 0 and noise.drift_m_per_hour == 0 { return noise }
  }
}

const no_noise = draw_no_noise()

pub fn satellite(
  name: Name,
  player: Str?,
  track: Name,
  mark: Mark,
  offset_m: Offset = 0,
  drift: Drift = 0,
  fuel: Capacity = 10,
) -> Satellite {
  truth = Truth { offset_m, drift_m_per_hour: drift }
  Satellite(
    name,
    player.map(id => Operator { id, name: id }),
    Slot { track, mark },
    truth,
    fuel,
    no_noise,
  )
}

// A game at hour 0, in which Ann's "a" and Bo's "b" will collide at hours 48 and 144.
pub fn duel() -> Game {
  var game = empty_game("ida")
  game.place("ida", satellite("a", "ann", "polar", 0))
  game.place("ida", satellite("b", "bo", "low", 0))
  game.start("ida", Moment.epoch())
  game
}

pub fn burn(hour: Hour, direction: Direction, fuel: Units) -> Burn {
  Burn { hour, direction, fuel }
}

pub fn plan(hour: Hour, direction: Direction, fuel: Units, sharing: Sharing = :private) -> Plan {
  Plan { id: "at-{hour}", burn: Burn { hour, direction, fuel }, sharing }
}

pub fn skip_to(edit game: Game, hour: Hour) {
  var rng = random.new(hour)
  game.skip("ida", hour, Moment.epoch(), edit rng)
}

// Ann proposes that they dodge apart before the pass at hour 48.
pub fn split_dodge() -> Terms {
  Terms {
    from: "a",
    to: "b",
    pass_hour: 48,
    offer: plan(8, :ahead, 2).burn,
    ask: plan(18, :behind, 3).burn,
  }
}

// The tracks of examples/week.sh.
pub const example_tracks = """
  [\{"name": "polar", "lap_hours": 84, "crossings": [
     \{"name": "riga", "mark": 8}, \{"name": "oslo", "mark": 30}, \{"name": "lima", "mark": 40},
     \{"name": "quito", "mark": 58}, \{"name": "nome", "mark": 70}]},
   \{"name": "tilted", "lap_hours": 84, "crossings": [
     \{"name": "cairo", "mark": 16}, \{"name": "oslo", "mark": 30}, \{"name": "perth", "mark": 44},
     \{"name": "delhi", "mark": 52}, \{"name": "cork", "mark": 78}]},
   \{"name": "equator", "lap_hours": 84, "crossings": [
     \{"name": "accra", "mark": 24}, \{"name": "perth", "mark": 44}, \{"name": "quito", "mark": 58},
     \{"name": "bali", "mark": 64}, \{"name": "fiji", "mark": 76}]},
   \{"name": "junk-1", "lap_hours": 168, "crossings": [
     \{"name": "fiji", "mark": 76}, \{"name": "cairo", "mark": 100}, \{"name": "nome", "mark": 154}]},
   \{"name": "junk-2", "lap_hours": 168, "crossings": [
     \{"name": "accra", "mark": 108}, \{"name": "lima", "mark": 124}, \{"name": "delhi", "mark": 136}]},
   \{"name": "junk-3", "lap_hours": 168, "crossings": [
     \{"name": "riga", "mark": 92}, \{"name": "bali", "mark": 148}, \{"name": "cork", "mark": 162}]}]
  """

// And its satellites.
pub const example_satellites: List<Text> = [
  `{"name":"aster","operator":"ann","track":"polar","mark":0,"fuel":7}`,
  `{"name":"birch","operator":"bob","track":"tilted","mark":0,"offset_m":400,"drift_m_per_hour":-10,"fuel":7}`,
  `{"name":"cedar","operator":"cyd","track":"equator","mark":0,"offset_m":-500,"drift_m_per_hour":-3,"fuel":7}`,
  `{"name":"rocket","track":"junk-1","mark":0,"offset_m":-1600,"drift_m_per_hour":11,"fuel":0}`,
  `{"name":"panel","track":"junk-2","mark":0,"offset_m":3600,"drift_m_per_hour":-44,"fuel":0}`,
  `{"name":"bolt","track":"junk-3","mark":0,"offset_m":-5500,"drift_m_per_hour":42,"fuel":0}`,
]

data Placing is Json {
  name: Name,
  operator: Text?,
  track: Name,
  mark: Mark,
  offset_m: Offset = 0,
  drift_m_per_hour: Drift = 0,
  fuel: Capacity,
}

// That week before its start, with first fixes that have no noise.
pub fn example_draft(birch_offset_m: Offset = 400) -> Game {
  var game = Game("Example", "ida", json.decode<Tracks>(example_tracks), 3600)
  for body in example_satellites {
    it = json.decode<Placing>(body)
    offset_m = if it.name == "birch" { birch_offset_m } else { it.offset_m }
    game.place(
      "ida",
      satellite(it.name, it.operator, it.track, it.mark, offset_m, it.drift_m_per_hour, it.fuel),
    )
  }

  game
}

pub fn example_week(birch_offset_m: Offset = 400) -> Game {
  var game = example_draft(birch_offset_m)
  game.start("ida", Moment.epoch())
  game
}
