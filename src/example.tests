// A copy of the week that examples/week.sh sets up, since a test can't run that script. If you
// change one, change the other.
import json
import ./burns { Capacity }
import ./game { Game }
import ./samples
import ./satellite { Drift, Offset }
import ./tracks { Tracks }
import ./units { Name }

pub const example_tracks = """
  [\{"name": "polar", "lap_hours": 84, "crossings": [
     \{"name": "riga", "mark": 8}, \{"name": "oslo", "mark": 30}, \{"name": "lima", "mark": 40},
     \{"name": "quito", "mark": 58}, \{"name": "nome", "mark": 70}]},
   \{"name": "tilted", "lap_hours": 84, "crossings": [
     \{"name": "cairo", "mark": 16}, \{"name": "oslo", "mark": 30}, \{"name": "perth", "mark": 44},
     \{"name": "delhi", "mark": 52}, \{"name": "cork", "mark": 78}]},
   \{"name": "equator", "lap_hours": 84, "crossings": [
     \{"name": "accra", "mark": 24}, \{"name": "perth", "mark": 44}, \{"name": "quito", "mark": 58},
     \{"name": "bali", "mark": 64}, \{"name": "fiji", "mark": 76}]},
   \{"name": "junk-1", "lap_hours": 168, "crossings": [
     \{"name": "fiji", "mark": 76}, \{"name": "cairo", "mark": 100}, \{"name": "nome", "mark": 154}]},
   \{"name": "junk-2", "lap_hours": 168, "crossings": [
     \{"name": "accra", "mark": 108}, \{"name": "lima", "mark": 124}, \{"name": "delhi", "mark": 136}]},
   \{"name": "junk-3", "lap_hours": 168, "crossings": [
     \{"name": "riga", "mark": 92}, \{"name": "bali", "mark": 148}, \{"name": "cork", "mark": 162}]}]
  """

// As a story's route names it. If nobody burns, it's a collision at 100 m.
pub const first_pass = "30/aster/birch"

// Each starts at mark 0.
pub data Placing {
  name: Name,
  operator: Text?,
  track: Name,
  offset_m: Offset,
  drift: Drift,
  fuel: Capacity,
}

pub const example_satellites: List<Placing> = [
  Placing { name: "aster", operator: "ann", track: "polar", offset_m: 0, drift: 0, fuel: 7 },
  Placing { name: "birch", operator: "bob", track: "tilted", offset_m: 400, drift: -10, fuel: 7 },
  Placing { name: "cedar", operator: "cyd", track: "equator", offset_m: -500, drift: -3, fuel: 7 },
  Placing { name: "rocket", operator: none, track: "junk-1", offset_m: -1600, drift: 11, fuel: 0 },
  Placing { name: "panel", operator: none, track: "junk-2", offset_m: 3600, drift: -44, fuel: 0 },
  Placing { name: "bolt", operator: none, track: "junk-3", offset_m: -5500, drift: 42, fuel: 0 },
]

// The week before its start, with first fixes that have no noise.
pub fn example_draft(birch_offset_m: Offset = 400) -> Game {
  var game = Game("Example", "ida", json.decode<Tracks>(example_tracks), 3600)
  for it in example_satellites {
    offset_m = if it.name == "birch" { birch_offset_m } else { it.offset_m }
    game.place(
      "ida",
      samples.satellite(it.name, it.operator, it.track, 0, offset_m, it.drift, it.fuel),
    )
  }

  game
}

pub fn example_week(birch_offset_m: Offset = 400) -> Game {
  var game = example_draft(birch_offset_m)
  game.start("ida", Moment.epoch())
  game
}
