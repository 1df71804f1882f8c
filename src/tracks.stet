// Circular tracks, and when the satellites on them meet.
//
// A track is a ring of marks, and every satellite moves on by one mark an hour. Tracks that name
// the same crossing meet there. Marks are thousands of kilometers apart, which is further than a
// satellite can slide in a week, so burns change how close a pass is, and never its hour.
import json { Json }
import ./refusal { Refusal }
import ./units { Hour, Name, week_hours }

pub type Mark = Int where 0 <= it < week_hours
pub type LapHours = Int where 1 <= it <= week_hours

pub data Crossing { name: Name, mark: Mark }
pub type Crossings = List<Crossing> where it.size <= 32

pub data Track is Json { name: Name, lap_hours: LapHours, crossings: Crossings }
pub type Tracks = List<Track> where 2 <= it.size <= 16

// Where a satellite is at hour 0, to the nearest mark. Everyone in the game knows it.
pub data Slot { track: Name, mark: Mark }

// Two satellites at one crossing in the same hour. `a` and `b` are their positions in the game's
// list, and `a` is the earlier, whoever is asking.
pub data Pass { hour: Hour, crossing: Name, a: Size, b: Size }

pub fn check_layout(tracks: [Track]) {
  for track in tracks {
    if tracks.count(other => other.name == track.name) > 1 { fail Refusal.duplicate_track }

    for crossing in track.crossings {
      if crossing.mark >= track.lap_hours { fail Refusal.mark_off_track }

      alike = track.crossings.count(it => it.name == crossing.name or it.mark == crossing.mark)
      if alike > 1 { fail Refusal.overlapping_crossings }

      meeting = tracks.count(other => other.crossings.any(it => it.name == crossing.name))
      if meeting < 2 { fail Refusal.lonely_crossing }
    }
  }
}

// The crossing that a satellite is on at that hour, if any.
fn crossing_at(tracks: [Track], slot: Slot, hour: Hour) -> Name? {
  track = tracks.first_where(it => it.name == slot.track) else panic("a slot is on a track")
  mark = (slot.mark + hour) % track.lap_hours
  track.crossings.first_where(it => it.mark == mark)?.name
}

// Every pass of the week, in order of time. The first can be at hour 1.
pub fn passes(tracks: [Track], slots: [Slot]) -> List<Pass> {
  var found = List<Pass>()
  for hour in 1..=week_hours {
    places = slots.map(slot => crossing_at(tracks, slot, hour))
    for a, place in places {
      crossing = place else continue
      for b in a + 1..places.size {
        if places[b] == place { found.push(Pass { hour, crossing, a, b }) }
      }
    }
  }

  found
}
