// One training week. Nothing here uses a port: the routes pass in the time, the noise and the ids.
import server/store
import ./refusal { Refusal }
import ./satellite { Satellite }
import ./tracks { Pass, Tracks, check_layout, passes }

const max_satellites = 30
const max_passes = 2_000

pub type Title = Text where 1 <= it.char_count() <= 80

pub type Game {
  pub readonly title: Title,
  pub readonly instructor: Text,  // a member's id
  pub readonly tracks: Tracks,
  pub readonly satellites: List<Satellite> = [],
}

pub Game is store.Row

pub fn Game.new(take title: Title, instructor: Str, take tracks: Tracks) -> Game {
  check_layout(tracks)
  Game { title, instructor, tracks }
}

pub fn Game.includes(self, user: Str) -> Bool {
  @instructor == user or @satellites.any(satellite => satellite.is_operated_by(user))
}

pub fn Game.check_instructor(self, user: Str) {
  if @instructor != user { fail Refusal.not_the_instructor }
}

// The position of a satellite in the game's list.
pub fn Game.find(self, name: Str) -> Size {
  @satellites.find_where(satellite => satellite.name == name) else fail Refusal.no_such_satellite
}

pub fn Game.passes(self) -> List<Pass> { passes(@tracks, @satellites.map(it => it.slot)) }

pub fn Game.place(edit self, user: Str, take new: Satellite) {
  @check_instructor(user)
  if new.is_operated_by(@instructor) { fail Refusal.instructor_cannot_play }

  track = @tracks.first_where(it => it.name == new.slot.track) else fail Refusal.no_such_track
  if new.slot.mark >= track.lap_hours { fail Refusal.mark_off_track }
  if @satellites.any(it => it.name == new.name) { fail Refusal.name_taken }
  if @satellites.any(it => it.slot == new.slot) { fail Refusal.mark_taken }
  if @satellites.size >= max_satellites { fail Refusal.too_many_satellites }

  slots = @satellites.map(it => it.slot) + [new.slot]
  if passes(@tracks, slots).size > max_passes { fail Refusal.too_many_passes }
  @satellites.push(new)
}

pub fn Game.remove(edit self, user: Str, name: Str) {
  @check_instructor(user)
  _ = @satellites.remove(@find(name))
}
