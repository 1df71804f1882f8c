// One training week. Nothing here uses a port: the routes pass in the time, the noise and the ids.
import server/store
import ./tracks { Tracks, check_layout }

pub type Title = Text where 1 <= it.char_count() <= 80

pub type Game {
  pub readonly title: Title,
  pub readonly instructor: Text,  // a member's id
  pub readonly tracks: Tracks,
}

pub Game is store.Row

pub fn Game.new(take title: Title, instructor: Str, take tracks: Tracks) -> Game {
  check_layout(tracks)
  Game { title, instructor, tracks }
}
