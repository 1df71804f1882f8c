// One training week. Nothing here uses a port: the routes pass in the time, the noise and the ids.
import server/store

pub type Title = Text where 1 <= it.char_count() <= 80

pub type Game {
  pub readonly title: Title,
  pub readonly instructor: Text,  // a member's id
}

pub Game is store.Row

pub fn Game.new(take title: Title, instructor: Str) -> Game { Game { title, instructor } }
