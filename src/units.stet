// The names, times and distances that the rest of the game is measured in.

pub const week_hours = 168

// A game's time, in whole hours since its start.
pub type Hour = Int where 0 <= it <= week_hours

// A pass nearer than the first of these is a collision, and one nearer than the second is close.
pub const collision_m = 200
pub const close_m = 500

const name_characters = ascii_set("abcdefghijklmnopqrstuvwxyz0123456789-")

// What a track, a crossing or a satellite is called. It can go in a path as it is.
pub type Name = Text
  where 1 <= it.size <= 32 and it.bytes.all(byte => name_characters.has(byte)),
    "must be 1 to 32 lower-case letters, digits or hyphens"
