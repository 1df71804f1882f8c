// Every way in which the game says no. A client gets the case's name as the error's code.
import error

pub table Refusal       | status: u16 | message: error.Sentence {
  duplicate_track       | 400         | "Two tracks have the same name."
  mark_off_track        | 400         | "A track's marks run from 0 to one less than its lap_hours."
  overlapping_crossings | 400         | "Each crossing on a track needs its own name and its own mark."
  lonely_crossing       | 400         | "A crossing has to be named on at least two tracks."
}

pub fn Refusal.to_error(self) -> error.Error { error.new(@status, @message, code: "{self}") }
