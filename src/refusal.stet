// Every way in which the game says no. A client gets the case's name as the error's code.
import error

pub table Refusal        | status: u16 | message: error.Sentence {
  duplicate_track        | 400         | "Two tracks have the same name."
  mark_off_track         | 400         | "A track's marks run from 0 to one less than its lap_hours."
  overlapping_crossings  | 400         | "Each crossing on a track needs its own name and its own mark."
  lonely_crossing        | 400         | "A crossing has to be named on at least two tracks."
  no_such_track          | 400         | "The game has no track of that name."
  no_such_player         | 400         | "Nobody has joined under the operator's name."
  instructor_cannot_play | 400         | "The instructor knows the true positions, so can't operate a satellite."
  not_the_instructor     | 403         | "Only the game's instructor may do that."
  no_such_satellite      | 404         | "The game has no satellite of that name."
  name_taken             | 409         | "Another satellite has that name."
  mark_taken             | 409         | "Another satellite starts at that mark of that track."
  too_many_satellites    | 409         | "A game has at most 30 satellites."
  too_many_passes        | 409         | "A week has at most 2,000 passes."
  already_started        | 409         | "The week has already started."
  not_started            | 409         | "The week hasn't started yet."
  week_is_over           | 409         | "The week is over."
  hour_has_come          | 409         | "That hour has already come. Choose a later one."
  not_your_satellite     | 403         | "Only a satellite's operator may do that."
  no_such_burn           | 404         | "The satellite has no such burn."
  not_enough_fuel        | 409         | "The burn needs more fuel than remains uncommitted."
  already_fired          | 409         | "The burn has already fired."
  agreed_burn            | 409         | "A burn that both sides agreed on can't be canceled."
  too_many_drops         | 409         | "A satellite can cancel at most 30 shared burns."
  no_such_pass           | 400         | "Those two satellites don't meet at that hour."
  nothing_proposed       | 400         | "A proposal needs an offer, an ask or both."
  too_late_for_pass      | 400         | "A proposed burn has to fire before the pass."
  debris_cannot_answer   | 400         | "Debris has no operator to propose to."
  no_such_proposal       | 404         | "You have no such proposal."
  proposal_closed        | 409         | "The proposal is no longer open."
  too_many_proposals     | 409         | "A satellite can make at most 30 proposals."
}

pub fn Refusal.to_error(self) -> error.Error { error.new(@status, @message, code: "{self}") }
