// What one operator proposes to another about a pass.
import ./burns { Burn }
import ./units { Hour, Name }

pub type Note = Text where it.char_count() <= 200

// "`from` will make the burn `offer` if `to` makes the burn `ask`." Either may be left out.
pub data Terms { from: Name, to: Name, pass_hour: Hour, offer: Burn?, ask: Burn?, note: Note = "" }

// A proposal is `superseded` when another about the same pass is accepted. Nobody has to save that
// it's `expired`, since `status` works that out.
pub type Status = open | accepted | declined | withdrawn | superseded | expired

pub data Proposal { id: Text, terms: Terms, answer: Status? = none }

pub fn Terms.burns(self) -> List<Burn> { [@offer, @ask].filter_map(burn => burn) }

pub fn Terms.is_about_same_pass(self, other: Terms) -> Bool {
  @pass_hour == other.pass_hour
    and ((@from, @to) == (other.from, other.to) or (@from, @to) == (other.to, other.from))
}

pub fn Proposal.status(self, now: Hour) -> Status {
  if @answer is some(answer) { return answer }
  if @terms.burns().any(burn => burn.hour <= now) { :expired } else { :open }
}
