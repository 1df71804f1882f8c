// What one operator proposes to another about a pass.
import ./burns { Burn }
import ./units { Hour, Name }

pub type Note = Text where it.char_count() <= 200

// "`from` will make the burn `offer` if `to` makes the burn `ask`." Either may be left out.
pub data Terms { from: Name, to: Name, pass_hour: Hour, offer: Burn?, ask: Burn?, note: Note = "" }

// A proposal is `superseded` when another about the same pass is accepted. Nobody has to save that
// it's `expired`, since `status` works that out.
pub type Status = open | accepted | declined | withdrawn | superseded | expired

pub data Proposal { id: Text, terms: Terms, answer: Status? = none }

pub fn Terms.burns(self) -> List<Burn> { [@offer, @ask].filter_map(burn => burn) }

pub fn Terms.is_about_same_pass(self, other: Terms) -> Bool {
  @pass_hour == other.pass_hour
    and ((@from, @to) == (other.from, other.to) or (@from, @to) == (other.to, other.from))
}

pub fn Proposal.status(self, now: Hour) -> Status {
  // The rules on fuel and on agreements both rest on which proposals are open.
  claim (result is :open)
    == ((@answer else :open) is :open
      and (@terms.offer is not some(offer) or offer.hour > now)
      and (@terms.ask is not some(ask) or ask.hour > now))

  if @answer is some(answer) and answer is not :open { return answer }
  if @terms.burns().any(burn => burn.hour <= now) { :expired } else { :open }
}

// An offer holds its fuel for as long as it's open. An ask holds none, or a rival could tie it up.
pub fn Proposal.holds(self, satellite: Str, now: Hour) -> Int {
  claim 0 <= result <= 100

  if @terms.from != satellite or @status(now) is not :open { return 0 }
  @terms.offer?.fuel else 0
}

pub fn offered(proposals: [Proposal], satellite: Str, now: Hour) -> Int {
  proposals.sum(it => it.holds(satellite, now))
}

// Accepting one supersedes the other open ones about its pass. Otherwise two offers that crossed in
// the post could both be accepted, and undo each other.
pub fn after_accepting(proposals: [Proposal], at: Size, now: Hour) -> List<Proposal> {
  require at < proposals.size

  claim result.size == proposals.size
  claim result[at].answer == :accepted
  claim every i, was in proposals {
    result[i].id == was.id
      and result[i].terms == was.terms
      and (i == at
        or result[i].answer == was.answer
        or (was.status(now) is :open and result[i].answer == :superseded))
  }

  claim every name: Text {
    result.sum(it => it.holds(name, now)) + proposals[at].holds(name, now)
      <= proposals.sum(it => it.holds(name, now))
  }

  var answered = proposals.map(it => {
    is_superseded = it.status(now) is :open and it.terms.is_about_same_pass(proposals[at].terms)
    if is_superseded { Proposal { ..it, answer: :superseded } } else { it }
  })

  answered[at].answer = :accepted
  answered
}
