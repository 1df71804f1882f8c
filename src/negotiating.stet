// Making and answering proposals. An open one is seen only by its two sides, and holds no fuel.
part of game

const max_proposals_per_satellite = 30

pub fn Game.propose(edit self, user: Str, id: Str, take terms: Terms) {
  (from, to) = (@find_own(user, terms.from), @find(terms.to))
  if @satellites[to].operator is none { fail Refusal.debris_cannot_answer }

  pair = (min(from, to), max(from, to))
  meet = @passes().any(pass => pass.hour == terms.pass_hour and (pass.a, pass.b) == pair)
  if not meet { fail Refusal.no_such_pass }

  burns = terms.burns()
  if burns.is_empty() { fail Refusal.nothing_proposed }
  if burns.any(burn => burn.hour <= @hour) { fail Refusal.hour_has_come }
  if burns.any(burn => burn.hour >= terms.pass_hour) { fail Refusal.too_late_for_pass }

  // The ask isn't checked against the other side's fuel, which would give their private plans away.
  if not can_pay(@satellites[from], terms.offer) { fail Refusal.not_enough_fuel }

  sent = @proposals.count(it => it.terms.from == terms.from)
  if sent >= max_proposals_per_satellite { fail Refusal.too_many_proposals }
  @proposals.push(Proposal { id, terms })
}

fn can_pay(satellite: Satellite, burn: Burn?) -> Bool {
  burn is not some(wanted) or wanted.fuel <= satellite.tank.uncommitted()
}

pub fn Game.may_see(self, user: Str, proposal: Proposal) -> Bool {
  user == @instructor or @satellites.any(it => {
    it.is_operated_by(user) and (it.name == proposal.terms.from or it.name == proposal.terms.to)
  })
}

fn Game.find_open(self, user: Str, id: Str) -> Size {
  at = @proposals.find_where(it => it.id == id and @may_see(user, it))
    else fail Refusal.no_such_proposal
  if @proposals[at].status(@hour) is not :open { fail Refusal.proposal_closed }
  at
}

// Schedules both burns, which everyone then sees and nobody can cancel.
pub fn Game.accept(edit self, user: Str, id: Str) {
  at = @find_open(user, id)
  terms = @proposals[at].terms
  (from, to) = (@find(terms.from), @find_own(user, terms.to))
  if not can_pay(@satellites[to], terms.ask) { fail Refusal.not_enough_fuel }
  if not can_pay(@satellites[from], terms.offer) { fail Refusal.proposer_lacks_fuel }

  if terms.offer is some(burn) {
    @satellites[from].schedule(Plan { id, burn, sharing: :agreed }, @hour)
  }

  if terms.ask is some(burn) {
    @satellites[to].schedule(Plan { id, burn, sharing: :agreed }, @hour)
  }

  // Otherwise two offers that crossed in the post could both be accepted, and undo each other.
  @proposals[at].answer = :accepted
  for edit other in @proposals {
    if other.status(@hour) is :open and other.terms.is_about_same_pass(terms) {
      other.answer = :superseded
    }
  }
}

pub fn Game.decline(edit self, user: Str, id: Str) {
  at = @find_open(user, id)
  _ = @find_own(user, @proposals[at].terms.to)
  @proposals[at].answer = :declined
}

pub fn Game.withdraw(edit self, user: Str, id: Str) {
  at = @find_open(user, id)
  _ = @find_own(user, @proposals[at].terms.from)
  @proposals[at].answer = :withdrawn
}

// The prediction for the pass if both of these burns were shared.
pub fn Game.forecast_if_agreed(self, terms: Terms) -> Forecast {
  var from = @satellites[@find(terms.from)].tracked(), to = @satellites[@find(terms.to)].tracked()
  if terms.offer is some(burn) { from.shared.push(burn) }
  if terms.ask is some(burn) { to.shared.push(burn) }
  forecast(from, to, terms.pass_hour)
}
