// Making and answering proposals. An open one is seen only by its two sides.
part of game

const max_proposals_per_satellite = 30

pub fn Game.propose(edit self, user: Str, id: Str, take terms: Terms) {
  (from, to) = (@find_own(user, terms.from), @find(terms.to))
  if @satellites[to].operator is none { fail Refusal.debris_cannot_answer }
  _ = @find_pass(terms.pass_hour, from, to)

  burns = terms.burns()
  if burns.is_empty() { fail Refusal.nothing_proposed }
  if burns.any(burn => burn.hour <= @hour) { fail Refusal.hour_has_come }
  if burns.any(burn => burn.hour >= terms.pass_hour) { fail Refusal.too_late_for_pass }

  // The ask isn't checked against the other side's fuel, which would give their private plans away.
  if terms.offer is some(burn) and burn.fuel > @uncommitted(@satellites[from]) {
    fail Refusal.not_enough_fuel
  }

  sent = @proposals.count(it => it.terms.from == terms.from)
  if sent >= max_proposals_per_satellite { fail Refusal.too_many_proposals }
  @proposals.push(Proposal { id, terms })
}

pub fn Game.may_see_proposal(self, user: Str, proposal: Proposal) -> Bool {
  user == @instructor or @satellites.any(it => {
    it.is_operated_by(user) and (it.name == proposal.terms.from or it.name == proposal.terms.to)
  })
}

fn Game.find_open(self, user: Str, id: Str) -> Size {
  claim if succeeds {
    result < @proposals.size
      and @proposals[result].id == id
      and @proposals[result].status(@hour) is :open
  }

  at = @proposals.find_where(it => it.id == id and @may_see_proposal(user, it))
    else fail Refusal.no_such_proposal
  if @proposals[at].status(@hour) is not :open { fail Refusal.proposal_closed }
  at
}

// Schedules both burns, which everyone then sees and nobody can cancel.
pub fn Game.accept(edit self, user: Str, id: Str) {
  claim if succeeds { changes.keeps_agreements(old self, self, user) }
  claim if fails { identical(self, old self) }

  at = @find_open(user, id)
  terms = copy @proposals[at].terms
  (from, to) = (@find(terms.from), @find_own(user, terms.to))
  answered = after_accepting(@proposals, at, @hour)

  // The receiver may use what their own superseded offers held. The proposer's fuel isn't looked
  // at, since the offer has held it, and a refusal would give their private plans away.
  available = @satellites[to].tank.unplanned() - offered(answered, terms.to, @hour)
  if terms.ask is some(burn) and burn.fuel > available { fail Refusal.not_enough_fuel }

  prove @proposals[at].holds(terms.from, @hour) == (terms.offer?.fuel else 0)
  prove (terms.offer?.fuel else 0) + answered.sum(it => it.holds(terms.from, @hour))
    <= @satellites[from].tank.unplanned()
  prove from != to
  prove every i in 0..@satellites.size {
    @satellites[i].tank.plans.sum(plan => plan.burn.fuel)
        + answered.sum(it => it.holds(@satellites[i].name, @hour))
        + (if i == from { terms.offer?.fuel else 0 } else { 0 })
        + (if i == to { terms.ask?.fuel else 0 } else { 0 })
      <= @satellites[i].tank.capacity
  }

  // A tank can't refuse either burn by now. The ask was checked above because a refusal here would
  // come after the offer had been scheduled.
  @proposals = answered
  if terms.offer is some(burn) {
    @satellites[from].schedule(Plan { id, burn, sharing: :agreed }, @hour)
  }

  if terms.ask is some(burn) {
    @satellites[to].schedule(Plan { id, burn, sharing: :agreed }, @hour)
  }
}

pub fn Game.decline(edit self, user: Str, id: Str) {
  at = @find_open(user, id)
  _ = @find_own(user, @proposals[at].terms.to)
  @proposals[at].answer = :declined
}

pub fn Game.withdraw(edit self, user: Str, id: Str) {
  at = @find_open(user, id)
  _ = @find_own(user, @proposals[at].terms.from)
  @proposals[at].answer = :withdrawn
}

// The prediction for the pass if both of these burns were shared.
pub fn Game.prediction_if_agreed(self, terms: Terms) -> Prediction {
  var from = @satellites[@find(terms.from)].tracked(), to = @satellites[@find(terms.to)].tracked()
  if terms.offer is some(burn) { from.shared.push(burn) }
  if terms.ask is some(burn) { to.shared.push(burn) }
  prediction(from, to, terms.pass_hour)
}
