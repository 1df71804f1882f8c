// How a game is saved, and how one that an earlier release saved is read.
part of game

pub Game is store.Row {
  version = 2

  // Offers used to hold no fuel, so an open one may have none behind it. They all lapse, since
  // picking out the unpaid ones would give their proposers' private plans away.
  fn upgrade(take old: GameV1) -> Game {
    GameV1 { title, instructor, tracks, satellites, seconds_per_hour, stage, hour, .. } = old
    proposals = old.proposals.map(it => lapsed(it, hour))
    Game { title, instructor, tracks, satellites, seconds_per_hour, stage, hour, proposals }
  }
}

fn lapsed(proposal: Proposal, now: Hour) -> Proposal {
  if proposal.status(now) is :open and proposal.terms.offer is not none {
    Proposal { ..proposal, answer: :expired }
  } else {
    proposal
  }
}

type GameV1 {
  title: Title,
  instructor: Text,
  tracks: Tracks,
  satellites: List<Satellite> = [],
  seconds_per_hour: Pace,
  stage: Stage = :setting_up,
  hour: Hour = 0,
  proposals: List<Proposal> = [],
}
  claim (@stage is :over) == (@hour == week_hours)
  claim if @stage is :setting_up { @proposals.is_empty() }
  // allow(slow-guard): A game has at most 30 satellites.
  claim every i in 0..@satellites.size {
    every j in 0..i { @satellites[i].name != @satellites[j].name }
  }
  claim every proposal in @proposals { proposal.terms.from != proposal.terms.to }

pub GameV1 is store.Row
