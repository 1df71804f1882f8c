import tasks
import server/scenarios { kill, start }
import ./example { first_pass }
import ./game { Game }
import ./main { with_server }
import ./samples { burn, duel, plan, satellite, skip_to, split_dodge, week_with }
import ./scenes {
  column, create_game, dodge_apart, has_field, refusal_in, set_up_example, sign_up, start_duel,
  start_example_week, summary_at,
}

fn statuses(game: Game) -> List<Status> { game.proposals.map(it => it.status(game.hour)) }

fn uncommitted(game: Game) -> List<Int> { game.satellites.map(it => game.uncommitted(it)) }

test "a proposal moves nothing until it's accepted, and then binds both sides" {
  var game = duel()
  game.propose("ann", "p", split_dodge())
  expect game.warnings() == duel().warnings() and uncommitted(game) == [8, 10]
  expect game.prediction_if_agreed(split_dodge()).gap_m == 1700

  game.accept("bo", "p")
  expect game.warnings()[0].outlook.value.predicted_miss_m == 1700 and uncommitted(game) == [8, 7]
  expect game.cancel("ann", "a", "p") fails :agreed_burn
  expect game.accept("bo", "p") fails :proposal_closed
}

test "if the receiver has since committed their fuel, neither burn is scheduled" {
  var game = duel()
  game.propose("ann", "p", split_dodge())
  game.schedule("bo", "b", plan("x", 9, :ahead, 9))
  before = copy game
  expect game.accept("bo", "p") fails :not_enough_fuel
  expect game == before
}

test "an open offer holds its fuel, so a private burn can't make accepting fail" {
  var game = duel()
  game.schedule("ann", "a", plan("x", 1, :ahead, 3, :shared))
  game.propose("ann", "p", Terms { ..split_dodge(), offer: burn(8, :ahead, 3) })
  expect game.schedule("ann", "a", plan("y", 9, :ahead, 5)) fails :not_enough_fuel

  game.schedule("ann", "a", plan("y", 9, :ahead, 4))
  expect game.propose("ann", "q", Terms { ..split_dodge(), pass_hour: 144 }) fails :not_enough_fuel
  game.accept("bo", "p")
  expect uncommitted(game) == [0, 7]
}

type Ending = declined | withdrawn | expired

test "an offer's fuel is free again once it's closed" {
  var game = duel()
  game.propose("ann", "p", split_dodge())
  match each(Ending.all) {
    :declined => game.decline("bo", "p")
    :withdrawn => game.withdraw("ann", "p")
    :expired => skip_to(edit game, 8)
  }

  expect game.schedule("ann", "a", plan("x", 9, :ahead, 10)) succeeds
}

test "accepting may use the fuel of an offer that it supersedes, and of no other" {
  var game = duel()
  pass_hour: Hour = each(48, 144)
  game.propose("bo", "q", Terms {
    from: "b",
    to: "a",
    pass_hour,
    offer: burn(8, :ahead, 8),
    ask: none,
  })

  game.propose("ann", "p", split_dodge())
  if pass_hour == 48 {
    game.accept("bo", "p")
    expect uncommitted(game) == [8, 7]
  } else {
    expect game.accept("bo", "p") fails :not_enough_fuel
  }
}

test "only the receiver answers, and only the sender withdraws" {
  var game = duel()
  expect game.propose("bo", "p", split_dodge()) fails :not_your_satellite

  for id in ["p", "q"] { game.propose("ann", id, split_dodge()) }
  expect game.accept(each("ann", "ida"), "p") fails :not_your_satellite
  expect game.decline("ann", "p") fails :not_your_satellite
  expect game.withdraw("bo", "p") fails :not_your_satellite
  expect game.accept("cy", "p") fails :no_such_proposal

  game.decline("bo", "p")
  game.withdraw("ann", "q")
  expect statuses(game) == [:declined, :withdrawn]
  expect game.accept("bo", each("p", "q")) fails :proposal_closed
}

test "accepting a proposal supersedes the others about that pass" {
  var game = duel()
  game.propose("ann", "p", split_dodge())
  game.propose("bo", "q", Terms { ..split_dodge(), from: "b", to: "a" })
  game.propose("ann", "r", Terms { ..split_dodge(), pass_hour: 144 })
  game.accept("ann", "q")
  expect statuses(game) == [:superseded, :accepted, :open]
}

test "a proposal expires when its first burn would have fired" {
  var game = duel()
  game.propose("ann", "p", split_dodge())
  skip_to(edit game, 7)
  expect statuses(game) == [:open]

  skip_to(edit game, 8)
  expect statuses(game) == [:expired]
  expect game.accept("bo", "p") fails :proposal_closed
  expect game.propose("ann", "q", split_dodge()) fails :hour_has_come
}

test "a proposal needs a real pass, and a burn that could change it" {
  var game = duel()
  terms = split_dodge()
  expect game.propose("ann", "p", Terms { ..terms, pass_hour: 47 }) fails :no_such_pass
  expect game.propose("ann", "p", Terms { ..terms, to: "a" }) fails :no_such_pass
  expect game.propose("ann", "p", Terms { ..terms, offer: none, ask: none }) fails :nothing_proposed
  expect game.propose("ann", "p", Terms {
    ..terms,
    ask: burn(48, :ahead, 1),
  }) fails :too_late_for_pass

  expect game.propose("ann", "p", Terms {
    ..terms,
    offer: burn(8, :ahead, 11),
  }) fails :not_enough_fuel

  for i in 0..30 { game.propose("ann", "{i}", Terms { ..terms, offer: none }) }
  expect game.propose("ann", "p", terms) fails :too_many_proposals
}

test "debris can't be asked" {
  var game = week_with([satellite("a", "ann", "polar", 0), satellite("b", none, "low", 0)])
  expect game.propose("ann", "p", split_dodge()) fails :debris_cannot_answer
}

test "a proposal's prediction becomes the warning once it's accepted" with scenarios {
  with_server(() => {
    (ida, ann, bo) = start_duel()
    id = ann.propose(dodge_apart()).text_at("id")
    listed = bo.get("proposals")
    expect listed.body == ann.get("proposals").body
    expect ann.answer(id, :accept).status() == 403
    expect bo.answer(id, :accept).status() == 204
    expect ann.get("warnings").int_at("warnings.0.predicted_miss_m")
      == listed.int_at("proposals.0.if_accepted.predicted_miss_m")

    kill()
    start([])
    ida.skip(48)
    expect ann.get("proposals").text_at("proposals.0.status") == "accepted"
    expect ann.get("report").int_at("passes.0.miss_m") == 2000
  })
}

test "an offer holds its fuel until the hour of the ask, if that comes first" with scenarios {
  with_server(() => {
    (ida, ann, _, _) = start_example_week()
    ida.skip(5)
    (offer, ask) = (burn(20, :behind, 5), burn(10, :ahead, 1))
    terms = Terms { from: "aster", to: "birch", pass_hour: 30, offer, ask }
    expect ann.propose(terms).status() == 201

    ida.skip(9)
    expect ann.view().json_at("satellites.0.fuel") == `{"remaining":7,"offered":5,"uncommitted":2}`

    ida.skip(10)
    listed = ann.get("proposals")
    expect listed.text_at("proposals.0.status") == "expired"
      and not has_field(listed, "if_accepted")
    expect ann.view().json_at("satellites.0.fuel") == `{"remaining":7,"offered":0,"uncommitted":7}`
  })
}

test "someone who operates both sides can agree with themselves, and is bound by it"
    with scenarios {
  with_server(() => {
    players = ["ann", "cyd"].map(name => sign_up(name))
    ida = set_up_example(sign_up("ida"), birch_operator: "ann")
    (ann, cyd) = (ida.seat_for(players[0]), ida.seat_for(players[1]))
    expect ida.start().status() == 200

    (offer, ask) = (burn(2, :behind, 1), burn(2, :ahead, 1))
    id = ann.propose(Terms { from: "aster", to: "birch", pass_hour: 30, offer, ask }).text_at("id")
    expect ann.answer(id, :accept).status() == 204
    ida.skip(1)
    expect ann.share("aster", id).status() == 204

    told = cyd.story(first_pass)
    expect column(told, "burns", "id") == "\"{id}\" \"{id}\""
    expect column(told, "burns", "sharing") == `"agreed" "agreed"`
    expect column(told, "burns", "shared_hour") == "0 0"
    expect refusal_in(ann.cancel("aster", id)) == "409 agreed_burn"

    ida.skip(30)
    expect summary_at(cyd.story(first_pass), "result") == "660 [380,380] helped"
  })
}

test "a third player can't see or answer a proposal" with scenarios {
  with_server(() => {
    ida = create_game(sign_up("ida"))
    (ann, _, cy) = (ida.seat_for(sign_up("ann")), sign_up("bo"), ida.seat_for(sign_up("cy")))
    _ = ida.place("a", "ann", "polar")
    _ = ida.place("b", "bo", "low")
    _ = ida.place("c", "cy", "low", mark: 1)
    _ = ida.start()

    id = ann.propose(dodge_apart()).text_at("id")
    expect cy.get("proposals").int_at("proposals.size") == 0
    expect cy.answer(id, :accept).status() == 404
    expect ida.get("proposals").int_at("proposals.size") == 1
  })
}

test "when an acceptance races a withdrawal, both burns are scheduled or neither is"
    with scenarios {
  with_server(() => {
    (ida, ann, bo) = start_duel()
    id = ann.propose(dodge_apart()).text_at("id")
    statuses = simulate(only: [], () => tasks.map_index(2, i => {
      if i == 0 { bo.answer(id, :accept).status() } else { ann.answer(id, :withdraw).status() }
    }))

    expect statuses.sorted() == [204, 409]
    seen = ida.view()
    left = [0, 1].map(at => seen.int_at("satellites.{at}.fuel.uncommitted"))
    expect left == if statuses[0] == 204 { [8, 7] } else { [10, 10] }
  })
}

test "when an acceptance races the proposer's burn for its fuel, the acceptance wins"
    with scenarios {
  with_server(() => {
    (ida, ann, bo) = start_duel()
    id = ann.propose(dodge_apart()).text_at("id")
    expect ann.view().json_at("satellites.0.fuel") == `{"remaining":10,"offered":2,"uncommitted":8}`
    replies = simulate(only: [], () => tasks.map_index(2, i => {
      if i == 0 { return bo.answer(id, :accept) }
      ann.schedule("a", burn(9, :ahead, 9), shared: false)
    }))

    expect replies.map(it => it.status()) == [204, 409]
    seen = ida.view()
    expect [0, 1].map(at => seen.int_at("satellites.{at}.fuel.uncommitted")) == [8, 7]
  })
}
