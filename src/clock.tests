// Tests in which time passes, with and without an outage.
import server/scenarios { day, kill, start, wait }
import ./example { first_pass }
import ./game { Game }
import ./main { with_server }
import ./proposals { Terms }
import ./samples { burn, duel, empty_game }
import ./scenes {
  Outage, column, create_game, dodge_apart, hold_up_clock, sign_up, start_duel, start_example_week,
}

test "time only goes forward, and stops after 168 hours" {
  var game = empty_game("ida")
  var rng = random.new(1)
  began = Moment.epoch()
  game.start("ida", began)
  game.catch_up(began + 1h, edit rng)
  expect game.hour == 1 and game.next_hour_at() == began + 2h
  expect game.skip("ida", 1, began, edit rng) fails :hour_has_come
  expect game.skip("ann", 2, began, edit rng) fails :not_the_instructor

  game.skip("ida", 167, began + 90m, edit rng)
  expect game.hour == 167 and game.next_hour_at() == began + 150m
  game.catch_up(began + 150m, edit rng)
  expect game.stage is :over and game.next_hour_at() is none
  expect game.skip("ida", 168, began, edit rng) fails :week_is_over
}

test "an hour lasts as long as the instructor chose" {
  var game = Game("Quick", "ida", empty_game("ida").tracks, 5), rng = random.new(1)
  game.start("ida", Moment.epoch())
  game.catch_up(Moment.epoch() + 5s, edit rng)
  expect game.next_hour_at() == Moment.epoch() + 10s
}

test "catching up begins just the hours that are due, with their sweeps" {
  var game = duel(), rng = random.new(1)
  (elapsed, hour, swept) =
    each((-1h, 0, 0), (1h - 1us, 0, 0), (12h - 1us, 11, 6), (12h, 12, 12), (9000h, 168, 168))

  game.catch_up(Moment.epoch() + elapsed, edit rng)
  expect game.hour == hour and game.satellites.all(it => it.fix.hour == swept)
}

test "the week runs by itself, and catches up after the server has been down" with scenarios {
  with_server(() => {
    ida = create_game(sign_up("ida"))
    wait(2h)
    expect ida.start().int_at("hour") == 0
    wait(150m)
    expect ida.view().int_at("hour") == 2

    kill()
    wait(day)
    start([])
    wait(1m)
    expect ida.view().int_at("hour") == 26

    ida.skip(167)
    wait(59m)
    expect ida.view().text_at("stage") == "running"
    wait(2m)
    expect ida.view().text_at("stage") == "over"
  })
}

type LateMove = burn | cancel | accept | propose | skip

test "a move that comes straight after an outage can't reach back into it" with scenarios {
  with_server(() => {
    (ida, ann, bo) = start_duel()
    planned = ann.schedule("a", burn(30, :ahead, 1), shared: false).text_at("id")
    proposal = ann.propose(dodge_apart()).text_at("id")
    hold_up_clock(each(Outage.all), 50h + 30m)

    late = burn(50, :ahead, 1)
    late_ask = Terms { from: "b", to: "a", pass_hour: 144, offer: none, ask: late }
    (reply, code) = match each(LateMove.all) {
      :burn => (bo.schedule("b", late, shared: false), "hour_has_come")
      :cancel => (ann.cancel("a", planned), "already_fired")
      :accept => (bo.answer(proposal, :accept), "proposal_closed")
      :propose => (bo.propose(late_ask), "hour_has_come")
      :skip => (ida.try_skip(40), "hour_has_come")
    }

    expect reply.status() == 409 and reply.text_at("error") == code
    expect bo.schedule("b", burn(51, :ahead, 1), shared: false).status() == 201

    wait(2m)
    report = ann.get("report")
    expect report.int_at("hour") == 50 and report.int_at("passes.0.miss_m") == 180
  })
}

test "a move that comes straight after an outage is in none of that outage's forecasts"
    with scenarios {
  with_server(() => {
    (_, ann, bob, _) = start_example_week()
    hold_up_clock(each(Outage.all), 12h + 30m)
    expect ann.schedule("aster", burn(20, :behind, 3), shared: true).status() == 201
    story = bob.story(first_pass)
    expect column(story, "forecasts", "shared_slide_m") == "[0,0] [0,0] [0,0]"
    expect story.json_at("now.shared_slide_m") == "[-300,0]"
      and story.int_at("burns.0.shared_hour") == 12
  })
}
