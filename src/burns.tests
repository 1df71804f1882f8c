import tasks
import server/scenarios
import ./main { with_server }
import ./samples { burn, plan }
import ./scenes { refusal_in, set_up_example, sign_up, start_duel, start_example_week }

test "a burn slides its satellite 10 m an hour for each unit, from its hour on" {
  burn = Burn { hour: 10, direction: :behind, fuel: 3 }
  expect [burn.slide(9), burn.slide(10), burn.slide(11), burn.slide(34)] == [0, 0, -30, -720]
  expect total_slide([burn, Burn { hour: 20, direction: :ahead, fuel: 3 }], 168) == -300
}

test "fuel is committed when a burn is scheduled, and spent when it fires" {
  var tank = Tank(10)
  tank.schedule(plan("first", 5, :ahead, 6), 0)
  expect tank.unplanned() == 4 and tank.remaining(4) == 10 and tank.remaining(5) == 4
  expect tank.schedule(plan("second", 9, :ahead, 5), 0) fails :not_enough_fuel
  expect tank.schedule(plan("second", 9, :ahead, 5), 6) fails :not_enough_fuel

  tank.schedule(plan("second", 9, :ahead, 4), 0)
  expect tank.unplanned() == 0
}

test "canceling frees a burn's fuel, until it fires" {
  var tank = Tank(10)
  tank.schedule(plan("first", 5, :ahead, 6), 0)
  expect tank.cancel("first", 5) fails :already_fired
  expect tank.cancel("other", 0) fails :no_such_burn

  tank.cancel("first", 4)
  expect tank.unplanned() == 10
}

test "a burn can't be scheduled for an hour that has come" {
  var tank = Tank(10)
  expect tank.schedule(plan("late", each(0, 4, 5), :ahead, 1), 5) fails :hour_has_come
}

test "only shared burns are listed as shared" {
  var tank = Tank(10)
  for id in ["first", "second"] { tank.schedule(plan(id, id.size, :ahead, 1), 0) }
  expect tank.shared() == []

  tank.share("second", 0)
  expect tank.shared().map(burn => burn.hour) == [6]
}

test "a plan records when it was made, and when it was first shared" {
  var tank = Tank(10)
  sharing = each(Sharing.all)
  tank.schedule(plan("first", 5, :ahead, 1, sharing), 2)
  expect (tank.plans[0].shared_hour is none) == (sharing is :private)

  for now in [7, 9] { tank.share("first", now) }
  expect tank.plans[0].planned_hour == 2
  expect tank.plans[0].shared_hour == if sharing is :private { 7 } else { 2 }
}

test "a burn takes whole units of fuel" with scenarios {
  with_server(() => {
    (_, ann, _) = start_duel()
    for fuel in ["0", "-1", "1.5"] {
      body = `{"hour":1,"direction":"ahead","shared":true,"fuel":FUEL}`.replace("FUEL", fuel)
      expect ann.client.post("{ann.game}/satellites/a/burns", body).status() == 400
    }

    refused = ann.schedule("a", burn(1, :ahead, 11), shared: false)
    expect refused.text_at("error") == "not_enough_fuel"
    expect ann.schedule("a", burn(1, :ahead, 10), shared: false).status() == 201
  })
}

test "before the start, a burn is refused first for whose it is" with scenarios {
  with_server(() => {
    (ann, bob, _) = (sign_up("ann"), sign_up("bob"), sign_up("cyd"))
    ida = set_up_example(sign_up("ida"))
    for (player, refusal) in [(ann, "409 not_started"), (bob, "403 not_your_satellite")] {
      reply = ida.seat_for(player).schedule("aster", burn(5, :ahead, 1), shared: true)
      expect refusal_in(reply) == refusal
    }
  })
}

test "a burn that's both late and short of fuel is refused as late" with scenarios {
  with_server(() => {
    (ida, ann, _, _) = start_example_week()
    ida.skip(5)
    for (hour, refusal) in [(5, "409 hour_has_come"), (6, "409 not_enough_fuel")] {
      expect refusal_in(ann.schedule("aster", burn(hour, :ahead, 8), shared: true)) == refusal
    }
  })
}

test "burns that are sent together can't share the same fuel" with scenarios {
  with_server(() => {
    (_, ann, _) = start_duel()
    statuses = simulate(only: [], () => tasks.map_index(3, i => {
      ann.schedule("a", burn(1 + i, :ahead, 4), shared: false).status()
    }))

    expect statuses.sorted() == [201, 201, 409]
  })
}

test "whatever fails, an acknowledged burn is kept and a retry doesn't pay twice" with scenarios {
  with_server(() => {
    (_, ann, _) = start_duel()
    senders = ["k", "l"].map(key => ann.seat_for(ann.client.with_header("idempotency-key", key)))
    wanted = burn(9, :ahead, 3)
    replies = simulate(() => tasks.map(senders, it => it.schedule("a", wanted, shared: false)))
    for reply in replies {
      if reply.end is :status(201) { expect ann.view().contains(reply.text_at("id")) }
    }

    for sender in senders {
      expect sender.schedule("a", wanted, shared: false).status() == 201
    }

    expect ann.view().int_at("satellites.0.fuel.uncommitted") == 4
  })
}
