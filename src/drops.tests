// Tests of burns that are canceled while shared.
import tasks
import server/scenarios { kill, start }
import ./example { first_pass }
import ./main { with_server }
import ./samples { burn, duel, plan }
import ./scenes { Seat, agree_to_dodge, column, start_example_week, summary_at }
import ./stories { story }

test "drops go by satellite, and then as they were canceled" {
  var game = duel()
  for (user, name, hour) in [("bo", "b", 5), ("ann", "a", 6), ("ann", "a", 7), ("ann", "a", 8)] {
    game.schedule(user, name, plan("at-{hour}", hour, :ahead, 1))
    game.share(user, name, "at-{hour}")
  }

  game.cancel("bo", "b", "at-5")
  for id in ["at-7", "at-8", "at-6"] { game.cancel("ann", "a", id) }
  expect story(game, "bo", 48, "b", "a").dropped.map(it => it.id)
    == ["at-7", "at-8", "at-6", "at-5"]
}

test "a dodge that's announced and dropped between two sweeps is on record for everyone"
    with scenarios {
  with_server(() => {
    (ida, ann, bob, cyd) = start_example_week()
    ida.skip(19)
    id = ann.schedule("aster", burn(24, :behind, 7), shared: true).text_at("id")
    expect bob.story(first_pass).text_at("burns.0.id") == id
    ida.skip(23)
    expect ann.cancel("aster", id).status() == 204
    expect ann.cancel("aster", id).text_at("error") == "no_such_burn"
    if each(false, true) {
      kill()
      start([])
    }

    dropped = `[{"satellite":"aster","id":"`
      + id
      + `","hour":24,"direction":"behind","fuel":7,"shared_hour":19,"canceled_hour":23}]`
    for hour in [23, 30, 168] {
      if hour > 23 { ida.skip(hour) }
      for reader in [ann, bob, cyd, ida] {
        told = reader.story(first_pass)
        expect told.json_at("dropped") == dropped and told.json_at("burns") == "[]"
      }

      expect ann.view().int_at("satellites.0.fuel.uncommitted") == 7
    }

    past = bob.story(first_pass)
    expect past.text_at("result.outcome") == "collision"
    expect summary_at(past, "result") == "100 [100,100] coasted"
    expect bob.story("58/aster/cedar").json_at("dropped") == dropped
    expect bob.story("44/birch/cedar").json_at("dropped") == "[]"
  })
}

test "forecasts show a dodge that was announced and then dropped" with scenarios {
  with_server(() => {
    (ida, ann, bob, _) = start_example_week()
    id = ann.schedule("aster", burn(10, :behind, 3), shared: true).text_at("id")
    announced = bob.story(first_pass)
    expect announced.json_at("now.shared_slide_m") == "[-600,0]"
    expect column(announced, "forecasts", "shared_slide_m") == "[0,0]"

    ida.skip(7)
    before = bob.story(first_pass).json_at("forecasts.1")
    expect ann.cancel("aster", id).status() == 204
    ida.skip(12)
    dropped = bob.story(first_pass)
    expect column(dropped, "forecasts", "shared_slide_m") == "[0,0] [-600,0] [0,0]"
    expect dropped.json_at("forecasts.1") == before and dropped.json_at("burns") == "[]"
  })
}

test "a drop says when it was shared and canceled, and never when it was planned" with scenarios {
  with_server(() => {
    (ida, ann, bob, _) = start_example_week()
    id = ann.schedule("aster", burn(20, :behind, 2), shared: false).text_at("id")
    ida.skip(3)
    expect ann.share("aster", id).status() == 204
    ida.skip(7)
    expect ann.cancel("aster", id).status() == 204

    dropped = `[{"satellite":"aster","id":"`
      + id
      + `","hour":20,"direction":"behind","fuel":2,"shared_hour":3,"canceled_hour":7}]`
    for reader in [ann, bob, ida] {
      told = reader.story(first_pass)
      expect told.json_at("dropped") == dropped
      expect column(told, "forecasts", "shared_slide_m") == "[0,0] [-200,0]"
    }
  })
}

test "a story has no drop of a burn that was private, or that wasn't before its pass"
    with scenarios {
  with_server(() => {
    (ida, ann, bob, cyd) = start_example_week()
    ida.skip(19)
    (hour, shared) = each((24, false), (30, true))
    id = ann.schedule("aster", burn(hour, :behind, 7), shared).text_at("id")
    ida.skip(23)
    expect ann.cancel("aster", id).status() == 204
    for reader in [ann, bob, cyd, ida] {
      expect reader.story(first_pass).json_at("dropped") == "[]"
    }
  })
}

// Ann announces a burn and cancels it, that many times. Returns the ids that Bob saw, as `column`
// does.
fn drop_burns(ann: Seat, bob: Seat, count: Size) -> Text {
  var ids = List<Text>()
  for _ in 0..count {
    id = ann.schedule("aster", burn(10, :ahead, 1), shared: true).text_at("id")
    ids.push(bob.story(first_pass).json_at("burns.0.id"))
    expect ann.cancel("aster", id).status() == 204
  }

  ids.join(" ")
}

test "a satellite may drop 30 shared burns in a week" with scenarios {
  with_server(() => {
    (ida, ann, bob, _) = start_example_week()
    ids = drop_burns(ann, bob, 30)
    another = burn(10, :ahead, 1)
    last = ann.schedule("aster", another, shared: true).text_at("id")
    refused = ann.cancel("aster", last)
    expect refused.status() == 409 and refused.text_at("error") == "too_many_drops"
    told = bob.story(first_pass)
    expect column(told, "dropped", "id") == ids and told.text_at("burns.0.id") == last

    private = ann.schedule("aster", another, shared: false).text_at("id")
    expect ann.cancel("aster", private).status() == 204
    rivals = bob.schedule("birch", another, shared: true).text_at("id")
    expect bob.cancel("birch", rivals).status() == 204

    agree_to_dodge(ida, ann, bob, hour: 5, fuel: 1)
    agreed = ann.story(first_pass).text_at("burns.0.id")
    expect ann.cancel("aster", agreed).text_at("error") == "agreed_burn"
    ida.skip(10)
    expect ann.cancel("aster", last).text_at("error") == "already_fired"
  })
}

test "when two cancels race for the last drop, one burn is dropped and the other stands"
    with scenarios {
  with_server(() => {
    (_, ann, bob, _) = start_example_week()
    _ = drop_burns(ann, bob, 29)
    ids = [11, 12].map(hour => {
      ann.schedule("aster", burn(hour, :ahead, 1), shared: true).text_at("id")
    })

    statuses = simulate(only: [], () => tasks.map(ids, id => ann.cancel("aster", id).status()))
    expect statuses.sorted() == [204, 409]
    told = bob.story(first_pass)
    expect told.int_at("dropped.size") == 30 and told.int_at("burns.size") == 1
    expect (told.int_at("dropped.29.hour"), told.int_at("burns.0.hour"))
      == if statuses[0] == 204 { (11, 12) } else { (12, 11) }
  })
}
