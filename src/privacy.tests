// Tests that a rival learns nothing of private plans. Most of them play twice, with and without
// Ann's secret, and compare all that Bo is sent.
import json
import server/scenarios { anonymous }
import server/two_worlds
import ./burns { Burn, Direction, Plan }
import ./example { first_pass }
import ./game { Game }
import ./main { with_server }
import ./proposals { Terms }
import ./samples { burn, satellite, skip_to, week_with }
import ./scenes { column, dodge_apart, has_field, start_duel, start_example_week, summary_at }
import ./stories { story }
import ./views { game_view, report }

type Delay = Int where 0 <= it <= 4
type Small = Int where 1 <= it <= 3
type Fate = stands | dropped | never_shared

// Ann plans it at hour `planned`, and shares it or gives it up `kept_private` hours later.
data Idea {
  planned: Delay,
  kept_private: Delay,
  hours_to_spare: Small,
  direction: Direction,
  fuel: Small,
  fate: Fate,
}

type Ideas = List<Idea> where it.size <= 30  // so that she's never short of fuel or drops

fn sent_to_bo(game: Game) -> List<Text> {
  [
    json.encode(game_view(game, "bo", "Ida")),
    json.encode(game.warnings()),
    json.encode(game.preview("a", Burn { hour: 40, direction: :ahead, fuel: 1 })),
    json.encode(report(game, "bo", 0, none)),
    json.encode(story(game, "bo", 48, "a", "b")),
  ]
}

test "a rival can't tell how early I planned, or what I canceled while private" (ideas: Ideas) {
  var early =
    week_with([satellite("a", "ann", "polar", 0, fuel: 100), satellite("b", "bo", "low", 0)])
  var late = copy early
  for now in 0..12 {
    for number, idea in ideas {
      decided = idea.planned + idea.kept_private
      (id, hour) = ("{number}", decided + idea.hours_to_spare)
      burn = Burn { hour, direction: idea.direction, fuel: idea.fuel }
      if now == idea.planned {
        early.schedule("ann", "a", Plan { id, burn, sharing: :private })
      }

      if now != decided { continue }

      if idea.fate is not :never_shared {
        early.share("ann", "a", id)
        late.schedule("ann", "a", Plan { id, burn, sharing: :shared })
      }

      if idea.fate is not :stands { early.cancel("ann", "a", id) }
      if idea.fate is :dropped { late.cancel("ann", "a", id) }
    }

    expect sent_to_bo(early) == sent_to_bo(late)
    skip_to(edit early, now + 1)
    skip_to(edit late, now + 1)
  }
}

test "a rival sees a burn once it's shared, and the fuel once the week is over" with scenarios {
  with_server(() => {
    (ida, ann, bo) = start_duel()
    id = ann.schedule("a", burn(5, :ahead, 2), shared: false).text_at("id")
    _ = ann.schedule("a", burn(6, :ahead, 3), shared: false)
    expect ann.view().int_at("satellites.0.fuel.uncommitted") == 5
    expect bo.view().int_at("satellites.0.burns.size") == 0

    expect ann.share("a", id).status() == 204
    expect bo.view().int_at("satellites.0.burns.size") == 1
    expect not bo.view().json_at("satellites.0").contains("remaining")

    ida.skip(168)
    expect bo.view().int_at("satellites.0.burns.size") == 2
    expect bo.view().int_at("satellites.0.fuel.remaining") == 5
  })
}

test "a story has a rival's private burn only once the week is over" with scenarios {
  with_server(() => {
    (ida, ann, bob, cyd) = start_example_week()
    expect bob.schedule("birch", burn(10, :ahead, 4), shared: false).status() == 201
    expect ann.schedule("aster", burn(10, :ahead, 4), shared: false).status() == 201
    ida.skip(30)
    told = ann.story(first_pass)
    expect summary_at(told, "result") == "100 [700,900] clashed"
    expect told.text_at("result.outcome") == "collision"
    id = ann.view().json_at("satellites.0.burns.0.id")
    expect told.json_at("burns")
      == `[{"id":`
        + id
        + `,"hour":10,"direction":"ahead","fuel":4,"sharing":"private","has_fired":true,`
        + `"satellite":"aster","slide_m":800,"planned_hour":0}]`
    expect column(ida.story(first_pass), "burns", "satellite") == `"aster" "birch"`

    ida.skip(167)
    expect cyd.story(first_pass).json_at("burns") == "[]"
    ida.skip(168)
    expect column(cyd.story(first_pass), "burns", "planned_hour") == "0 0"
  })
}

test "the order of a satellite's burns doesn't show when they were planned" with scenarios {
  with_server(() => {
    (ida, ann, bob, _) = start_example_week()
    (x_hour, expected) = each((25, `"ahead" "behind"`), (24, `"behind" "ahead"`))
    plan_x = each(0, 20)
    var x = ""
    for hour in [0, 1, 20] {
      if hour > 0 { ida.skip(hour) }
      if hour == 1 {
        expect ann.schedule("aster", burn(25, :ahead, 1), shared: true).status() == 201
      }

      if hour == plan_x {
        x = ann.schedule("aster", burn(x_hour, :behind, 2), shared: false).text_at("id")
      }
    }

    expect ann.share("aster", x).status() == 204
    for reader in [bob, ann, ida] {
      expect column(reader.view(), "satellites.0.burns", "direction") == expected
      expect column(reader.story(first_pass), "burns", "direction") == expected
    }
  })
}

test "a burn that's shared late shows when, and only its own side sees when it was planned"
    with scenarios {
  with_server(() => {
    (ida, ann, bob, _) = start_example_week()
    id = ann.schedule("aster", burn(2, :behind, 2), shared: false).text_at("id")
    for hour in [13, 18] {
      ida.skip(hour)
      expect ann.share("aster", id).status() == 204
    }

    (rivals, own) = (bob.story(first_pass), ann.story(first_pass))
    expect column(rivals, "forecasts", "shared_slide_m") == "[0,0] [0,0] [0,0] [-560,0]"
    expect column(rivals, "burns", "shared_hour") == "13" and not has_field(rivals, "planned_hour")
    expect own.int_at("burns.0.shared_hour") == 13 and own.int_at("burns.0.planned_hour") == 0
  })
}

test "Bo can't tell that Ann has a private plan" with scenarios {
  set_time_limit(5m)
  two_worlds.run(with_server, worlds => {
    (_, ann, bo) = start_duel()
    _ = worlds.secretly(owner: ann.client, outsiders: [bo.client, anonymous()], () => {
      ann.schedule("a", burn(8, :ahead, 6), shared: false)
    })
  })
}

// The test above tries these. With the words that two more replies add, they're too large to run.
const writes_naming_a_burn = [
  "DELETE /games/:id/satellites/:name/burns/:burn",
  "POST /games/:id/satellites/:name/burns/:burn/share",
]

test "Bo can't tell from a preview or a story that Ann has a private plan" with scenarios {
  set_time_limit(5m)
  two_worlds.run(with_server, worlds => {
    (ida, ann, bo) = start_duel()
    _ = worlds.secretly(owner: ann.client, outsiders: [bo.client, anonymous()], () => {
      ann.schedule("a", burn(8, :ahead, 6), shared: false)
    })

    ida.skip(7)
    worlds.also_get([
      "{bo.game}/satellites/a/preview?hour=9&direction=ahead&fuel=6",
      "{bo.game}/passes/48/a/b",
    ])
  }, except: writes_naming_a_burn)
}

// The first two-worlds test tries these. With them, this scene is too large to run.
const writes_apart_from_proposals = [
  "POST /join",
  "POST /login",
  "POST /logout",
  "POST /games",
  "DELETE /games/:id",
  "POST /games/:id/satellites",
  "DELETE /games/:id/satellites/:name",
  "POST /games/:id/start",
  "POST /games/:id/skip",
  "POST /games/:id/satellites/:name/burns",
  "DELETE /games/:id/satellites/:name/burns/:burn",
  "POST /games/:id/satellites/:name/burns/:burn/share",
]

test "Bo can't tell from Ann's proposal that she has a private plan" with scenarios {
  set_time_limit(5m)
  two_worlds.run(with_server, worlds => {
    (_, ann, bo) = start_duel()
    first = ann.propose(dodge_apart()).text_at("id")
    second = ann.propose(dodge_apart()).text_at("id")
    _ = worlds.secretly(owner: ann.client, outsiders: [bo.client], () => {
      // She takes all the fuel that she can get, and tries for the offers' too.
      greedy = ann.schedule("a", burn(8, :ahead, 10), shared: false)
      if greedy.status() == 201 { return greedy }
      ann.schedule("a", burn(8, :ahead, 6), shared: false)
    })

    _ = bo.get("proposals")
    _ = bo.story("48/a/b")
    ask = burn(9, :ahead, 5)
    _ = bo.propose(Terms { from: "b", to: "a", pass_hour: 144, offer: none, ask })
    _ = bo.answer(first, :withdraw)
    _ = bo.answer(first, :decline)
    _ = bo.answer(second, :accept)
  }, except: writes_apart_from_proposals)
}
