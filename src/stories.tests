import bytes
import codec
import ./burns { Plan }
import ./samples { duel, empty_game, plan, satellite, skip_to }

test "before the start, a story follows the warnings and has no forecasts" {
  var game = empty_game("ida")
  game.place("ida", satellite("b", "bo", "low", 0))
  game.place("ida", satellite("a", "ann", "polar", 0, offset_m: 30))
  early = story(game, "ann", 48, "a", "b")
  expect early.satellites == ["b", "a"] and early.forecasts == []
  expect early.now is some(now) and now.predicted_miss_m == 30 and now.ahead == "a"

  game.start("ida", Moment.epoch())
  expect story(game, "ann", 48, "a", "b").forecasts.map(it => some(it)) == [early.now]
}

// A duel at hour 13, as the last release before stories saved it. Ann has the private burn "at-2",
// Bo has the shared "at-20", and they've agreed on the split dodge.
const saved_duel = """
  iQAAdxIYKGwtwkXya3WKDJrs0ALBMqMbAKST1qED2F1fnVbSQXDAgCqGBAhhCrgVp53zvGDQgwcY5XYMmsAqrwIIQWJBYUAY
  MIMHGOV2DJrA5FYDEkhXZWVrIG9uZRkQDqIGKRUpLZww3zDkN6FWgt8w2F1DYW5uQ2FuboKTE5gfAACDkxOYHwyaIDhvDEFh
  ggEX2iNFcG9sYXIAgnlrkaWiAwpAYUHYXcDHb4MHGOV2DJrA5FYCAkRhdC0ywN3ngwcY5XYMmsAqrwIIQXAKgt8w2F1CYm9C
  Ym+CkxOYHwAAg5MTmB8MmgEyDEFiggEX2iNDbG93AIJ5a5GlogMKQGFB2F3ALOCDBxjldgyawCqvARRFYXQtMjDA3eeDBxjl
  dgyawORWAxJBcApDaWRhDaID3zCHe8S+RXBvbGFyoQLaI98wGDBFbm9ydGgYYENsb3ehAtoj3zAARW5vcnRoGDA=
  """

fn open_saved(base64: Str) -> Game {
  row = codec.from_base64(base64.replace("\n", "")) else panic("it's base64")
  bytes.read_row<Game>(row) else panic("a saved game still opens")
}

test "a game that was saved before stories has only the sweeps and hours since then" {
  var game = open_saved(saved_duel)
  opened = story(game, "ida", 48, "a", "b")
  expect opened.forecasts == [] and opened.now?.sweep_hour == 12 and opened.burns.size == 4
  expect opened.burns.all(it => it.shared_hour is none and it.planned_hour is none)

  game.share("ann", "a", "at-2")
  game.share("bo", "b", "at-20")
  skip_to(edit game, 29)
  later = story(game, "ida", 48, "a", "b")
  expect later.forecasts.map(it => it.sweep_hour) == [18, 24]
  expect later.burns.map(it => it.shared_hour) == [some(13), none, none, none]
  expect later.burns.all(it => it.planned_hour is none)
}

test "a drop leaves out its shared_hour if an earlier release didn't record it" {
  var game = open_saved(saved_duel)
  expect story(game, "ann", 48, "a", "b").dropped == []

  game.cancel("bo", "b", "at-20")
  expect json.encode(story(game, "ann", 48, "a", "b")).contains(
    `"dropped":[{"satellite":"b","id":"at-20","hour":20,"direction":"ahead","fuel":1,"canceled_hour":13}]`
  )
}

test "drops go by satellite, and then as they were canceled" {
  var game = duel()
  for (user, name, hour) in [("bo", "b", 5), ("ann", "a", 6), ("ann", "a", 7), ("ann", "a", 8)] {
    game.schedule(user, name, plan(hour, :ahead, 1))
    game.share(user, name, "at-{hour}")
  }

  game.cancel("bo", "b", "at-5")
  for id in ["at-7", "at-8", "at-6"] { game.cancel("ann", "a", id) }
  expect story(game, "bo", 48, "b", "a").dropped.map(it => it.id)
    == ["at-7", "at-8", "at-6", "at-5"]
}

test "burns go by hour, then ahead before behind, then fewest units, then id" {
  var game = duel()
  for (id, it) in [
    ("a", plan(10, :ahead, 1)),
    ("b", plan(9, :behind, 1)),
    ("c", plan(9, :ahead, 3)),
    ("e", plan(9, :ahead, 2)),
    ("d", plan(9, :ahead, 2)),
  ] {
    game.schedule("ann", "a", Plan { ..it, id, sharing: :shared })
  }

  user = each("ann", "bo", "ida")
  expect views.game_view(game, user).satellites[0].burns.map(it => it.id)
    == ["d", "e", "c", "b", "a"]
  expect story(game, user, 48, "a", "b").burns.map(it => it.usual.value.id)
    == ["d", "e", "c", "b", "a"]
}
