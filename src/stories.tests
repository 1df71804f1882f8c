import ./samples { empty_game, satellite }

test "before the start, a story follows the warnings and has no forecasts" {
  var game = empty_game("ida")
  game.place("ida", satellite("b", "bo", "low", 0))
  game.place("ida", satellite("a", "ann", "polar", 0, offset_m: 30))
  early = story(game, "ann", 48, "a", "b")
  expect early.satellites == ["b", "a"] and early.forecasts == []
  expect early.now is some(now) and now.predicted_miss_m == 30 and now.ahead == "a"

  game.start("ida", Moment.epoch())
  expect story(game, "ann", 48, "a", "b").forecasts.map(it => some(it)) == [early.now]
}
