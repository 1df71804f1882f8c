import random
import server/scenarios
import ./burns { Direction, Plan }
import ./example { example_draft, example_week, first_pass }
import ./main { with_server }
import ./proposals { Terms }
import ./refusal { Refusal }
import ./samples { burn, plan, satellite, skip_to, week_with }
import ./scenes { column, find_pass, start_example_week }
import ./stories { Story }

fn story_for(game: Game, user: Str) -> Story { stories.story(game, user, 30, "aster", "birch") }

fn Story.outlook(self) -> Text {
  now = @now else panic("the pass is near")
  said = now.outlook.value
  "{said.predicted_miss_m} m, {now.ahead else "neither"} ahead, give or take {said.uncertainty_m}"
}

fn Story.advice(self) -> List<Text> {
  @dodges.map(it => {
    Burn { hour, direction, fuel } = it.burn.value
    "{it.satellite} {hour} {direction} {fuel}{if it.lacks_fuel is none { "" } else { " flagged" }}"
  })
}

test "each side has the least burn that leaves no chance of a collision" {
  game = example_week()
  story = story_for(game, "cyd")
  expect story.outlook() == "100 m, birch ahead, give or take 530"
  expect story.advice() == ["aster 1 behind 3", "birch 1 ahead 3"]
  expect stories.story(game, "cyd", 30, "birch", "aster").dodges == story.dodges

  for (fuel, miss_m, percent) in [(3, 970, 0), (2, 680, 1)] {
    previewed = game.preview("aster", Burn { hour: 1, direction: :behind, fuel })
    expect previewed.first_where(it => it.hour == 30)?.outlook.value is some(it)
      and (it.predicted_miss_m, it.collision_percent) == (miss_m, percent)
  }
}

test "a meter can cost a unit, and in a dead heat the first goes ahead" {
  for (offset_m, outlook, aster, birch) in [
    (450, "150 m, birch", "behind 2", "ahead 2"),
    (449, "149 m, birch", "behind 3", "ahead 3"),
    (300, "0 m, neither", "ahead 3", "behind 3"),
    (150, "150 m, aster", "ahead 2", "behind 2"),
  ] {
    story = story_for(example_week(birch_offset_m: offset_m), "cyd")
    expect story.outlook().starts_with(outlook)
    expect story.advice() == ["aster 1 {aster}", "birch 1 {birch}"]
  }
}

// Draws the noise again until the sweep of that hour gives this outlook.
fn swept_to(earlier: Game, hour: Hour, outlook: Str) -> Game {
  for seed in 0..10_000 {
    var game = copy earlier, rng = random.new(seed)
    game.skip("ida", hour, Moment.epoch(), edit rng)
    if story_for(game, "cyd").outlook() == outlook { return game }
  }

  panic("one draw in a few hundred shows the true miss")
}

test "a dodge costs more as the pass nears, until it's too late" {
  var game = swept_to(example_week(), 24, "100 m, birch ahead, give or take 146")
  expect story_for(game, "cyd").advice() == ["aster 25 behind 5", "birch 25 ahead 5"]
  skip_to(edit game, 26)
  expect story_for(game, "cyd").advice()
    == ["aster 27 behind 9 flagged", "birch 27 ahead 9 flagged"]
  skip_to(edit game, 28)
  expect story_for(game, "cyd").advice()
    == ["aster 29 behind 25 flagged", "birch 29 ahead 25 flagged"]
  for hour in [29, 30, 168] {
    skip_to(edit game, hour)
    expect story_for(game, "cyd").dodges == []
  }
}

test "debris has no dodge, and nor has a pass that's over 72 hours away" {
  var game = example_week()
  skip_to(edit game, 3)
  expect stories.story(game, "cyd", 76, "cedar", "rocket").dodges == []

  skip_to(edit game, 4)
  story = stories.story(game, "cyd", 76, "cedar", "rocket")
  expect story.outlook() == "36 m, cedar ahead, give or take 1266"
  expect story.advice() == ["cedar 5 ahead 3"]
}

test "in a dead heat with debris that comes first, the other goes behind" {
  var game = week_with([satellite("junk", none, "low", 0), satellite("a", "ann", "polar", 0)])
  expect stories.story(game, "ann", 48, "a", "junk").advice() == ["a 1 behind 3"]
}

test "before the start, no story has a dodge" {
  game = example_draft()
  expect story_for(game, "ann").now?.outlook.value is some(now) and now.collision_percent > 0
  for pass in game.passes() {
    (a, b) = (game.satellites[pass.a], game.satellites[pass.b])
    expect stories.story(game, "ann", pass.hour, a.name, b.name).dodges == []
  }
}

test "a shared burn makes both dodges cheaper, until none is needed" {
  var game = example_week()
  game.schedule("ann", "aster", plan("x", 1, :behind, 1, :shared))
  story = story_for(game, "cyd")
  expect story.outlook() == "390 m, birch ahead, give or take 530"
  expect story.advice() == ["aster 1 behind 2", "birch 1 ahead 2"]

  game.schedule("ann", "aster", plan("more", 1, :behind, 2, :shared))
  expect story_for(game, "cyd").dodges == []
}

const everyone: List<Text> = ["ann", "bob", "cyd", "ida"]

// Those whose story flags aster's dodge. It has to be the same burn for all, and birch's unflagged.
fn told_aster_lacks_fuel(game: Game) -> List<Text> {
  everyone.filter(user => {
    [aster, birch] = story_for(game, user).advice() else panic("each side has a dodge")
    expect aster.trim_suffix(" flagged") == "aster 1 behind 3" and birch == "birch 1 ahead 3"
    aster.ends_with(" flagged")
  })
}

fn schedule_asters_dodge(edit game: Game) {
  burn = story_for(game, "ann").dodges[0].burn.value
  game.schedule("ann", "aster", Plan { id: "dodge", burn, sharing: :shared })
}

test "a dodge is flagged for everyone once shared burns have taken its fuel" {
  var game = example_week()
  game.schedule("ann", "aster", plan("x", 100, :ahead, 4, :shared))
  expect told_aster_lacks_fuel(game) == []

  game.schedule("ann", "aster", plan("more", 100, :ahead, 1, :shared))
  expect told_aster_lacks_fuel(game) == everyone
  expect schedule_asters_dodge(edit game) fails Refusal.not_enough_fuel
}

test "an offer flags a dodge while it's open, for those who can see it" {
  var game = example_week()
  offer = Burn { hour: 10, direction: :behind, fuel: 5 }
  game.propose("ann", "p", Terms { from: "aster", to: "birch", pass_hour: 30, offer, ask: none })
  expect told_aster_lacks_fuel(game) == ["ann", "bob", "ida"]
  expect schedule_asters_dodge(edit game) fails Refusal.not_enough_fuel

  game.withdraw("ann", "p")
  expect told_aster_lacks_fuel(game) == []
  schedule_asters_dodge(edit game)
}

test "an offer about another pass holds fuel too, and an ask holds none" {
  var game = example_week()
  burn = Burn { hour: 10, direction: :behind, fuel: 5 }
  game.propose("bob", "p", Terms {
    from: "birch",
    to: "aster",
    pass_hour: 30,
    offer: none,
    ask: burn,
  })

  expect told_aster_lacks_fuel(game) == []

  game.propose("ann", "q", Terms {
    from: "aster",
    to: "cedar",
    pass_hour: 58,
    offer: burn,
    ask: none,
  })

  expect told_aster_lacks_fuel(game) == ["ann", "cyd", "ida"]
}

test "a private burn flags a dodge for no rival, until it's shared" {
  var game = example_week()
  game.schedule("ann", "aster", plan("x", 100, :ahead, 5))
  expect told_aster_lacks_fuel(game) == ["ann", "ida"]
  expect schedule_asters_dodge(edit game) fails Refusal.not_enough_fuel

  game.share("ann", "aster", "x")
  expect told_aster_lacks_fuel(game) == everyone
}

test "a private burn that makes the pass safe leaves no dodge for those who may see it" {
  var game = example_week()
  before = story_for(game, "ann")
  expect before.outlook() == "100 m, birch ahead, give or take 530"

  game.schedule("ann", "aster", plan("x", 1, :ahead, 3))
  for user in ["ann", "ida"] { expect story_for(game, user).advice() == [] }
  for user in ["bob", "cyd"] {
    expect story_for(game, user).advice() == ["aster 1 behind 3", "birch 1 ahead 3"]
  }

  for user in everyone { expect story_for(game, user).now == before.now }
}

test "my dodges count my private burn just as if I'd shared it" {
  var game = example_week()
  game.schedule("ann", "aster", plan("x", 1, :ahead, 1))
  expect story_for(game, "ann").advice() == ["aster 1 ahead 2", "birch 1 behind 2"]

  game.share("ann", "aster", "x")
  for user in ["ann", "bob"] {
    expect story_for(game, user).advice() == ["aster 1 ahead 2", "birch 1 behind 2"]
  }
}

test "a private burn that a sweep has measured counts only once" {
  var game = example_week()
  game.schedule("ann", "aster", plan("x", 1, :ahead, 1))
  swept = swept_to(game, 6, "190 m, aster ahead, give or take 434")
  for user in ["ann", "bob"] {
    expect story_for(swept, user).advice() == ["aster 7 ahead 2", "birch 7 behind 2"]
  }
}

test "a private burn that undoes a shared one brings my dodges back" {
  var game = example_week()
  game.schedule("ann", "aster", plan("x", 1, :behind, 3, :shared))
  game.schedule("ann", "aster", plan("undo", 1, :ahead, 3))
  own = story_for(game, "ann")
  expect own.now?.outlook.value is some(now)
    and (now.predicted_miss_m, now.collision_percent) == (970, 0)
  expect own.advice() == ["aster 1 behind 3 flagged", "birch 1 ahead 3"]
  expect story_for(game, "bob").advice() == []
}

test "someone who operates both sides gets dodges that count the private burns of both" {
  var game = week_with([satellite("a", "ann", "polar", 0), satellite("b", "ann", "low", 0)])
  game.schedule("ann", "a", plan("x", 1, :ahead, 3))
  game.schedule("ann", "b", plan("y", 1, :ahead, 4))
  expect stories.story(game, "ann", 48, "a", "b").advice() == ["a 1 behind 2", "b 1 ahead 2"]
}

// A dead heat, two hours before the pass, on a sweep that's five hours old.
expect least_burns(Prediction { gap_m: 0, uncertainty_m: 50 + 16 * 7 }, 30, 31).0.fuel == 37

// Whatever the noise, the first fixes leave a chance of a collision, which 1 to 3 units remove.
test "a dodge can be previewed and scheduled as it's sent, unless it's flagged" with scenarios {
  with_server(() => {
    (ida, ann, bob, cyd) = start_example_week()
    story = cyd.story(first_pass)
    direction = Direction.from_name(story.text_at("dodges.0.direction")) else panic("it has one")
    fuel = story.int_at("dodges.0.fuel")
    expect column(story, "dodges", "satellite") == `"aster" "birch"`
    unflagged =
      "\{\"satellite\":\"aster\",\"hour\":1,\"direction\":\"{direction}\",\"fuel\":{fuel}}"
    expect story.json_at("dodges.0") == unflagged

    dodge = burn(1, direction, fuel)
    previewed = cyd.preview("aster", dodge)
    expect previewed.int_at("warnings.{find_pass(previewed, "warnings", 30)}.collision_percent")
      == 0

    // Ann secretly leaves herself a unit too few.
    expect ann.schedule("aster", burn(100, :ahead, 7 - fuel), shared: false).status() == 201
    last_unit = ann.schedule("aster", burn(100, :ahead, 1), shared: false).text_at("id")
    flagged = unflagged.replace("}", `,"lacks_fuel":true}`)
    for reader in [ann, ida] {
      expect reader.story(first_pass).json_at("dodges.0") == flagged
    }

    for rival in [bob, cyd] { expect rival.story(first_pass).body == story.body }

    expect ann.schedule("aster", dodge, shared: true).text_at("error") == "not_enough_fuel"
    expect ann.cancel("aster", last_unit).status() == 204
    expect ann.story(first_pass).json_at("dodges.0") == unflagged
    expect ann.schedule("aster", dodge, shared: true).status() == 201
    expect cyd.story(first_pass).json_at("dodges") == "[]"
  })
}
