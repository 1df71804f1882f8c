// Plays generated weeks against a plain model, which moves each satellite an hour at a time and
// calls nothing of the game's to do it.
import json
import random
import ./burns { Burn, Direction, Plan }
import ./game { Game }
import ./proposals { Terms }
import ./results
import ./samples { satellite, skip_to }
import ./stories
import ./tracks { Tracks }
import ./units { Hour }
import ./warnings { Warning }

type Who = Int where 0 <= it < 3
type Delay = Int where 0 <= it <= 12
type Small = Int where 1 <= it <= 6
type Start = Int where -600 <= it <= 600
type Wander = Int where -10 <= it <= 10

data Move { delay: Delay, direction: Direction, fuel: Small }

type Hop = Int where 1 <= it <= 2

// A proposal goes to the satellite that's `hop` places on from its sender.
data Deal { from: Who, hop: Hop, offer: Move?, ask: Move? }

// `accept` answers the oldest open proposal, and the two after it the newest.
type Step =
  | burn(Who, Move, Bool)
  | cancel(Who)
  | share(Who)
  | own_up(Who)
  | wait(Small)
  | agree(Deal)
  | propose(Deal)
  | accept
  | decline
  | withdraw

// Each satellite has its own track and is at mark 0 at hour 0. They cross at marks 0.
const laps = [4, 6, 9]

const three_tracks = """
  [\{"name": "t0", "lap_hours": 4, "crossings": [\{"name": "hub", "mark": 0}]},
   \{"name": "t1", "lap_hours": 6, "crossings": [\{"name": "hub", "mark": 0}]},
   \{"name": "t2", "lap_hours": 9, "crossings": [\{"name": "hub", "mark": 0}]}]
  """

data Waiting {
  id: Text,
  hour: Int,
  push: Int,
  is_shared: Bool,
  is_binding: Bool = false,
  planned_at: Int,
  shared_at: Int?,
}

data Craft {
  offset: Int,
  speed: Int,
  fuel: Int = 10,
  waiting: List<Waiting> = [],
  fired: List<Waiting> = [],
  dropped: List<(Waiting, Int)> = [],  // with the hour of the cancel
  last_secret_burn: Int = -1,
}

// What everyone was told straight after a sweep, and each craft's shared burns then.
data Told { hour: Int, warnings: List<Warning>, shared: List<List<Waiting>> }

data Open { id: Text, from: Int, to: Int, offer: Waiting?, ask: Waiting? }

data Model {
  crafts: List<Craft>,
  hour: Int = 0,
  misses: List<(Int, Int)> = [],
  open: List<Open> = [],
  senders: List<Int> = [],
  told: List<Told> = [],
}

fn cost(burn: Waiting?) -> Int { (burn?.push else 0).abs() }

fn Model.free_fuel(self, who: Int) -> Int {
  planned = @crafts[who].waiting.sum(it => it.push.abs())
  @crafts[who].fuel - planned - @open.filter(it => it.from == who).sum(it => cost(it.offer))
}

fn Model.fly_one_hour(edit self) {
  @hour += 1
  hour = @hour
  @open.retain(it => it.offer?.hour != hour and it.ask?.hour != hour)
  for edit craft in @crafts {
    craft.offset += craft.speed
    for burn in craft.waiting.filter(it => it.hour == @hour) {
      craft.speed += 10 * burn.push
      craft.fuel -= burn.push.abs()
      craft.fired.push(burn)
      if not burn.is_shared { craft.last_secret_burn = @hour }
    }

    craft.waiting.retain(it => it.hour > @hour)
  }

  for (a, b) in [(0, 1), (0, 2), (1, 2)] {
    if @hour % laps[a] == 0 and @hour % laps[b] == 0 {
      @misses.push((@hour, (@crafts[a].offset - @crafts[b].offset).abs()))
    }
  }
}

fn Model.note_sweep(edit self, take warnings: List<Warning>) {
  shared = @crafts.map(it => (it.fired + it.waiting).filter(burn => burn.is_shared))
  @told.push(Told { hour: @hour, warnings, shared })
}

// How far these burns move a craft by that hour.
fn slide(burns: [Waiting], until: Int) -> Int {
  var meters = 0
  for hour in 0..until {
    meters += 10 * burns.filter(it => it.hour <= hour).sum(it => it.push)
  }

  meters
}

fn Move.burn(self, now: Int) -> Burn {
  Burn { hour: min(now + @delay, 168), direction: @direction, fuel: @fuel }
}

fn Move.waiting(self, id: Str, now: Int, is_shared: Bool) -> Waiting {
  push = if @direction is :ahead { @fuel } else { -@fuel }
  shared_at: Int? = if is_shared { now } else { none }
  Waiting { id, hour: min(now + @delay, 168), push, is_shared, planned_at: now, shared_at }
}

fn works<E>(action: fn() fails E) -> Bool {
  action() catch _ { return false }
  true
}

// Each pair's proposals are about its last pass of the week.
fn propose(edit game: Game, edit model: Model, deal: Deal, id: Str) -> Bool {
  (now, from, to) = (model.hour, deal.from, (deal.from + deal.hop) % 3)
  pass_hour: Hour = match from + to {
    1 => 168
    2 => 144
    else => 162
  }

  terms = Terms {
    from: "s{from}",
    to: "s{to}",
    pass_hour,
    offer: deal.offer.map(move => move.burn(now)),
    ask: deal.ask.map(move => move.burn(now)),
  }

  [offer, ask] = [deal.offer, deal.ask].map(side => {
    side.map(move => Waiting { ..move.waiting(id, now, true), is_binding: true })
  }) else panic("there are two sides")

  hours = [offer, ask].filter_map(side => side?.hour)
  is_allowed = not hours.is_empty()
    and hours.all(hour => now < hour < pass_hour)
    and cost(offer) <= model.free_fuel(from)
    and model.senders.count(it => it == from) < 30
  expect works(() => game.propose("p{from}", id, terms)) == is_allowed
  if is_allowed {
    model.open.push(Open { id, from, to, offer, ask })
    model.senders.push(from)
  }

  is_allowed
}

// Only the receiver's own fuel can stand in the way.
fn accept(edit game: Game, edit model: Model, at: Int) {
  Open { id, from, to, offer, ask } = copy model.open[at]
  var agreed = copy model
  agreed.open.retain(it => it.from + it.to != from + to)
  for (who, side) in [(from, offer), (to, ask)] {
    burn = side else continue
    agreed.crafts[who].waiting.push(Waiting {
      ..burn,
      planned_at: model.hour,
      shared_at: model.hour,
    })
  }

  is_allowed = agreed.free_fuel(to) >= 0
  expect works(() => game.accept("p{to}", id)) == is_allowed
  if is_allowed { model = agreed }
}

fn take_step(edit game: Game, edit model: Model, step: Step, id: Str) {
  now = model.hour
  match step {
    :burn(who, move, is_shared) => {
      plan = Plan { id, burn: move.burn(now), sharing: if is_shared { :shared } else { :private } }
      wanted = move.waiting(id, now, is_shared)
      is_allowed = wanted.hour > now and move.fuel <= model.free_fuel(who)
      expect works(() => game.schedule("p{who}", "s{who}", plan)) == is_allowed
      if is_allowed { model.crafts[who].waiting.push(wanted) }
    }
    :cancel(who) => {
      edit craft = model.crafts[who]
      last = copy (craft.waiting.last() else return)
      is_allowed = not last.is_binding and (not last.is_shared or craft.dropped.size < 30)
      expect works(() => game.cancel("p{who}", "s{who}", last.id)) == is_allowed
      if is_allowed { _ = craft.waiting.pop() }
      if is_allowed and last.is_shared { craft.dropped.push((last, now)) }
    }
    :share(who) => for edit burn in model.crafts[who].waiting {
      game.share("p{who}", "s{who}", burn.id)
      burn.is_shared = true
      burn.shared_at = burn.shared_at else now
    }
    :own_up(who) => for edit burn in model.crafts[who].fired {
      if now == 168 { return }
      game.share("p{who}", "s{who}", burn.id)
      burn.is_shared = true
      burn.shared_at = burn.shared_at else now
    }
    :agree(deal) => if propose(edit game, edit model, deal, id) {
      accept(edit game, edit model, model.open.size - 1)
    }
    :propose(deal) => _ = propose(edit game, edit model, deal, id)
    :accept => if not model.open.is_empty() { accept(edit game, edit model, 0) }
    :decline => if model.open.pop() is some(it) { game.decline("p{it.to}", it.id) }
    :withdraw => if model.open.pop() is some(it) { game.withdraw("p{it.from}", it.id) }
    :wait(hours) => if now < 168 {
      until = min(now + hours * hours, 168)

      // A twin draws the same noise an hour at a time, so that its warnings can be read on the way.
      var twin = copy game, rng = random.new(until)
      skip_to(edit game, until)
      while model.hour < until {
        model.fly_one_hour()
        twin.skip("ida", model.hour, Moment.epoch(), edit rng)
        if model.hour % 6 == 0 { model.note_sweep(twin.warnings()) }
      }
    }
  }
}

// With no secrets, each close pass of the next three days has a warning, and no warning is further
// from the truth than it says.
fn expect_honest_warnings(game: Game, model: Model) {
  last_sweep = model.hour - model.hour % 6
  if model.crafts.any(
    it => it.last_secret_burn > last_sweep or it.waiting.any(burn => not burn.is_shared)
  ) {
    return
  }

  warnings = game.warnings()
  var future = copy model
  while future.hour < min(model.hour + 72, 168) {
    future.fly_one_hour()
    for (a, b) in [(0, 1), (0, 2), (1, 2)] {
      if future.hour % laps[a] != 0 or future.hour % laps[b] != 0 { continue }

      miss_m = (future.crafts[a].offset - future.crafts[b].offset).abs()
      found =
        warnings.first_where(it => it.hour == future.hour and it.satellites == ["s{a}", "s{b}"])
      if miss_m < 500 { expect found is some(it) and it.status is not :cleared }
      said = found?.outlook.value
      if miss_m < 200 { expect said is some(it) and it.collision_percent > 0 }
      if said is some(it) {
        expect (it.predicted_miss_m - miss_m).abs() <= it.uncertainty_m
      }
    }
  }
}

fn expect_forecast(seen: stories.ForecastView, told: Told, hour: Int, a: Int, b: Int) {
  expect seen.sweep_hour == told.hour - told.hour % 6
  said = seen.outlook.value
  expect said.uncertainty_m == 50 + 16 * (hour - seen.sweep_hour)
  expect seen.shared_slide_m == [slide(told.shared[a], hour), slide(told.shared[b], hour)]

  warned = told.warnings.first_where(
    it => it.hour == hour and it.satellites == ["s{a}", "s{b}"]
  ) else {
    expect seen.status is :no_warning and said.predicted_miss_m >= 500 + said.uncertainty_m
    return
  }

  expect seen.status == warned.status and seen.ahead == warned.ahead
  expect seen.outlook == warned.outlook
}

// 0 is a collision, 1 is close and 2 is clear.
fn safety(miss_m: Int) -> Int { [200, 500].count(limit => miss_m >= limit) }

fn expect_result(seen: results.Encounter, coasting_gap: Int, a_slid: Int, b_slid: Int) {
  alone = [(coasting_gap + a_slid).abs(), (coasting_gap - b_slid).abs()]
  (real, without) = (safety((coasting_gap + a_slid - b_slid).abs()), safety(coasting_gap.abs()))
  worse_alone = min(safety(alone[0]), safety(alone[1]))
  fits = [
    a_slid == 0 and b_slid == 0,
    worse_alone > real,
    real < without,
    real > without and worse_alone >= real,
    real > without,
    true,
  ]
  names = ["coasted", "clashed", "made_worse", "both_paid", "helped", "no_difference"]
  expect seen.alone_miss_m == alone[..] and fits.find(true) == names.find(seen.verdict.name)
}

fn expect_drops(seen: [stories.StoryDrop], model: Model, hour: Int, a: Int, b: Int) {
  var at = 0
  for who in [a, b] {
    for (burn, canceled_at) in model.crafts[who].dropped {
      if burn.hour >= hour { continue }

      drop = seen[at]
      expect drop.satellite == "s{who}" and drop.id == burn.id and drop.burn.value.hour == burn.hour
      expect drop.burn.value.drift() == 10 * burn.push and drop.canceled_hour == canceled_at
      expect drop.shared_hour.map(it => Int(it)) == burn.shared_at
      at += 1
    }
  }

  expect seen.size == at
}

// Reads every pass's story as the first player, who is in two of the three pairs.
fn expect_stories(game: Game, model: Model, starts: [(Start, Wander)]) {
  var current = copy model
  current.note_sweep(game.warnings())
  burns = model.crafts.map(it => it.fired + it.waiting)
  for (a, b) in [(0, 1), (0, 2), (1, 2)] {
    for hour in 1..=168 {
      if hour % laps[a] != 0 or hour % laps[b] != 0 { continue }

      story = stories.story(game, "p0", hour, "s{b}", "s{a}")
      told = model.told.filter(it => 1 <= hour - it.hour <= 72)
      expect story.forecasts.size == told.size
      for i, seen in story.forecasts { expect_forecast(seen, told[i], hour, a, b) }

      expect (story.now is not none) == (1 <= hour - model.hour <= 72)
      if story.now is some(seen) {
        expect_forecast(seen, current.told[model.told.size], hour, a, b)
      }

      var expected = List<(Text, Int, Int?, Int?)>()
      for at in 0..hour {
        for who in [a, b] {
          sees_all = who == 0 or model.hour == 168
          due = burns[who].filter(burn => burn.hour == at and (burn.is_shared or sees_all))
          for it in due.sorted_by(burn => (burn.push < 0, burn.push.abs(), burn.id[..])) {
            expected.push(
              (it.id, slide([it], hour), it.shared_at, if sees_all { it.planned_at } else { none })
            )
          }
        }
      }

      expect expected == story.burns.map(
        it => (
          it.usual.value.id,
          it.slide_m,
          it.shared_hour.map(at => Int(at)),
          it.planned_hour.map(at => Int(at)),
        )
      )

      expect_drops(story.dropped, model, hour, a, b)
      expect (story.result is not none) == (hour <= model.hour)
      coasting_gap = starts[a].0 - starts[b].0 + (starts[a].1 - starts[b].1) * hour
      if story.result is some(seen) {
        expect_result(seen, coasting_gap, slide(burns[a], hour), slide(burns[b], hour))
      }
    }
  }
}

// What a reader can work out. The instructor is reader 3.
fn Model.free_fuel_seen_by(self, reader: Int, who: Int) -> Int {
  if reader == who or reader == 3 { return @free_fuel(who) }

  shared = (@crafts[who].fired + @crafts[who].waiting).filter(it => it.is_shared)
  offers = @open.filter(it => it.from == who and it.to == reader)
  10 - shared.sum(it => it.push.abs()) - offers.sum(it => cost(it.offer))
}

// Finds a dodge as players used to, with one preview for each amount of fuel.
fn dodge_by_trial(game: Game, warned: Warning, side: Int) -> Burn {
  name = warned.satellites[side]
  direction: Direction = if name == (warned.ahead else warned.satellites[0]) {
    :ahead
  } else {
    :behind
  }

  for fuel in 1..=100 {
    burn = Burn { hour: game.hour + 1, direction, fuel }
    has_chance = game.preview(name, burn).any(it => {
      it.hour == warned.hour
        and it.satellites == warned.satellites
        and it.outlook.value.collision_percent > 0
    })

    if not has_chance { return burn }
  }

  panic("a burn can be that large")
}

// The game as it would be once every private burn that this reader may see had been shared.
fn shared_first(take game: Game, model: Model, reader: Int) -> Game {
  for who, craft in model.crafts {
    if reader != who and reader != 3 { continue }
    for burn in craft.fired + craft.waiting { game.share("p{who}", "s{who}", burn.id) }
  }

  game
}

fn dodges_by_trial(game: Game, hour: Int, a: Int, b: Int) -> List<(Int, Burn)> {
  warned = game.warnings().first_where(it => it.hour == hour and it.satellites == ["s{a}", "s{b}"])
    else return []
  if warned.outlook.value.collision_percent == 0 or hour == game.hour + 1 { return [] }
  [(a, dodge_by_trial(game, warned, 0)), (b, dodge_by_trial(game, warned, 1))]
}

// Reads the dodges of one pair's next pass as everyone, and has each side try its own.
fn expect_dodges(game: Game, model: Model, a: Int, b: Int) {
  var hour = model.hour + 1
  while hour % laps[a] != 0 or hour % laps[b] != 0 { hour += 1 }
  if hour > 168 { return }

  for reader, user in ["p0", "p1", "p2", "ida"] {
    needed = dodges_by_trial(shared_first(game, model, reader), hour, a, b)
    seen = stories.story(game, user, hour, "s{b}", "s{a}").dodges
    expect seen.size == needed.size
    for at, (who, burn) in needed {
      is_short = burn.fuel > model.free_fuel_seen_by(reader, who)
      expect seen[at].satellite == "s{who}" and seen[at].burn.value == burn
      expect seen[at].lacks_fuel == if is_short { some(true) } else { none }
      if reader != who { continue }

      var tried = copy game
      plan = Plan { id: "dodge", burn, sharing: :shared }
      expect works(() => tried.schedule(user, "s{who}", plan)) == not is_short
    }
  }
}

test "a week goes as the model says" (starts: [(Start, Wander); 3], steps: List<Step>) {
  var game = Game("Model", "ida", json.decode<Tracks>(three_tracks), 3600)
  var model = Model { crafts: starts.map(((offset, speed)) => Craft { offset, speed }) }
  for who, (offset_m, drift) in starts {
    game.place("ida", satellite("s{who}", "p{who}", "t{who}", 0, offset_m, drift))
  }

  game.start("ida", Moment.epoch())
  model.note_sweep(game.warnings())
  for number, step in steps + List.filled(5, Step.wait(6)) {
    take_step(edit game, edit model, step, "{number}")
    expect results.so_far(game).map(it => (Int(it.hour), it.miss_m)) == model.misses
    expect game.satellites.map(it => (it.tank.remaining(game.hour), game.uncommitted(it)))
      == [0, 1, 2].map(who => (model.crafts[who].fuel, model.free_fuel(who)))[..]
    expect game.proposals.filter(it => it.status(game.hour) is :open).map(it => it.id)
      == model.open.map(it => it.id)
    expect_honest_warnings(game, model)
    for (a, b) in [(0, 1), (0, 2), (1, 2)] { expect_dodges(game, model, a, b) }
    if number + 1 >= steps.size { expect_stories(game, model, starts) }
  }
}
