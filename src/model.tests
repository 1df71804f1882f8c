// Plays generated weeks against a plain model, which moves each satellite an hour at a time and
// calls nothing of the game's to do it.
import json
import ./burns { Burn, Direction, Plan }
import ./game { Game }
import ./proposals { Terms }
import ./results
import ./samples { satellite, skip_to }
import ./tracks { Tracks }
import ./units { Hour }

type Who = Int where 0 <= it < 3
type Delay = Int where 0 <= it <= 12
type Small = Int where 1 <= it <= 6
type Start = Int where -600 <= it <= 600
type Wander = Int where -10 <= it <= 10

data Move { delay: Delay, direction: Direction, fuel: Small }

type Hop = Int where 1 <= it <= 2

// A proposal goes to the satellite that's `hop` places on from its sender.
data Deal { from: Who, hop: Hop, offer: Move?, ask: Move? }

// `accept` answers the oldest open proposal, and the two after it the newest.
type Step =
  | burn(Who, Move, Bool)
  | cancel(Who)
  | share(Who)
  | wait(Small)
  | agree(Deal)
  | propose(Deal)
  | accept
  | decline
  | withdraw

// Each satellite has its own track and is at mark 0 at hour 0. They cross at marks 0.
const laps = [4, 6, 9]

const three_tracks = """
  [\{"name": "t0", "lap_hours": 4, "crossings": [\{"name": "hub", "mark": 0}]},
   \{"name": "t1", "lap_hours": 6, "crossings": [\{"name": "hub", "mark": 0}]},
   \{"name": "t2", "lap_hours": 9, "crossings": [\{"name": "hub", "mark": 0}]}]
  """

data Waiting { id: Text, hour: Int, push: Int, is_shared: Bool, is_binding: Bool = false }

data Craft {
  offset: Int,
  speed: Int,
  fuel: Int = 10,
  waiting: List<Waiting> = [],
  last_secret_burn: Int = -1,
}

data Open { id: Text, from: Int, to: Int, offer: Waiting?, ask: Waiting? }

data Model {
  crafts: List<Craft>,
  hour: Int = 0,
  misses: List<(Int, Int)> = [],
  open: List<Open> = [],
  senders: List<Int> = [],
}

fn cost(burn: Waiting?) -> Int { (burn?.push else 0).abs() }

fn Model.free_fuel(self, who: Int) -> Int {
  planned = @crafts[who].waiting.sum(it => it.push.abs())
  @crafts[who].fuel - planned - @open.filter(it => it.from == who).sum(it => cost(it.offer))
}

fn Model.fly_one_hour(edit self) {
  @hour += 1
  hour = @hour
  @open.retain(it => it.offer?.hour != hour and it.ask?.hour != hour)
  for edit craft in @crafts {
    craft.offset += craft.speed
    for burn in craft.waiting.filter(it => it.hour == @hour) {
      craft.speed += 10 * burn.push
      craft.fuel -= burn.push.abs()
      if not burn.is_shared { craft.last_secret_burn = @hour }
    }

    craft.waiting.retain(it => it.hour > @hour)
  }

  for (a, b) in [(0, 1), (0, 2), (1, 2)] {
    if @hour % laps[a] == 0 and @hour % laps[b] == 0 {
      @misses.push((@hour, (@crafts[a].offset - @crafts[b].offset).abs()))
    }
  }
}

fn Move.burn(self, now: Int) -> Burn {
  Burn { hour: min(now + @delay, 168), direction: @direction, fuel: @fuel }
}

fn Move.waiting(self, id: Str, now: Int, is_shared: Bool) -> Waiting {
  push = if @direction is :ahead { @fuel } else { -@fuel }
  Waiting { id, hour: min(now + @delay, 168), push, is_shared }
}

fn works<E>(action: fn() fails E) -> Bool {
  action() catch _ { return false }
  true
}

// Each pair's proposals are about its last pass of the week.
fn propose(edit game: Game, edit model: Model, deal: Deal, id: Str) -> Bool {
  (now, from, to) = (model.hour, deal.from, (deal.from + deal.hop) % 3)
  pass_hour: Hour = match from + to {
    1 => 168
    2 => 144
    else => 162
  }

  terms = Terms {
    from: "s{from}",
    to: "s{to}",
    pass_hour,
    offer: deal.offer.map(move => move.burn(now)),
    ask: deal.ask.map(move => move.burn(now)),
  }

  [offer, ask] = [deal.offer, deal.ask].map(side => {
    side.map(move => Waiting { ..move.waiting(id, now, true), is_binding: true })
  }) else panic("there are two sides")

  hours = [offer, ask].filter_map(side => side?.hour)
  is_allowed = not hours.is_empty()
    and hours.all(hour => now < hour < pass_hour)
    and cost(offer) <= model.free_fuel(from)
    and model.senders.count(it => it == from) < 30
  expect works(() => game.propose("p{from}", id, terms)) == is_allowed
  if is_allowed {
    model.open.push(Open { id, from, to, offer, ask })
    model.senders.push(from)
  }

  is_allowed
}

// Only the receiver's own fuel can stand in the way.
fn accept(edit game: Game, edit model: Model, at: Int) {
  Open { id, from, to, offer, ask } = copy model.open[at]
  var agreed = copy model
  agreed.open.retain(it => it.from + it.to != from + to)
  if offer is some(burn) { agreed.crafts[from].waiting.push(burn) }
  if ask is some(burn) { agreed.crafts[to].waiting.push(burn) }

  is_allowed = agreed.free_fuel(to) >= 0
  expect works(() => game.accept("p{to}", id)) == is_allowed
  if is_allowed { model = agreed }
}

fn take_step(edit game: Game, edit model: Model, step: Step, id: Str) {
  now = model.hour
  match step {
    :burn(who, move, is_shared) => {
      plan = Plan { id, burn: move.burn(now), sharing: if is_shared { :shared } else { :private } }
      wanted = move.waiting(id, now, is_shared)
      is_allowed = wanted.hour > now and move.fuel <= model.free_fuel(who)
      expect works(() => game.schedule("p{who}", "s{who}", plan)) == is_allowed
      if is_allowed { model.crafts[who].waiting.push(wanted) }
    }
    :cancel(who) => {
      last = model.crafts[who].waiting.last() else return
      expect works(() => game.cancel("p{who}", "s{who}", last.id)) == not last.is_binding
      if not last.is_binding { _ = model.crafts[who].waiting.pop() }
    }
    :share(who) => for edit burn in model.crafts[who].waiting {
      game.share("p{who}", "s{who}", burn.id)
      burn.is_shared = true
    }
    :agree(deal) => if propose(edit game, edit model, deal, id) {
      accept(edit game, edit model, model.open.size - 1)
    }
    :propose(deal) => _ = propose(edit game, edit model, deal, id)
    :accept => if not model.open.is_empty() { accept(edit game, edit model, 0) }
    :decline => if model.open.pop() is some(it) { game.decline("p{it.to}", it.id) }
    :withdraw => if model.open.pop() is some(it) { game.withdraw("p{it.from}", it.id) }
    :wait(hours) => if now < 168 {
      until = min(now + hours * hours, 168)
      skip_to(edit game, until)
      while model.hour < until { model.fly_one_hour() }
    }
  }
}

// With no secrets, each close pass of the next three days has a warning, and no warning is further
// from the truth than it says.
fn expect_honest_warnings(game: Game, model: Model) {
  last_sweep = model.hour - model.hour % 6
  if model.crafts.any(
    it => it.last_secret_burn > last_sweep or it.waiting.any(burn => not burn.is_shared)
  ) {
    return
  }

  warnings = game.warnings()
  var future = copy model
  while future.hour < min(model.hour + 72, 168) {
    future.fly_one_hour()
    for (a, b) in [(0, 1), (0, 2), (1, 2)] {
      if future.hour % laps[a] != 0 or future.hour % laps[b] != 0 { continue }

      miss_m = (future.crafts[a].offset - future.crafts[b].offset).abs()
      found =
        warnings.first_where(it => it.hour == future.hour and it.satellites == ["s{a}", "s{b}"])
      if miss_m < 500 { expect found is some(it) and it.status is not :cleared }
      if miss_m < 200 { expect found is some(it) and it.collision_percent > 0 }
      if found is some(it) {
        expect (it.predicted_miss_m - miss_m).abs() <= it.uncertainty_m
      }
    }
  }
}

test "a week goes as the model says" (starts: [(Start, Wander); 3], steps: List<Step>) {
  var game = Game("Model", "ida", json.decode<Tracks>(three_tracks), 3600)
  var model = Model { crafts: starts.map(((offset, speed)) => Craft { offset, speed }) }
  for who, (offset_m, drift) in starts {
    game.place("ida", satellite("s{who}", "p{who}", "t{who}", 0, offset_m, drift))
  }

  game.start("ida", Moment.epoch())
  for number, step in steps + List.filled(5, Step.wait(6)) {
    take_step(edit game, edit model, step, "{number}")
    expect results.so_far(game).map(it => (Int(it.hour), it.miss_m)) == model.misses
    expect game.satellites.map(it => (it.tank.remaining(game.hour), game.uncommitted(it)))
      == [0, 1, 2].map(who => (model.crafts[who].fuel, model.free_fuel(who)))[..]
    expect game.proposals.filter(it => it.status(game.hour) is :open).map(it => it.id)
      == model.open.map(it => it.id)
    expect_honest_warnings(game, model)
  }
}
