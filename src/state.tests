// These tests break each rule in `State.rules` on purpose, which the routes never do.
import random
import ./burns { Plan, Units }
import ./samples { duel, empty_game, plan, skip_to, split_dodge }
import ./units { Hour }

// Whether the rules let `user_id` make this edit to a State that has one game, "g".
fn is_allowed_on(game: Game, user_id: Str, now: Moment, make_edit: fn(edit State)) -> Bool {
  var before = State {}
  before.games.put("g", game)
  var after = copy before, tx = saved_state.fake_tx(user_id, now)
  make_edit(edit after)
  saved_state.run_rules(before, after, edit tx)
  tx.broken_rule is none
}

fn is_allowed(user_id: Str, make_edit: fn(edit State)) -> Bool {
  is_allowed_on(empty_game("ida"), user_id, Moment.epoch(), make_edit)
}

// `at` is the time since the week started.
fn allows(user_id: Str, earlier: Game, later: Game, at: Duration = 0s) -> Bool {
  is_allowed_on(earlier, user_id, Moment.epoch() + at, state => state.games.put("g", later))
}

test "a game is created and deleted only by its one instructor" {
  expect is_allowed("ida", state => state.games.remove("g"))
  expect not is_allowed("bo", state => state.games.remove("g"))
  expect not is_allowed("bo", state => state.games.put("h", empty_game("ida")))
  expect not is_allowed("bo", state => state.games.put("g", empty_game("bo")))
}

test "an instructor has at most 100 games" {
  expect is_allowed("ida", state => for i in 1..100 { state.games.put("{i}", empty_game("ida")) })
  expect not is_allowed(
    "ida",
    state => for i in 0..100 { state.games.put("{i}", empty_game("ida")) },
  )
}

test "what has happened stays as it was" {
  var burned = duel(), coasted = duel()
  burned.schedule("ann", "a", plan("x", 1, :ahead, 1))
  skip_to(edit burned, 1)
  skip_to(edit coasted, 1)
  expect allows("ida", duel(), coasted) and not allows("ida", coasted, duel())
  expect not allows("ann", burned, coasted) and not allows("ann", coasted, burned)
}

test "a sweep isn't made again" {
  var swept = duel(), again = duel(), rng = random.new(99)
  skip_to(edit swept, 6)
  again.skip("ida", 6, Moment.epoch(), edit rng)
  expect allows("ida", duel(), again) and not allows("ida", swept, again)
}

// The game as it is once that hour has begun on time.
fn on_time(take game: Game, hour: Hour) -> Game {
  var rng = random.new(1)
  game.skip("ida", hour, Moment.epoch() + 1h * hour, edit rng)
  game
}

test "a write takes a game to the hour that its clock says, and only the instructor's goes further" {
  (user, hour) = (each("", "ann", "ida"), each(1, 2, 3, 168))
  expect allows(user, duel(), on_time(duel(), hour), at: each(2h, 3h - 1us))
    == (hour == 2 or (hour > 2 and user == "ida"))
}

test "nobody puts an hour off, and only the instructor brings one forward" {
  var skipped = duel(), rng = random.new(1)
  began = each(119m, 121m)
  skipped.skip("ida", 2, Moment.epoch() + began, edit rng)
  user = each("", "ann", "ida")
  expect allows(user, duel(), skipped, at: 121m) == (user == "ida" and began < 2h)
}

test "no burn is added or canceled for an hour that has come, even if it wasn't saved yet" {
  var planned = duel()
  hour: Hour = each(2, 3)
  planned.schedule("ann", "a", plan("x", hour, :ahead, 1))
  (earlier, edited) = each((duel(), planned), (planned, duel()))
  expect not allows("ann", earlier, edited, at: 2h)
  expect allows("ann", earlier, on_time(edited, 2), at: 2h) == (hour == 3)
}

test "nobody steers another's satellite" {
  var steered = duel()
  steered.schedule("ann", "a", plan("x", 1, :ahead, 1))
  expect allows("ann", duel(), steered) and allows("ann", steered, duel())

  other = each("bo", "ida", "")
  expect not allows(other, duel(), steered) and not allows(other, steered, duel())
}

test "a shared burn doesn't vanish, change or go back to being private" {
  var shared = duel(), later = duel()
  shared.schedule("ann", "a", plan("x", 9, :ahead, 1, :shared))
  if each(none, some(plan("x", 9, :ahead, 2, :shared)), some(plan("x", 9, :ahead, 1)))
      is some(swapped) {
    later.schedule("ann", "a", swapped)
  }

  expect not allows("ann", shared, later)
}

// Ann announces a burn of that size, and cancels it.
fn with_drop(take game: Game, fuel: Units) -> Game {
  game.schedule("ann", "a", plan("x", 9, :ahead, fuel, :shared))
  game.cancel("ann", "a", "x")
  game
}

test "a drop is recorded only for a burn that was shared, as it was and when, and for good" {
  var shared = duel(), private = duel()
  shared.schedule("ann", "a", plan("x", 9, :ahead, 1, :shared))
  private.schedule("ann", "a", plan("x", 9, :ahead, 1))
  dropped = with_drop(duel(), 1)
  expect allows("ann", shared, dropped) and not allows("ann", each(duel(), private), dropped)
  expect not allows("ann", shared, with_drop(duel(), 2))
  expect not allows("ann", shared, on_time(dropped, 2), at: 2h)
  expect not allows("ann", dropped, each(duel(), with_drop(duel(), 2)))
}

test "an offer is made only by its operator, and taken up only by its receiver" {
  var offered = duel()
  offered.propose("ann", "p", split_dodge())
  expect allows("ann", duel(), offered) and not allows("bo", duel(), offered)

  var agreed = copy offered
  agreed.accept("bo", "p")
  expect allows("bo", offered, agreed) and not allows(each("ann", "ida"), offered, agreed)

  offered.withdraw("ann", "p")
  expect not allows("bo", offered, agreed)
}

test "an offer isn't scheduled without its ask, even by its receiver" {
  var offered = duel()
  offered.propose("ann", "p", split_dodge())
  var half = copy offered
  half.schedule("ann", "a", plan("p", 8, :ahead, 2, :agreed))
  expect not allows(each("ann", "bo"), offered, half)
}
