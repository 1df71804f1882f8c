// These tests break each rule in `State.rules` on purpose, which the routes never do.
import random
import ./burns { Units }
import ./changes { is_steered_by_operators, keeps_agreements, keeps_past, keeps_sweeps }
import ./game { forge }
import ./proposals { Proposal, Terms }
import ./samples { burn, duel, empty_game, plan, satellite, skip_to, split_dodge }
import ./tracking { Sweep }
import ./units { Hour }

// Whether the rules let `user_id` make this edit to a State that has one game, "g".
fn is_allowed_on(game: Game, user_id: Str, now: Moment, make_edit: fn(edit State)) -> Bool {
  var before = State {}
  before.games.put("g", game)
  var after = copy before, tx = saved_state.fake_tx(user_id, now)
  make_edit(edit after)
  saved_state.run_rules(before, after, edit tx)
  tx.broken_rule is none
}

fn is_allowed(user_id: Str, make_edit: fn(edit State)) -> Bool {
  is_allowed_on(empty_game("ida"), user_id, Moment.epoch(), make_edit)
}

// `at` is the time since the week started.
fn allows(user_id: Str, earlier: Game, later: Game, at: Duration = 0s) -> Bool {
  is_allowed_on(earlier, user_id, Moment.epoch() + at, state => state.games.put("g", later))
}

test "a game is created and deleted only by its one instructor" {
  expect is_allowed("ida", state => state.games.remove("g"))
  expect not is_allowed("bo", state => state.games.remove("g"))
  expect not is_allowed("bo", state => state.games.put("h", empty_game("ida")))
  expect not is_allowed("bo", state => state.games.put("g", empty_game("bo")))
}

test "an instructor has at most 100 games" {
  expect is_allowed("ida", state => for i in 1..100 { state.games.put("{i}", empty_game("ida")) })
  expect not is_allowed(
    "ida",
    state => for i in 0..100 { state.games.put("{i}", empty_game("ida")) },
  )
}

test "what has happened stays as it was" {
  var burned = duel(), coasted = duel()
  burned.schedule("ann", "a", plan("x", 1, :ahead, 1))
  skip_to(edit burned, 1)
  skip_to(edit coasted, 1)
  expect allows("ida", duel(), coasted) and not allows("ida", coasted, duel())
  expect not allows("ann", burned, coasted) and not allows("ann", coasted, burned)
}

test "a sweep isn't made again" {
  var swept = duel(), again = duel(), rng = random.new(99)
  skip_to(edit swept, 6)
  again.skip("ida", 6, Moment.epoch(), edit rng)
  expect allows("ida", duel(), again) and not allows("ida", swept, again)
}

// The game as it is once that hour has begun on time.
fn on_time(take game: Game, hour: Hour) -> Game {
  var rng = random.new(1)
  game.skip("ida", hour, Moment.epoch() + 1h * hour, edit rng)
  game
}

test "a write takes a game to the hour that its clock says, and only the instructor's goes further" {
  (user, hour) = (each("", "ann", "ida"), each(1, 2, 3, 168))
  expect allows(user, duel(), on_time(duel(), hour), at: each(2h, 3h - 1us))
    == (hour == 2 or (hour > 2 and user == "ida"))
}

test "nobody puts an hour off, and only the instructor brings one forward" {
  var skipped = duel(), rng = random.new(1)
  began = each(119m, 121m)
  skipped.skip("ida", 2, Moment.epoch() + began, edit rng)
  user = each("", "ann", "ida")
  expect allows(user, duel(), skipped, at: 121m) == (user == "ida" and began < 2h)
}

test "no burn is added or canceled for an hour that has come, even if it wasn't saved yet" {
  var planned = duel()
  hour: Hour = each(2, 3)
  planned.schedule("ann", "a", plan("x", hour, :ahead, 1))
  (earlier, edited) = each((duel(), planned), (planned, duel()))
  expect not allows("ann", earlier, edited, at: 2h)
  expect allows("ann", earlier, on_time(edited, 2), at: 2h) == (hour == 3)
}

test "nobody steers another's satellite" {
  var steered = duel()
  steered.schedule("ann", "a", plan("x", 1, :ahead, 1))
  expect allows("ann", duel(), steered) and allows("ann", steered, duel())

  other = each("bo", "ida", "")
  expect not allows(other, duel(), steered) and not allows(other, steered, duel())
}

test "a shared burn doesn't vanish, change or go back to being private" {
  var shared = duel(), later = duel()
  shared.schedule("ann", "a", plan("x", 9, :ahead, 1, :shared))
  if each(none, some(plan("x", 9, :ahead, 2, :shared)), some(plan("x", 9, :ahead, 1)))
      is some(swapped) {
    later.schedule("ann", "a", swapped)
  }

  expect not allows("ann", shared, later)
}

// Ann announces a burn of that size, and cancels it.
fn with_drop(take game: Game, fuel: Units) -> Game {
  game.schedule("ann", "a", plan("x", 9, :ahead, fuel, :shared))
  game.cancel("ann", "a", "x")
  game
}

test "a drop is recorded only for a burn that was shared, as it was and when, and for good" {
  var shared = duel(), private = duel()
  shared.schedule("ann", "a", plan("x", 9, :ahead, 1, :shared))
  private.schedule("ann", "a", plan("x", 9, :ahead, 1))
  dropped = with_drop(duel(), 1)
  expect allows("ann", shared, dropped) and not allows("ann", each(duel(), private), dropped)
  expect not allows("ann", shared, with_drop(duel(), 2))
  expect not allows("ann", shared, on_time(dropped, 2), at: 2h)
  expect not allows("ann", dropped, each(duel(), with_drop(duel(), 2)))
}

fn offered_and_agreed() -> (Game, Game) {
  var offered = duel()
  offered.propose("ann", "p", split_dodge())
  var agreed = copy offered
  agreed.accept("bo", "p")
  (offered, agreed)
}

test "an offer is made only by its operator, and taken up only by its receiver" {
  (offered, agreed) = offered_and_agreed()
  expect allows("ann", duel(), offered) and not allows("bo", duel(), offered)
  expect allows("bo", offered, agreed) and not allows(each("ann", "ida"), offered, agreed)

  var withdrawn = copy offered
  withdrawn.withdraw("ann", "p")
  expect not allows("bo", withdrawn, agreed)
}

test "an offer isn't scheduled without its ask, even by its receiver" {
  (offered, _) = offered_and_agreed()
  var half = copy offered
  half.schedule("ann", "a", plan("p", 8, :ahead, 2, :agreed))
  expect not allows(each("ann", "bo"), offered, half)
}

// The rest call the rules in changes.stet one at a time, mostly on games that no move makes.

test "the rules let an acceptance through only whole, and never let it be undone" {
  (offered, agreed) = offered_and_agreed()
  (has_offer, has_ask, is_accepted) = (each(true, false), each(true, false), each(true, false))
  mixed = forge(
    offered,
    satellites: [
      (if has_offer { agreed } else { offered }).satellites[0],
      (if has_ask { agreed } else { offered }).satellites[1],
    ],
    proposals: (if is_accepted { agreed } else { offered }).proposals,
  )

  expect keeps_agreements(offered, mixed, "bo") == (mixed == offered or mixed == agreed)
  expect keeps_agreements(offered, mixed, "ann") == (mixed == offered)
  expect keeps_agreements(agreed, mixed, each("ann", "bo", "ida")) == (mixed == agreed)
}

test "the rules keep an agreed burn from being changed, or made into one that can be canceled" {
  (_, agreed) = offered_and_agreed()
  var other = duel()
  swapped = each(plan("p", 8, :ahead, 2, :shared), plan("p", 8, :behind, 2, :agreed))
  other.schedule("ann", "a", swapped)
  forged = forge(agreed, satellites: [other.satellites[0], agreed.satellites[1]])
  expect not keeps_agreements(agreed, forged, "ann")
}

test "the rules keep a proposal from being reworded, reopened, dropped or sent as accepted" {
  (offered, agreed) = offered_and_agreed()
  proposal = offered.proposals[0]
  greedier = Proposal { ..proposal, terms: Terms { ..proposal.terms, ask: burn(18, :behind, 9) } }

  expect not keeps_agreements(offered, forge(offered, proposals: [greedier]), "ann")
  expect not keeps_agreements(offered, duel(), "ann")
  expect not is_steered_by_operators(duel(), forge(duel(), proposals: agreed.proposals), "ann")

  var withdrawn = copy offered
  withdrawn.withdraw("ann", "p")
  expect not keeps_agreements(withdrawn, each(offered, agreed), "bo")
}

test "the rules keep a satellite from being placed with a burn" {
  var steered = duel()
  steered.schedule("ann", "a", plan("x", 1, :ahead, 1))
  expect is_steered_by_operators(empty_game("ida"), duel(), "ida")
  expect not is_steered_by_operators(empty_game("ida"), steered, "ida")
}

test "the rules keep the tracks and satellites of a week that has started" {
  game = duel()
  swapped = each(
    satellite("a", "ann", "polar", 0),
    satellite("a", "ann", "polar", 0, offset_m: 1),
    satellite("a", "ann", "polar", 0, drift: 1),
    satellite("a", "ann", "polar", 1),
    satellite("a", "bo", "polar", 0),
    satellite("c", "ann", "polar", 0),
  )

  later = forge(game, satellites: [swapped, game.satellites[1]])
  expect keeps_past(game, later) == (later == game)
  expect not keeps_past(game, forge(game, satellites: [game.satellites[0]]))
  expect not keeps_past(game, forge(game, tracks: game.tracks.reversed()))
}

test "the rules keep a recorded sweep from being changed, dropped or filled in later" {
  var game = duel()
  skip_to(edit game, 6)
  [first, second] = game.sweeps else panic("there have been two sweeps")
  expect keeps_sweeps(duel(), game) and keeps_sweeps(empty_game("ida"), duel())

  forged = Sweep { ..second, satellites: first.satellites }
  for sweeps in [
    [first][..],
    [first, forged][..],
    [second, first][..],
    [first, second, second][..],
  ] {
    expect not keeps_sweeps(game, forge(game, sweeps: copy sweeps))
  }
}
