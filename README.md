# Who Moves First

Who Moves First is a slow game that trains new satellite operators. An instructor puts satellites on tracks that
cross. For a week, players get uncertain warnings of close passes, and decide whether to spend scarce fuel now,
wait for better tracking, or talk the other side into moving. Afterwards they see what really happened.

It's an HTTP service that stores its data, and it's meant for a class. It needs limits on sign-ups and writes
before it's made public, since anyone can make accounts, and each move saves its whole game.

## Play a week

Build the server and start it:

    stet build
    tmp/main

It listens on 127.0.0.1:8080 and saves to data/. The variables `HOST`, `PORT` and `DATA` change those, and `HOSTS`
lists the names that it answers to.

The rest goes in another shell, in this folder, and needs curl 7.82 or later. First, four people join. Each gets a
token, and `as` sends a request with one. A name can join only once, so to play again, start with an empty data/.

    url=http://127.0.0.1:8080
    join() { curl -s $url/join -d "name=$1&password=a+long+password" | sed 's/.*"token":"\([^"]*\)".*/\1/'; }
    as() { token=$1; shift; curl -s -w '\n' -H "Authorization: Bearer $token" "$@"; }
    ida=$(join ida) ann=$(join ann) bob=$(join bob) cyd=$(join cyd)

Ida is the instructor. She sets up the example week, in which Ann, Bob and Cyd operate the satellites aster, birch
and cedar with 7 units of fuel each, and she starts its clock.

    game=$url/games/$(examples/week.sh $url $ida ann bob cyd)
    as $ida -X POST $game/start

Ann reads her warnings. The first says that aster and birch might collide at hour 30. Tracking is noisy, so the
predictions differ each time that you play.

    as $ann "$game/warnings?satellite=aster"

She looks up the least burn by which either side alone could make that pass safe. Then she previews a burn of her
own, to see what it would do to all of her passes. Neither request changes anything.

    as $ann $game/passes/30/aster/birch | grep -o '"dodges":[^]]*]'
    as $ann "$game/satellites/aster/preview?hour=2&direction=behind&fuel=2"

She would rather split the cost, so she proposes that each side burn one unit. Bob accepts, which schedules both
burns and prints only a blank line.

    id=$(as $ann $game/proposals --json '{"from": "aster", "to": "birch", "pass_hour": 30,
      "offer": {"hour": 2, "direction": "behind", "fuel": 1},
      "ask": {"hour": 2, "direction": "ahead", "fuel": 1}, "note": "Split it?"}' | cut -d '"' -f 4)
    as $bob -X POST $game/proposals/$id/accept

Cyd schedules a burn too, and keeps it private.

    as $cyd $game/satellites/cedar/burns --json '{"hour": 20, "direction": "ahead", "fuel": 1, "shared": false}'

An hour of the game lasts a real hour, so Ida skips ahead. Ann comes back to her report, which has the true miss
distances so far, her fuel and her score.

    as $ida $game/skip --json '{"to_hour": 110}'
    as $ann $game/report

Finally, Cyd reads the story of the pass at hour 30, which has what was predicted, who burned and how it ended.

    as $cyd $game/passes/30/aster/birch

Its `result` has `"miss_m":660` and `"verdict":"helped"`. Had nobody burned, the two would have collided at 100 m.

## How it plays

- **Time.** A week is 168 hours. Each lasts a real hour, unless the instructor sets
  `seconds_per_hour` or skips ahead. The clock runs on while the server is down or its disk is full. Afterwards a
  read may show the old hour for about a minute, but a move is always judged by the clock.
- **Tracks.** A track is a ring of `lap_hours` marks, and every satellite moves on by one mark an hour.
  Tracks that name the same crossing meet there. Two satellites on one crossing in the same hour make
  a *pass*.
- **Distance.** Each satellite is really some meters ahead of its mark or behind it, and drifts. Only
  the instructor knows by how much. A pass's miss distance is the difference between the two. Under
  500 m is close, and under 200 m is a collision.
- **Burns.** Each unit of fuel slides a satellite 10 m an hour, from the burn's hour to the end of the
  week. So an early burn is cheap, and any burn changes later passes. A burn is shared or private.
  It commits its fuel at once, and can be canceled until it fires. After that, a rival can work out even a
  private one from warnings and reports. Everyone gets a satellite's burns by hour, then `ahead` before `behind`,
  then fewest units first, then by `id`.
- **Secrets.** Only a satellite's operator and the instructor see its private burns and its fuel gauge, until the
  week is over. Then everyone in the game does.
- **Drops.** A burn that's canceled while shared is *dropped*. It moves nothing and holds no fuel, but stays on
  record. One that's canceled while private leaves nothing. A satellite may drop 30 in a week. After that, a
  cancel that would be another drop is 409 `too_many_drops`, and the burn stays.
- **Tracking.** Radar measures every satellite each 6 hours, with noise. A prediction is good to
  50 m, plus 16 m for each hour from that sweep to the pass: 818 m two days out, and 146 m or less at
  the end.
- **Warnings** cover the next 72 hours. A pass is a `threat` if it could be close, a `new_threat` if
  shared burns made it one, and `cleared` if they made it safe. `ahead` names the satellite that should
  get there first. If both sides dodge the same way, they gain nothing.
- **Proposals** offer a burn, ask for one, or both. Accepting schedules both, shared and binding.
  An offer commits its fuel while it's open, and your fuel gauge shows that as `offered`.
- **Score.** A satellite gets a point for each unit of fuel that it has left, and loses 20 for each
  collision.
- **Verdicts.** A past pass has `alone_miss_m`, its miss had only the first satellite made its burns, and
  had only the second. Its `verdict` compares outcomes, not meters, and is the first of these that fits:
  `coasted` (neither's burns added up to any slide), `clashed` (each alone would have done better), `made_worse` (worse than without
  burns), `both_paid` (better, and each alone would have done at least as well), `helped` (better) and
  `no_difference`.
- **What a dodge created.** A past pass is `created_by_dodge` if its outcome is worse than it would have been had
  neither side ever burned. A report's `new_threats` looks ahead, and takes a private burn as given once a sweep
  has measured it. So a pass can be in that list, and then turn out not to be `created_by_dodge`.

### For players: check who instructs your game

Anyone can copy a week and name you in it, and would then see your private burns there. So check a game's
`instructor`, which is the name under which that person joined. Names that only look alike are allowed. Once Ida
has joined, nobody else can join as "ida" or "IDA", but a stranger can join as "ida" with a Cyrillic "a".

### For instructors: past passes give later ones away

Satellites drift steadily, and a report has each past pass's `miss_without_burns_m`. So players can work out some
later passes exactly, whatever the tracking says. Two past passes of one pair do it, and so can passes of different
pairs. In the example week, the passes up to hour 114 fix those of hours 128, 142 and 154 at 4, 926 and 94 m,
before burns, though warnings are then uncertain by 274, 498 and 690 m.

Working that out is fair play. Other offsets and private burns don't prevent it, since it comes from which
satellites meet. Allow for it when you design a week.

## The story of a pass

Each pass has a story, which shows where its warning is heading, and afterwards what was known at the time.
It has `hour`, `crossing` and `satellites`, and each pair of numbers is in the order of those two.

- **`forecasts`** has what warnings said straight after each sweep that came 1 to 72 hours before the pass,
  oldest first, with the `sweep_hour`. The start is the sweep of hour 0. A pass that had no warning has the
  status `no_warning`. `shared_slide_m` is how far ahead the burns that were shared then would move each side.
- **`now`** is the same as things stand, while the pass is 1 to 72 hours away.
- **`dodges`** has what it would take for each side to make the pass safe, as the next section explains.
- **`burns`** has the two sides' burns before the pass, if you can see them in the game. Each has its
  `satellite`, its `slide_m` by the pass and, unless it's private, its `shared_hour`. If you may see that
  side's private plans, it has its `planned_hour` too. They go by hour, then by satellite, and then as in the game.
- **`dropped`** has the two sides' dropped burns whose hour is before the pass, in the order of `satellites` and
  then as they were canceled. Each has `satellite`, `id`, `hour`, `direction`, `fuel`, `shared_hour` and
  `canceled_hour`. Everyone gets the same list.
- **`proposals`** has yours about this pass, and **`result`** is its entry in the report, once it has happened.

A game that an earlier release saved lacks the forecasts, hours and drops that it didn't record.

### Dodges

A dodge is the one burn by which a side alone would take the pass's `collision_percent` to 0, if every private
burn that you may see were shared first. So yours count your own private burns, the instructor's count both
sides', and a rival's make no difference until a sweep measures them. A story has one for each of its satellites
that has an operator, in the order of `satellites`. Tracking is noisy, but the example above prints something
like this:

    "dodges":[{"satellite":"aster","hour":1,"direction":"behind","fuel":3},
              {"satellite":"birch","hour":1,"direction":"ahead","fuel":3}]

So either Ann burns 3 units behind at hour 1, or Bob burns 3 ahead.

- `hour` is the next hour, and `fuel` is the fewest whole units that do it.
- `direction` widens the gap. The satellite that would be ahead burns `ahead`, and the other `behind`. In a
  dead heat, the first of the two burns `ahead`.
- `"lacks_fuel": true` flags a dodge that needs more fuel than the satellite has uncommitted, and is otherwise
  left out. It's exact for your own satellite, and for the instructor. A rival's fuel is secret, so their
  flag counts only their shared burns and the open offers that you can see. **A rival's dodge may be out of
  reach even if it has no flag.**

The list is empty before the start, when there's no `now`, when that chance is already 0, and when the pass
is in the next hour, since a burn would come too late. A dodge is only advice about this one pass, and
schedules nothing. Preview it to see what it would do to the others.

Warnings, `now` and previews leave out even your own private burns until a sweep measures them. So while you
have one, the list can be empty though `now` is above 0 percent, or have dodges though it's at 0.

## Routes

`POST /join` and `POST /login` take a `name` and a `password`, and return a `token`. The rest need it
as a bearer token, and `POST /logout` ends it. A refusal is `{"error": CODE, "message": …}`, and
src/refusal.stet lists the game's codes. Send an `idempotency-key` header to make a write safe to retry.

Below, `G` is `/games/ID` and `S` is `G/satellites/NAME`.

| Who | Route | Takes or gives |
|-|-|-|
| Anyone | `POST /games` | `title`, `tracks` (see examples/week.sh), and optionally `seconds_per_hour` |
| | `GET /games` | Your games, 50 at a time, each with its `id`, `title` and `instructor`. Pass `next` back as `?from=` |
| Instructor | `POST G/satellites` | `name`, `track`, `mark`, and optionally `operator` (none for debris), `offset_m`, `drift_m_per_hour` and `fuel` (10) |
| | `DELETE S`, `DELETE G` | Removes a satellite before the start, or deletes the game |
| | `GET G/truth` | The whole week's true passes, if no plan changes |
| | `POST G/start`, `POST G/skip` | A skip takes `to_hour` |
| In the game | `GET G` | The `instructor`, hour, tracks, satellites, shared burns, and your own burns and fuel |
| | `GET G/warnings` | Optionally `?satellite=` |
| | `GET S/preview?hour=&direction=&fuel=` | Any satellite's warnings, if it shared that burn |
| | `GET G/report` | True misses and verdicts, the encounters that dodges created, the threats that shared ones did, fuel and scores. Optionally `?satellite=` and `?after_hour=` |
| | `GET G/passes/HOUR/A/B` | The story of that pass, with its two satellites in either order |
| | `GET G/proposals` | Yours, with what each open one would do to its pass |
| Operator | `POST S/burns` | `hour`, `direction` (`ahead` or `behind`), `fuel` and `shared` |
| | `POST S/burns/ID/share`, `DELETE S/burns/ID` | Shares a private burn, or cancels a burn |
| | `POST G/proposals` | `from`, `to`, `pass_hour`, an `offer` or an `ask` or both, and optionally a `note` |
| | `POST G/proposals/ID/accept`, `/decline` or `/withdraw` | The receiver accepts or declines, and the sender withdraws |

## What's proved, and what's only tested

`stet prove --thorough` proves the promises below for every game, and `stet test --thorough --scripts` runs the
tests, which try only some games. Each promise ends with any part of it that's only tested.

### Proved

**Warnings use only what's public.** Warnings, previews, a proposal's `if_accepted` and a report's `new_threats`
depend only on the tracks, the hour, the satellites' names and marks, tracking data and shared plans. Every
measurement is out by all of the noise that was drawn for it. Drawing that noise is only tested.

**Both sides get the same warning.** A warning in one satellite's list is in the other satellite's too, with the
same numbers. A proposal's prediction is the same for everyone who sees it.

**Nobody spends fuel that they don't have.** While the week runs, your burn is refused exactly when its hour has
come, or it needs more fuel than your plans and open offers leave. Those never add up to more than the satellite
started with. How much an open offer holds is only tested.

**Warnings are honest.** If every burn of two satellites is shared or has been measured, and no plan changes, then
their true miss is within the warning's uncertainty, and a pass that will be close is rated a threat. A later sweep
gives a smaller uncertainty. Finding the passes to rate is only tested.

**Nobody else steers your satellite.** Its plans are changed only by you, or by the acceptance of a proposal that
it's part of. Only you propose for it, and only the receiver accepts, while the proposal is open. Accepting
schedules both burns, or is refused and changes nothing. A proposal is never reworded or reopened. An agreed burn is
never changed or removed, though its operator can still undo it with a private burn the other way.

**The past stays as it was.** Once the week has started, the clock never goes back, and the tracks, each
satellite's true motion and the burns that have fired never change. So nor does the true result of a pass that has
happened. A move counts an hour as past once it's due, even after an outage. Only the instructor brings one forward.

**Secrets are kept.** All of this holds until the week is over.
- True positions and a rival's private plans, and so their fuel, make no difference to your view of the game, or to
  whether your move is refused and why. Your report shows them only through tracking and the passes so far.
- A story shows no more of them than tracking, the passes so far and your own proposals do, even in its dodges and
  their flags. It has no result before its hour, and no `planned_hour` for a rival's burn.
- When a rival's shared burns were planned, and in what order, is kept from you in the same way.
- Making or canceling a private plan changes nothing that a rival sees. Sharing an old plan shows them just what
  scheduling it then would.
- You're shown only the proposals that you're part of, and only the instructor is given the whole week's truth.

**Forecasts never change.** The start and each sweep are recorded, and a forecast has the status and numbers that a
warning had from that data. Everyone gets the same forecasts. No record is changed, dropped or filled in later, so a
forecast that you've seen stays as it was. Which sweeps a story lists, and that each is recorded before any move in
its hour, is only tested.

**A dodge is just enough.** Once the private burns that you may see are shared, sharing your dodge takes its pass's
`collision_percent` to 0, or ends its warning, and any smaller burn in that hour and direction leaves it above 0.
That the preview route gives those numbers is only tested.

**A dodge really misses,** if each burn of the two sides is one that you may see or has been measured. They then
don't collide once one of them makes your dodge, unless another plan changes. And if they would really collide in 2
to 72 hours, you're given a dodge for each side that has an operator.

**Your own dodge's flag is exact.** If you schedule your own satellite's dodge in the same hour, and nothing else
has changed, it's refused for lack of fuel if it was flagged, and otherwise goes through. No reader's flag goes by
less fuel than the satellite really has uncommitted.

**A shared burn never vanishes.** It stays as it was, or goes on record as dropped, with the hour of the cancel.
Only such a burn goes on that record, which is never rewritten and has at most 30 for a satellite. Drops make no
difference to warnings, and everyone's story of a pass has the same ones. Which ones a story lists is only tested.

**A game keeps its instructor.** Whoever creates a game stays its instructor, and only they can delete it.

### Where the proofs stop

- **A dodge may not make a pass safe.** It leaves out a rival's private burns that no sweep has measured. With one
  of those, it can lead to a collision. And a later sweep can put the percent above 0 again, even if no plan changes.
- **Secrets can be worked out.** Tracking and past passes can reveal a private burn once it has fired. Past passes,
  even of different pairs, can give later true distances (see "For instructors"). The proofs allow both.
- **An outage can show that someone moved.** For about a minute after one, any move, even a private one, can bring
  the hour that rivals read up to date.
- **When a burn was planned isn't proved to stay secret for a whole week.** That later sweeps, drops and moves by
  others keep it is only tested, by playing generated weeks with and without the secret planning. It also rests on
  ids being random.
- **Some proofs make an assumption.** Those that your view of the game and your stories keep secrets assume that a
  satellite's burns have different ids. Those that a dodge is just enough and really misses assume that no
  measurement is dated in the future.
- **Most proofs stop short of the routes.** Those about warnings, fuel, secrets, dodges and what a story says are
  about the functions that the routes call. They don't show that a route passes the right caller, or sends just
  what it's given, and they say nothing of timing.
- **The others cover every route and job.** They're the ones about who instructs, who steers, the past, and keeping
  sweeps and drops, and the server also checks those on every write. They trust the server library to sign people in
  and to store rows, and they don't stop an instructor from deleting a whole game.
- **No proof says that a call won't panic.**

An instructor's limit of 100 games isn't proved, but is checked on every write.

### Only tested

- Tests show that the routes pass the right caller to those functions and send what they return, and that outsiders
  see nothing of a game. Three of them compare what a rival is sent with and without a private plan.
- Tests show that only the instructor sets a game up and starts it, that only a proposal's receiver declines it, and
  that only its sender withdraws it.
- They show that sweeps come every 6 hours, and that noise is spread evenly, in position and drift, and is drawn
  afresh for each first fix and sweep.
- They check the numbers in previews and `if_accepted`, scores, the size of a `collision_percent` above 0, and which
  encounters a dodge created.
- They check that replies name a game's instructor, the order in which a game lists a satellite's burns, and which
  proposals a story lists. They also check that a cancel goes through when it should, and just when it's
  `too_many_drops`.
- Generated weeks are compared with a plain model that flies an hour at a time. That checks the motion itself, that
  a valid proposal or answer goes through, verdicts, `alone_miss_m`, `shared_slide_m`, the numbers of a pass with no
  warning, and which burns and drops a story lists, with their order and hours.
- The model also finds each dodge by trying previews. That checks which dodges a story lists, their order, hour and
  direction, and just when a rival or the instructor sees a flag, which leaves out an offer to someone else.
- Other tests cover the clock moving on by itself, races for the same fuel, crashes and disk faults, logging in and
  out, the largest allowed game, and games that an earlier release saved.
