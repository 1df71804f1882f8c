# Notes

## Open questions
- Should names that only look alike be refused? Nobody else can join as "ida" or "IDA", but a stranger can join as
  "ida" with a Cyrillic "a", and their copy of a game would then seem to name the same instructor. For now that's
  allowed, since the ticket sets no limit on names.

## Rules that must always hold
1. A warning uses only tracking data and plans that have been shared. It never uses a true position,
   or a plan that I've kept private.
2. The other operator and I see the same predicted distance for a pass.
3. My burn is refused if it needs more whole fuel units than I have uncommitted, so I never spend
   fuel that I don't have.
4. A warning is honest. Unless someone burns in secret or changes their plans, the true miss is within
   its stated uncertainty, and that shrinks as the pass nears.
5. Nobody else steers my satellite or spends my fuel. A proposal does so only once we've both agreed,
   and then both of its burns are scheduled, or neither is.
6. What has happened stays as it was. Nobody adds or cancels a burn in the past, so a true miss
   distance never changes once I've seen it. The clock says what's past, even if the server was down.
7. Until the week is over, no rival is shown my private plans or my fuel, and no player is shown a
   pass's true distance before it happens. People outside a game see nothing of it. The one exception is
   that tracking and a past pass's result can reveal a private burn once it has fired.
8. A forecast is what warnings said at that sweep. It's the same for everyone, and never changes,
   whatever is shared, canceled or restarted later.
9. Until the week is over, a story tells me no more of a rival's private plans than tracking and reports
   do, and never a true distance before its pass.
10. Once the private burns that I may see are shared, a preview of my dodge leaves its pass no chance of a
    collision, and one with a unit less still leaves a chance.
11. If I schedule my own satellite's dodge straight away, it's refused for lack of fuel exactly when it
    was flagged.
12. A shared burn never vanishes: it stands, or it's on record as dropped.
13. Until the week is over, nothing that a rival is sent, its order included, depends on how early I planned a
    burn that I later shared, or on one that I canceled while private.

## Other rules
- Anyone with an account may create a game, and instructs that game. They know its true positions, so
  they can't operate a satellite in it, though a second account of theirs can. They name operators
  without asking, and nobody can leave.
- Placing a satellite, starting and skipping reply with the game as a read shows it, so they name its instructor too.
- One player may operate several satellites.
- A collision costs points, and both satellites fly on.
- Satellites can be placed and removed only before the start, and each needs its own starting mark.
  Burns and proposals wait for the start. The first pass can be at hour 1.
- A burn has to be for a later hour than the current one. One that has fired can still be shared, and
  sharing can't be undone.
- Even your own private burns are left out of your warnings and previews, so you aren't told that a
  private dodge has made a new threat. Once a sweep has measured the burn, the pass is a plain `threat`,
  and isn't in your report's `new_threats` unless you share the burn.
- `collision_percent` is an estimate from the latest sweep alone, and assumes that no plan changes. In
  the last hours before a pass it can be out by about 10 points.
- An encounter is `created_by_dodge` if its outcome (clear, close or collision) is worse than it would
  have been had neither satellite ever burned.
- A pass's `verdict` compares outcomes, not meters, and is the first that fits of `coasted`, `clashed`,
  `made_worse`, `both_paid`, `helped` and `no_difference`. Burns that add up to no slide count as coasting.
- A story has a forecast for each sweep so far that came 1 to 72 hours before its pass, as things stood
  before any move in that hour. The start is the sweep of hour 0, and sweeps in a skip or an outage count.
- Before the start, a story has no forecasts, and its `now` follows the warnings, with `sweep_hour` 0.
- A story of an hour outside the week is `no_such_pass`.
- Only those who may see a satellite's private plans are told when its burns were planned, even the shared ones.
- A dodge's `lacks_fuel` is exact for its operator and the instructor. For anyone else it counts the
  satellite's starting fuel, its shared and agreed burns, and the open offers in the reader's own list of
  proposals. It never counts a private burn for them, even one that has fired.
- A dodge is for the hour after the one that the read shows. Once the clock has reached it, scheduling it is
  `hour_has_come`, flagged or not.
- In a game that was saved before there were stories, earlier sweeps have no forecasts. A burn's `planned_hour`,
  and a burn's or a drop's `shared_hour`, is left out if it wasn't recorded.
- Drops from before they were recorded don't count toward a satellite's 30.
- A proposal is about a real pass with an operated satellite, and its burns come before that pass. Only
  its two sides and the instructor see it.
- An accepted proposal is binding, so its burns can't be canceled. Either side may still pay for a private
  burn the other way, which undoes theirs.
- An offer holds its fuel until it's answered, withdrawn or expires. Each holds its own, even if two are
  about the same pass.
- An ask holds none of the receiver's fuel. They need it when they accept, and may then use what their
  own offers about that pass held.
- In a game that was saved before offers held fuel, every proposal that was open with an offer has
  expired.
- A proposal expires at the hour of its first burn. Accepting one supersedes the other open ones about
  the same pass.
- The instructor sees every plan and fuel gauge, and so does everyone once the week is over.
- A game's clock runs on while the server is down or its disk is full. Afterwards a read may show the old
  hour for about a minute, but a move is always judged by the clock. After a skip, the new hour lasts its
  full length.
- An instructor has at most 100 games. A game has 2 to 16 tracks, at most 30 satellites and 2,000 passes,
  and an hour of 1 to 86,400 seconds. A track has a lap of 1 to 168 hours and at most 32 crossings.
- A satellite starts within 50 km of its mark, drifts at most 100 m an hour, has at most 100 units of
  fuel, and makes at most 30 proposals. A note has at most 200 characters, and a title 80.
- Accounts can't be deleted. The game puts no limit on sign-ups, or on an account's writes.
