# Notes

## Rules that must always hold
1. **Warnings use only what's public.** A warning uses only tracking data and plans that have been shared. It
   never uses a true position, or a plan that I've kept private.
2. **Both sides get the same warning.** The other operator and I see the same predicted distance for a pass.
3. **Nobody spends fuel that they don't have.** My burn is refused if it needs more whole fuel units than I have
   uncommitted.
4. **Warnings are honest.** Unless someone burns in secret or changes their plans, the true miss is within a
   warning's stated uncertainty, and that shrinks as the pass nears.
5. **Nobody else steers my satellite,** or spends my fuel. A proposal does so only once we've both agreed, and
   then both of its burns are scheduled, or neither is.
6. **The past stays as it was.** Nobody adds or cancels a burn in the past, so a true miss distance never changes
   once I've seen it. The clock says what's past, even if the server was down.
7. **Secrets are kept.** Until the week is over, nothing that a rival is sent, in a story or anywhere else, shows
   my private plans or my fuel. Nor does it depend, even in its order, on how early I planned a burn that I later
   shared, or on one that I canceled while private. The one exception is that tracking and a past pass's result
   can reveal a private burn once it has fired. No player is shown a pass's true distance before it happens, and
   people outside a game see nothing of it.
8. **Forecasts never change.** A forecast is what warnings said at that sweep. It's the same for everyone,
   whatever is shared, canceled or restarted later.
9. **A dodge is just enough.** Once the private burns that I may see are shared, a preview of my dodge leaves its
   pass no chance of a collision, and one with a unit less still leaves a chance.
10. **My own dodge's flag is exact.** If I schedule my own satellite's dodge straight away, it's refused for lack
    of fuel exactly when it was flagged.
11. **A shared burn never vanishes.** It stands, or it's on record as dropped.

## Other rules

### Setting up
- An instructor knows their game's true positions, so they can't operate a satellite in it, though a second
  account of theirs can. They name operators without asking, and nobody can leave.
- One player may operate several satellites.
- Satellites can be placed and removed only before the start, and each needs its own starting mark. Burns and
  proposals wait for the start. The first pass can be at hour 1.
- Placing a satellite, starting and skipping reply with the game as a read shows it.
- Accounts can't be deleted.

### Playing
- After a skip, the new hour lasts its full length.
- A burn has to be for a later hour than the current one, so a dodge whose hour has come since I read it is
  `hour_has_come`, flagged or not.
- A burn that has fired can still be shared, and sharing can't be undone.
- Both satellites fly on after a collision.
- `collision_percent` is an estimate from the latest sweep alone, and assumes that no plan changes. In the last
  hours before a pass it can be out by about 10 points.
- Once a sweep has measured my private burn, a threat that it made is a plain `threat`, and isn't in my report's
  `new_threats` unless I share the burn.

### Proposals
- A proposal is about a real pass with an operated satellite, and its burns come before that pass. Only its two
  sides and the instructor see it.
- It expires at the hour of its first burn. Accepting one supersedes the other open ones about the same pass.
- Each open offer holds its own fuel, even if two are about the same pass.
- An ask holds none of the receiver's fuel. They need it when they accept, and may then use what their own offers
  about that pass held.

### Stories
- A sweep's forecast is as things stood before any move in that hour. Sweeps in a skip or an outage count.
- Before the start, a story has no forecasts, and its `now` follows the warnings, with `sweep_hour` 0.
- A story of an hour outside the week is `no_such_pass`.

### Games that an earlier release saved
- Drops from before they were recorded don't count toward a satellite's 30.
- If it was saved before offers held fuel, every proposal that was open with an offer has expired.

### Limits
- An instructor has at most 100 games. A game has 2 to 16 tracks, at most 30 satellites and 2,000 passes, and an
  hour of 1 to 86,400 seconds. A track has a lap of 1 to 168 hours and at most 32 crossings.
- A satellite starts within 50 km of its mark, drifts at most 100 m an hour, has at most 100 units of fuel, and
  makes at most 30 proposals. A note has at most 200 characters, and a title 80.
