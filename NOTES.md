# Notes

## Open questions
SPEC.md is a brief, so these were decided here. Each is the owner's to change.
- **Should a private burn stay secret once it has fired?** It doesn't, which is an exception to rule 7.
  The next sweep measures it, so warnings tell a rival its fuel to within about two units. A report's
  `slid_m` and `miss_without_burns_m` show its exact effect on each past pass, even before a sweep. Those
  two could be kept from rivals until the week is over, but tracking would still give the burn away.
- **Should I be told that my private dodge has made a new threat?** I'm not, since warnings use only shared
  plans. Once a sweep has measured the burn, the pass is a plain `threat`, and isn't in my report's
  `new_threats` unless I share it. After the pass it's `created_by_dodge`. The alternative is a list that
  only I see.
- **Who is an instructor?** Anyone with an account may create a game, and instructs that game. They
  know its true positions, so they can't operate a satellite in it, though a second account of theirs can.
  They name operators without asking, and nobody can leave, so a stranger can put 100 games in my list.
  The alternative is approved instructors, or invitations.
- **Should an account's writes be limited?** They aren't. Each move saves its whole game, which at the
  largest is 1.3 MB, so one account can keep the disk busy, and can store about 130 MB. Anyone can make more
  accounts. That suits a class, but a public server would need approved instructors or a rate limit.
- **Does a collision end a satellite?** No. It costs points and both fly on, so that a newcomer isn't
  out for the rest of the week.
- **Is an accepted proposal binding?** Yes. Its burns can't be canceled, where any other burn can be
  until it fires. But either side can pay for a private burn the other way, which undoes theirs. The
  alternative is to refuse private burns until that pass.
- **Does an open offer commit fuel?** Yes, until it's answered, withdrawn or expires, and each offer
  holds its own, even if two are about the same pass. Otherwise accepting could fail for lack of the
  proposer's fuel, which would give their private plans away and break rule 7.

## Rules that must always hold
1. A warning uses only tracking data and plans that have been shared. It never uses a true position,
   or a plan that I've kept private.
2. The other operator and I see the same predicted distance for a pass.
3. My burn is refused if it needs more whole fuel units than I have uncommitted, so I never spend
   fuel that I don't have.
4. A warning is honest. Unless someone burns in secret or changes their plans, the true miss is within
   its stated uncertainty, and that shrinks as the pass nears.
5. Nobody else steers my satellite or spends my fuel. A proposal does so only once we've both agreed,
   and then both of its burns are scheduled, or neither is.
6. What has happened stays as it was. Nobody adds or cancels a burn in the past, so a true miss
   distance never changes once I've seen it. The clock says what's past, even if the server was down.
7. Until the week is over, no rival is shown my private plans or my fuel, and no player is shown a
   pass's true distance before it happens. People outside a game see nothing of it.

## Other rules
- One player may operate several satellites.
- Satellites can be placed and removed only before the start, and each needs its own starting mark.
  Burns and proposals wait for the start. The first pass can be at hour 1.
- A burn has to be for a later hour than the current one. One that has fired can still be shared, and
  sharing can't be undone.
- Even your own private burns are left out of your warnings and previews.
- `collision_percent` is an estimate from the latest sweep alone, and assumes that no plan changes. In
  the last hours before a pass it can be out by about 10 points.
- An encounter is `created_by_dodge` if its outcome (clear, close or collision) is worse than it would
  have been had neither satellite ever burned.
- A proposal is about a real pass with an operated satellite, and its burns come before that pass. Only
  its two sides and the instructor see it.
- An ask holds none of the receiver's fuel. They need it when they accept, and may then use what their
  own offers about that pass held.
- In a game that was saved before offers held fuel, every proposal that was open with an offer has
  expired.
- A proposal expires at the hour of its first burn. Accepting one supersedes the other open ones about
  the same pass.
- The instructor sees every plan and fuel gauge, and so does everyone once the week is over.
- A game's clock runs on while the server is down or its disk is full. Afterwards a read may show the old
  hour for about a minute, but a move is always judged by the clock. After a skip, the new hour lasts its
  full length.
- An instructor has at most 100 games. A game has 2 to 16 tracks, at most 30 satellites and 2,000 passes,
  and an hour of 1 to 86,400 seconds. A track has a lap of 1 to 168 hours and at most 32 crossings.
- A satellite starts within 50 km of its mark, drifts at most 100 m an hour, has at most 100 units of
  fuel, and makes at most 30 proposals. A note has at most 200 characters, and a title 80.
- Accounts can't be deleted.
