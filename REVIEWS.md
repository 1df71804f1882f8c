# Reviews

## 2027-01-07, at 7c18a7a

One small bug, and five gaps for the owner to decide. The cases use examples/week.sh, just started, and the pass
of aster and birch at hour 30. Tracking is noisy, so predictions differ from run to run.

### Bug

**The order of a rival's shared burns shows when one was planned.** It gives away that a burn was kept private,
and for at least how long. It shows no burn that's still private.
- Input: at hour 0, ann schedules a private burn X: hour 25, behind, 2 units. At hour 1 she schedules a shared
  burn Y: hour 25, ahead, 1 unit. At hour 20 she shares X. A second week is the same, but she schedules X at hour
  20, just before she shares it. In each, bob reads `GET G` and `GET G/passes/30/aster/birch`.
- Right answer: bob gets the same burns in the same order in both weeks. NOTES.md says that only those who may see
  a satellite's private plans are told when its burns were planned, "even the shared ones". README.md called it
  proved that a story "doesn't depend on when a rival planned a shared burn".
- What it did: both replies have X, Y in the first week, and Y, X in the second. So in the first, bob can tell
  that X, with `shared_hour` 20, was planned by hour 1. `GET G` shows this for burns of different hours too.

### For the owner to decide

NOTES.md or README.md allows each of these, but each can cost a player fuel or a collision.

1. **My own dodge can steer me into a collision, since it ignores my private burns until a sweep.** Ann privately
   burns 3 ahead at hour 1, which makes the true miss 770 m. Her story still offers aster 2 behind at hour 1, with
   no flag. She schedules that, shared, and is told 789 m and 0 percent. They collide at 190 m. That happened in 24
   of 40 weeks. Likewise, if she makes a dodge privately, her story goes on offering one. Should a dodge count
   its operator's private burns, or say that it doesn't?
2. **A rival's dodge can be out of reach with no flag** (the open question in NOTES.md). Ann privately plans 5
   units at hour 100. Aster's dodge of 3 is flagged for her and not for bob, who may wait for her to move.
3. **After a dodge, a later sweep often asks for another that isn't needed.** Ann shares her dodge, which rules a
   collision out, and nobody changes a plan. In 22 of 60 weeks a later story had dodges again, though no true miss
   was under 390 m. One went from 0 to 18 percent at hour 6, and asked for 2 more of her 7 units. Should a
   forecast take earlier sweeps into account, or the README warn of this?
4. **An agreement can be undone in secret.** Bob accepts ann's offer of 3 behind at hour 25, which makes the true
   miss 250 m. She privately burns 3 ahead at hour 25, and it's 100 m again. No sweep comes between that and the pass.
5. **Two past passes of a pair give their later true distances.** With a lap of 24 hours and no burns, bob's report
   had 930 m at hour 10 and 762 m at hour 34. The rest were exactly 594, 426, 258 and 90 m, so tracking no longer
   matters to him. The example week avoids this, since no pair meets three times, but nothing warns an instructor.

### Tried, with no bug found

All of it was through the built server.
- 525 random weeks against a model written for this review: burns, proposals, fuel, 92,000 stories, 27,000 dodges
  with their previews and flags, verdicts and scores.
- Strangers, odd names, paths, queries and bodies, paging through 100 games, and repeats under one key.
- Races for the same fuel, and crossed proposals accepted at once.
- A kill during writes with 91 clocks running, a second server on the same data, writes that the disk refuses, and
  games saved by two earlier releases.
- A damaged journal, which is refused. The exception is one cut short after a crash: the server logs a torn line,
  and starts without what was cut.
- The largest game, with a 100-hour outage and 40 readers. The requests timed alone took at most 40 ms. Its layout
  gets 413 if the JSON is indented by four spaces (70 KB), and fits if by two.

## 2027-01-07, at d50168a

A second review, which looked where the first didn't. It found no new bug, and five more gaps for the owner to
decide. The code hasn't changed, so the findings above are still open. The cases use examples/week.sh, just started.

### For the owner to decide

1. **The example week gives away its last two collisions.** This corrects gap 5 above, which says that the example
   avoids it. No pair has to meet three times, since passes of different pairs can be combined. At hour 114, bob
   takes the passes of hours 30, 44, 58, 76, 100 and 114 from his report, and their signs from the stories. They
   fix the passes of hours 128, 142 and 154 at exactly 4, 926 and 94 m, while his warnings are uncertain by 274,
   498 and 690 m. Burns don't hide this, since the report has `miss_without_burns_m`: it gave those three numbers
   in 40 of 40 weeks, and in 39 of them everyone had burned privately. Other offsets wouldn't help, as it comes
   from which satellites meet. README.md warns only of "two past passes of a pair". Is that a fair way to play?
2. **A dodge that's announced and dropped between two sweeps leaves no trace.** At hour 19, ann shares a burn: hour
   24, behind, 7 units. Bob's story of hour 30 has 0 percent and no dodges. She cancels it at hour 23, and they
   collide. Even after the week, Ida's story has no burns, `shared_slide_m` [0, 0] in every forecast, and the
   verdict `coasted`, so it looks as if bob ignored five warnings. The ticket for stories says that canceled burns
   are gone, but its aim was to show "that a rival announced a dodge and then dropped it". Should they be listed?
3. **A player can't tell their instructor's game from a stranger's copy.** Eve, who isn't in Ida's game, runs
   examples/week.sh with the same three players, and starts it. Ann's `GET /games` has both under one title. No
   reply names the instructor, and her two `GET G` replies differ only in `next_hour_at`. A private burn that she
   makes in the copy is shown to eve, and doesn't move her real satellite. She can't leave or remove the copy.
   Should a game name its instructor?
4. **A private dodge is never reported as making a new threat** (NOTES.md says so). Ann privately burns 1 behind at
   hour 1, which takes her pass with cedar at hour 58 from 674 m to a collision at 104 m. In 20 weeks, it was never
   in her `new_threats` at any sweep. Her report first has it after the collision, with `created_by_dodge`.
5. **A shared dodge can be blamed for a collision that was coming anyway.** Bob shares 1 ahead at hour 2, and cyd
   privately burns 1 ahead at hour 20. At hour 126, their pass of hour 128 was in bob's `new_threats` in 20 of 20
   weeks, though it misses by 4 m if nobody burns. Two hours later, it isn't `created_by_dodge`. So the two disagree
   on what a dodge created, since only the first takes a measured private burn as given.

### Tried, with no bug found

All of it was through the built server.
- README.md's example as written, and what examples/week.sh says about its week.
- Accounts: names that differ in case, accents or spaces, a logout across a restart, and 60 sign-ups at once for 30
  names. A name that only looks like another, such as "ann" with a Cyrillic "a", is accepted.
- One idempotency key across people, bodies and a restart, and on a reply of 410 KB. A repeated `POST /join` gets
  409 `taken` even under its key, and logging in then works.
- Misspelled and doubled fields in a body, which are refused. A misspelled query, such as `?after=3`, is ignored.
- A whole week on the real clock, at a second an hour, with the server paused for 15 seconds. Three players made
  5,229 burns for the next hour and raced it to cancel them. The burns that were left matched the replies, and no
  result or forecast changed.
- Removing an operator's satellites one at a time, and starting and deleting a game with none.
- The largest game, with its passes late in the week, 3,000 shared burns, 900 open proposals and 30 callers reading
  and writing at once. None was refused, the slowest took under a second, and the server used about 70 MB.
- The spread and independence of the noise in 1,440 sweeps, read back from stories. By calculation,
  `collision_percent` is within 10 points of the chance that this noise gives, as NOTES.md says.
- Data reached through a link or copied while in use, and the release before stories on today's data, which refuses
  it and leaves it whole. If the files are replaced or removed while in use, writes get 503. If their folder is
  renamed and a copy put in its place, writes go on to the renamed one, so a restart comes up without them.
