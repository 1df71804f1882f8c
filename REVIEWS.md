# Reviews

## 2027-01-07, at 7c18a7a

One small bug, and five gaps for the owner to decide. The cases use examples/week.sh, just started, and the pass
of aster and birch at hour 30. Tracking is noisy, so predictions differ from run to run.

### Bug

**The order of a rival's shared burns shows when one was planned.** It gives away that a burn was kept private,
and for at least how long. It shows no burn that's still private.
- Input: at hour 0, ann schedules a private burn X: hour 25, behind, 2 units. At hour 1 she schedules a shared
  burn Y: hour 25, ahead, 1 unit. At hour 20 she shares X. A second week is the same, but she schedules X at hour
  20, just before she shares it. In each, bob reads `GET G` and `GET G/passes/30/aster/birch`.
- Right answer: bob gets the same burns in the same order in both weeks. NOTES.md says that only those who may see
  a satellite's private plans are told when its burns were planned, "even the shared ones". README.md called it
  proved that a story "doesn't depend on when a rival planned a shared burn".
- What it did: both replies have X, Y in the first week, and Y, X in the second. So in the first, bob can tell
  that X, with `shared_hour` 20, was planned by hour 1. `GET G` shows this for burns of different hours too.

### For the owner to decide

NOTES.md or README.md allows each of these, but each can cost a player fuel or a collision.

1. **My own dodge can steer me into a collision, since it ignores my private burns until a sweep.** Ann privately
   burns 3 ahead at hour 1, which makes the true miss 770 m. Her story still offers aster 2 behind at hour 1, with
   no flag. She schedules that, shared, and is told 789 m and 0 percent. They collide at 190 m. That happened in 24
   of 40 weeks. Likewise, if she makes a dodge privately, her story goes on offering one. Should a dodge count
   its operator's private burns, or say that it doesn't?
2. **A rival's dodge can be out of reach with no flag** (the open question in NOTES.md). Ann privately plans 5
   units at hour 100. Aster's dodge of 3 is flagged for her and not for bob, who may wait for her to move.
3. **After a dodge, a later sweep often asks for another that isn't needed.** Ann shares her dodge, which rules a
   collision out, and nobody changes a plan. In 22 of 60 weeks a later story had dodges again, though no true miss
   was under 390 m. One went from 0 to 18 percent at hour 6, and asked for 2 more of her 7 units. Should a
   forecast take earlier sweeps into account, or the README warn of this?
4. **An agreement can be undone in secret.** Bob accepts ann's offer of 3 behind at hour 25, which makes the true
   miss 250 m. She privately burns 3 ahead at hour 25, and it's 100 m again. No sweep comes between that and the pass.
5. **Two past passes of a pair give their later true distances.** With a lap of 24 hours and no burns, bob's report
   had 930 m at hour 10 and 762 m at hour 34. The rest were exactly 594, 426, 258 and 90 m, so tracking no longer
   matters to him. The example week avoids this, since no pair meets three times, but nothing warns an instructor.

### Tried, with no bug found

All of it was through the built server.
- 525 random weeks against a model written for this review: burns, proposals, fuel, 92,000 stories, 27,000 dodges
  with their previews and flags, verdicts and scores.
- Strangers, odd names, paths, queries and bodies, paging through 100 games, and repeats under one key.
- Races for the same fuel, and crossed proposals accepted at once.
- A kill during writes with 91 clocks running, a second server on the same data, writes that the disk refuses, and
  games saved by two earlier releases.
- A damaged journal, which is refused. The exception is one cut short after a crash: the server logs a torn line,
  and starts without what was cut.
- The largest game, with a 100-hour outage and 40 readers. The requests timed alone took at most 40 ms. Its layout
  gets 413 if the JSON is indented by four spaces (70 KB), and fits if by two.
