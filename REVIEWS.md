# Reviews

## 2027-01-09, at de5ba99

Two bugs, both about a member who leaves with a bird that's entered by hand. Each needs the server
to be down or held up at the release, and each leaves a wrong result for good. Times are UTC, and a
scene starts on Monday 2027-03-01.

### 1. Leaving after the release takes a bird out of a race that's overdue

**Input,** in a scene:
1. Cas enters bird C by hand for 2027-03-07, and has no plans.
2. The disk is full from Monday until Sunday at 20:00, 12 hours after the release.
3. As soon as there's room, he sends `DELETE /me` with his password, and gets 204.
4. Two seconds later, Bob reads `GET /races/2027-03-07`.

**Right answer:** C is in the result. NOTES.md says that withdrawals close at the moment of release,
that an overdue release is flown as of its own time, and that races keep a leaver's names. A bird
that a plan enters does race when its owner leaves late (src/timetable.tests).

**What it did:** the race is `finished` with no birds. The same happens with no disk fault, if the
clock is moved to Sunday evening just before he leaves.

It also changes other members' points. The built server was started on saved data in which Bob and
Cas had each entered a bird for 2027-01-03, and 198 other lofts each had 27 earlier training plans
overdue. After 5 seconds it showed Cas his bird as `flying`, and he left. The result had only Bob's
bird, and Bob had 1 point. In a run where Cas stayed, both birds raced, and Bob had 2.

### 2. A member who left days before a race can still fly and score in it

**Input,** in a scene:
1. On Monday, Bob and Cas enter birds B and C by hand for 2027-03-07.
2. With `set_disk_fault(:slow(100ms))`, Cas sends `DELETE /me` with his password, and gets 204.
3. The power fails right after that reply, and the server stays down until Sunday at 20:00.
4. It's started by `simulate(only: [], () => { start([]); wait(2s) })`.

**Right answer:** only B races, and the league has only Bob, with 1 point. NOTES.md says that a
member who leaves loses their birds and entries, and Cas was told six days before that he had left.

**What it did:** in some orders of the server's tasks, such as `replay: "order(2147483649)"`, the
result has B and C. The league has "Loft of bob" with 2 points, and "Loft of cas" with 1. This was
seen only in simulation, where the default order gives the right answer.

### Known gaps, for the owner to decide

NOTES.md or README.md allows each of these, and each was seen.
- **Should a repeated `POST /plans` show old outlooks?** Ann planned [B] with an `idempotency-key`,
  retired B, and sent the request again. The reply still said `ready`, though the ticket has
  outlooks worked out afresh for each request. `GET /plans/:id` is where to get a fresh one.
- **Should a bird that can't be back in time be `unsure`?** Ten minutes after it left Melun, a bird
  was `unsure` for a plan 20 minutes ahead, so Ann got no warning. NOTES.md already asks this.
- **May a rival learn that somebody had a plan?** With the disk full, Bob saw an empty race as
  `flying`, and then as `finished` with no birds. The owner has accepted this.
- **May two lofts read the same?** "De Toren" was accepted again with a zero-width space in it, so
  a member can pass for another in results. The owner has accepted this.

### What else was tried, with nothing wrong

On the built server:
- Strangers, near misses of the join code, and a rival's ids, page cursors and idempotency key.
- Odd names, ids of 60,000 bytes, times with offsets and nanoseconds, and the years 0 and 9999.
- The limits on birds, entries and plans, with 16 requests at once.
- 800 plans of 20 members, with five kills and restarts from the time that the first fell due. Every
  outlook, outcome and training flight agreed with a separate model.
- Two seasons of races, each of 1,980 birds. Every place and league point agreed with a separate
  sum in exact fractions. Flying them all took 10 seconds, and a league table took 50 ms.

In scenes: plans at the end of a rest and a microsecond before it, and a clock set back a day after
a race.
