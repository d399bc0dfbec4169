# Reviews

## 2027-01-09, at de5ba99

Two bugs, both about a member who leaves with a bird that's entered by hand. Each needs the server
to be down or held up at the release, and each leaves a wrong result for good. Times are UTC, and a
scene starts on Monday 2027-03-01.

### 1. Leaving after the release takes a bird out of a race that's overdue

**Input,** in a scene:
1. Cas enters bird C by hand for 2027-03-07, and has no plans.
2. The disk is full from Monday until Sunday at 20:00, 12 hours after the release.
3. As soon as there's room, he sends `DELETE /me` with his password, and gets 204.
4. Two seconds later, Bob reads `GET /races/2027-03-07`.

**Right answer:** C is in the result. NOTES.md says that withdrawals close at the moment of release,
that an overdue release is flown as of its own time, and that races keep a leaver's names. A bird
that a plan enters does race when its owner leaves late (src/timetable.tests).

**What it did:** the race is `finished` with no birds. The same happens with no disk fault, if the
clock is moved to Sunday evening just before he leaves.

It also changes other members' points. The built server was started on saved data in which Bob and
Cas had each entered a bird for 2027-01-03, and 198 other lofts each had 27 earlier training plans
overdue. After 5 seconds it showed Cas his bird as `flying`, and he left. The result had only Bob's
bird, and Bob had 1 point. In a run where Cas stayed, both birds raced, and Bob had 2.

### 2. A member who left days before a race can still fly and score in it

**Input,** in a scene:
1. On Monday, Bob and Cas enter birds B and C by hand for 2027-03-07.
2. With `set_disk_fault(:slow(100ms))`, Cas sends `DELETE /me` with his password, and gets 204.
3. The power fails right after that reply, and the server stays down until Sunday at 20:00.
4. It's started by `simulate(only: [], () => { start([]); wait(2s) })`.

**Right answer:** only B races, and the league has only Bob, with 1 point. NOTES.md says that a
member who leaves loses their birds and entries, and Cas was told six days before that he had left.

**What it did:** in some orders of the server's tasks, such as `replay: "order(2147483649)"`, the
result has B and C. The league has "Loft of bob" with 2 points, and "Loft of cas" with 1. This was
seen only in simulation, where the default order gives the right answer.

### Known gaps, for the owner to decide

NOTES.md or README.md allows each of these, and each was seen.
- **Should a repeated `POST /plans` show old outlooks?** Ann planned [B] with an `idempotency-key`,
  retired B, and sent the request again. The reply still said `ready`, though the ticket has
  outlooks worked out afresh for each request. `GET /plans/:id` is where to get a fresh one.
- **Should a bird that can't be back in time be `unsure`?** Ten minutes after it left Melun, a bird
  was `unsure` for a plan 20 minutes ahead, so Ann got no warning. NOTES.md already asks this.
- **May a rival learn that somebody had a plan?** With the disk full, Bob saw an empty race as
  `flying`, and then as `finished` with no birds. The owner has accepted this.
- **May two lofts read the same?** "De Toren" was accepted again with a zero-width space in it, so
  a member can pass for another in results. The owner has accepted this.

### What else was tried, with nothing wrong

On the built server:
- Strangers, near misses of the join code, and a rival's ids, page cursors and idempotency key.
- Odd names, ids of 60,000 bytes, times with offsets and nanoseconds, and the years 0 and 9999.
- The limits on birds, entries and plans, with 16 requests at once.
- 800 plans of 20 members, with five kills and restarts from the time that the first fell due. Every
  outlook, outcome and training flight agreed with a separate model.
- Two seasons of races, each of 1,980 birds. Every place and league point agreed with a separate
  sum in exact fractions. Flying them all took 10 seconds, and a league table took 50 ms.

In scenes: plans at the end of a rest and a microsecond before it, and a clock set back a day after
a race.

## 2027-01-09, at f4e4bc2

This looked where the review above didn't. The code is the same, so its two bugs are still open.
There are two more, both small, and both need something to happen within a save of a release's
time. They were seen only in scenes.

### 3. After the clock is set back, a plan can say `released` of a bird that never flew

**Input,** in a scene:
1. Ann plans [A] for 2027-03-07.
2. On Sunday at 07:59:59, `set_disk_fault(:slow(200ms))`. After 1.1 seconds, `move_clock(-5m)`.
3. Two seconds later, her plan is `done` and A is `released`. She sends
   `DELETE /races/2027-03-07/entries/A`.
4. Five hours later, she reads the plan and the race.

**Right answer:** she's refused, and A races. Rule 10 says that nothing that's asked later changes
which birds a plan releases, and README.md says that `released` means that the bird flew or was
entered by hand.

**What it did:** she got 204. The race is `finished` with no birds and A is `ready`, but the plan
says `released` for good. The same happens if the server is killed at that point, and starts again
with a clock that's five minutes slow. With a training plan, she can cancel its flight, and the
plan's `training` then gets 404. After a step back of just one minute she gets 503, and A races.

### 4. A race can be `finished` with no birds, and then be flown

**Input,** in a scene with no faults:
1. Nobody has entered 2027-03-07. On Sunday at 07:59:59.998, Ann enters A.
2. Three milliseconds later, before her 201 has come, Bob reads `GET /races/2027-03-07`.
3. He reads it again two seconds later.

**Right answer:** his first reply isn't `finished`. NOTES.md says that a race is "never `finished`
and then flown", and that places can change only until then.

**What it did:** he saw `finished`, and then `flying`. With `:slow(200ms)`, the same happened when
she sent an entry or a plan 50 ms before the release, and he read 50 ms after it. The result is
right, so this misleads only a client that stops asking at `finished`.

### Bug 2 needs no outage

In a scene with no faults, Cas sent `DELETE /me` 9 ms before the release, and had his 204 at
07:59:59.998. His bird raced all the same. When he sent it 30 ms before, it didn't. On the built
server, a leaver's loft was still listed for about 12 ms after each 204, and once a new member was
refused its name.

### Known gaps, for the owner to decide

Nothing rules these out, and each was seen.
- **Should there be a limit on plans that are `done`?** Only 40 may be still to come, but one member
  who planned for 20 ms ahead saved 75,000 plans and 158 MB in a minute. So any member can fill the
  disk, which would hold up everyone's races. With 400 such callers at once, a rival's plan was
  still done within two seconds of its time.
- **Should README.md say how much memory the largest race needs?** With `STET_MEMORY=128M`, a race
  of 2,000 birds from Melun still wasn't flown after a minute. A member's training flight got 503
  `catching_up`, and `/healthz` said `ok`. It's flown at `256M`, and a restart with more loses
  nothing.
- **Should a clock that's briefly fast use up a race?** On Monday it was a week ahead for two
  seconds. Sunday's race was flown with Ann's planned bird, which Bob could then see, and his entry
  was refused as `released` with six days to go.
- **Should the server start with a `JOIN_CODE` that isn't UTF-8?** With "Quiévrain-winter-2027" in
  Latin-1, it started without a warning, and refused that code in JSON. It let no stranger in.

### What else was tried, with nothing wrong

On the built server:
- A season of 40 lofts, with 11,507 birds' flights and 1.15 million fixes. A separate model agreed
  with each track's leaders, flock sizes, angles and recognized landmarks, with what each bird
  learned, and with each plan's outcomes, by the rests that it worked out from the tracks. Nearer
  lofts placed no better. One track ended with the same fix twice, which changes no result.
- A member leaving after that season, which changed no result or point, and joining again under the
  same name, which showed nothing of the old loft. A request whose body came after its sender had
  left or logged out.
- Fourteen races of 2,000 untrained sprinters from Melun to the farthest lofts, each under a second.
- Each file of the data cut in half or removed, which either lost nothing that was compared or
  stopped the start. Data behind a link, a second server on the same data, and an upgrade from
  5f075b2 with birds booked and in the air.
- Join codes with spaces, a newline or accents, sent in the query or under a repeated idempotency
  key. None was in the log or the data.
- Misspelled, repeated and null fields, names that differ in case or in how an accent is typed,
  every race from 1880 to 2499 against another time zone library, and README.md's first example.

In scenes: three requests with one idempotency key behind an overdue plan, the Sunday when summer
time begins, and an entry made in April for the next season.
