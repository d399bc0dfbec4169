# Notes

## Open questions about the spec
None.

## What must always hold
1. My bird is ranked by its distance divided by its time, exactly. A nearer loft gains nothing by
   clocking first.
2. A bird recognizes only landmarks that it has flown past.
3. A bird that's away, resting or already booked can't be entered or released on another flight, by
   hand or by plan. No loft races more than 10.
4. Nobody else can see my birds' training, tell what I've planned, or book, withdraw or retire my
   birds. README.md's known limits have the one exception, which needs an overdue plan.
5. Each release is flown once, whatever happens to the server, and its result never changes. Unless
   the clock is set back, neither does a race that anyone has seen as `finished`.
6. Nobody learns how a flight ends before it has happened, not even from their own plans.
7. While a join code is set, nobody gets an account without giving it.
8. The join code is never in a reply, the log or the saved data.
9. Setting or changing the code takes nothing from those who have joined. They keep their accounts,
   lofts, birds and results, and never need it.
10. Each plan is carried out once, whatever happens to the server, and releases exactly those of its
    birds that were ready at its time and had room. Nothing that's asked later changes which, and a
    bird that it shows as `released` flies.
11. If I change nothing, a bird that a plan shows as `ready` ends as `released` or `reserve`, and
    one that it shows as `not_ready` ends as neither.
12. An outlook is only advice. It has no say in whether a plan is accepted, or in what it releases.
13. If I leave before a race's release I'm not in it, and if I leave afterward I am, however late
    it's flown.

## Other rules
These are the ones that neither SPEC.md nor README.md gives.

### Joining and leaving
- The code is checked before the name and the password, so a missing, empty or wrong one gets the
  same reply whether or not the name is taken.
- The code is read only from the body. One that isn't text, or is in a body that can't be read,
  counts as missing.
- A member may use the code as a name. Rule 8 covers the setting and the `code` field, so such a
  name is saved and shown like any other.
- A member who leaves loses their loft, birds, entries, training flights and plans. Races that were
  flown, and the league tables, keep their loft's and birds' names.
- A request to leave that's under way at a race's release may go either way.

### Lofts, birds and bookings
- A member has one loft. Two lofts' names can't differ only in case.
- A name has 1 to 40 characters, and at least one of them has to be visible.
- A resting bird can't be entered by hand, even if it would be rested by Sunday.
- A training flight may be at any hour and in any month, but not from a site in sight of the loft.
  If one of its birds is refused, none is booked.
- Entries, withdrawals and cancellations close at the very moment of release.
- A retired bird's results stay.

### Plans
- A plan's birds all differ, and may have any status. Its time is later than now, and its 28 days
  are of 24 hours.
- The limit of 100 plans goes by the clock, so an overdue plan counts. If both limits are met, the
  message names that of 40.
- A plan is refused for the first of these: its body, a date with no race, its time, `no_loft`,
  `too_close`, a bird, `already_planned` and `too_many_plans`. A race that has been flown is
  `in_the_past`, even if the clock has been set back.
- Until a plan's time, only the routes for plans show anything of it.
- A booking by hand stands against a plan, even if it's for a later time. A bird is `away` for a
  plan if it's booked by hand for another flight at that very moment, or has gone in an earlier plan
  of that moment.
- A training plan's birds fly as one ordinary training flight, which is listed as if it had been
  booked at the plan's time.
- A plan that's overdue still has outlooks, which go by its own time. A bird that another plan of
  that very moment has just sent out is `not_ready` until its plan is `done`.
- A `POST /plans` that repeats an `idempotency-key` gets the first reply, with the outlooks of then.

### Flights and results
- The wind and each bird's form are drawn at the release, and there's no forecast.
- Flocks only split, so birds that have parted never fly together again in that release.
- A bird follows whenever it may, however large the flock, but it can't follow a leader that's more
  than a tenth faster.
- A bird also looks around as it lands. It may miss a landmark that it only grazes between looks.
- A bird's new landmarks, and when it will be ready, are shown once it's home.
- A bird that's still out when it could no longer average 700 meters a minute gives up at the end of
  that minute, even if it passes its loft meanwhile. It's `strayed`, and has no place.
- A distance is a straight line. The speed that's shown is rounded down to three places, and isn't
  used for ranking.
- Equal speeds or points share a place, and the next is skipped, as in 1, 1, 3.
- A track names a bird's leader by its id, name and loft, and counts the leader in the flock's size.
- A race with no birds shows no wind, and is `flying` for its half minute, whether or not anyone had
  entered or planned it.
- Without `season`, lists show the winter that has just ended until August, and then the next one.

### Outages and the clock
- For the first 5 seconds after a start, members' requests wait for what fell due while the server
  was down. Otherwise a read doesn't wait, so a plan may still be `waiting` a moment after its time.
- For rule 5, a race with no birds stays `flying` while a save that began before its release hasn't
  ended, or a broken disk has left one in doubt, even past a minute. A full disk doesn't hold it up.
- The wait for an overdue plan lasts until its birds have been flown.
- If the clock is set back after a plan has released a bird and before it's flown, it flies when its
  time comes round again. Until then its owner's leaving waits and gets 503.
