# Notes

## Open questions about the spec
None.

## What must always hold
1. My bird is ranked by its distance divided by its time, exactly. A nearer loft gains nothing by
   clocking first.
2. A bird recognizes only landmarks that it has flown past.
3. A bird that's away, resting or already booked can't be entered or sent on another flight.
4. Nobody else can see my birds' training, or book, withdraw or retire my birds.
5. Each release is flown once, whatever happens to the server, and its result never changes.
6. Nobody learns how a flight ends before it has happened.
7. While a join code is set, nobody gets an account without giving it.
8. The join code is never in a reply, the log or the saved data.
9. Setting or changing the code takes nothing from those who have joined. They keep their accounts,
   lofts, birds and results, and never need it.
10. Each plan is carried out once, whatever happens to the server, and releases exactly those of its
    birds that were ready at its time and had room. Nothing that's asked later changes which.
11. No bird is released while it's away or resting, and no loft races more than 10.
12. Nobody else can tell what I've planned, and my plans don't tell me how a flight will end.
13. If I change nothing, a bird that a plan shows as `ready` ends as `released` or `reserve`, and
    one that it shows as `not_ready` ends as neither.
14. An outlook is only advice. It has no say in whether a plan is accepted, or in what it releases.
15. If I leave before a race's release I'm not in it, and if I leave afterward I am, however late
    it's flown.
16. A bird that my plan shows as `released` flies.
17. Unless the clock is set back, a race that anyone has seen as `finished` never changes.

## Other rules
- `JOIN_CODE` holds the join code, which serves any number of members until the server is restarted
  with another. If it's set to fewer than 12 characters, even none, the server says so, doesn't
  start and leaves the data untouched. If it isn't set, anyone may join, and `code` is ignored.
- `code` has to match exactly, in case and spaces too. If it's missing, empty or wrong, the reply is
  the same 403 `wrong_code` whether or not the name is taken. Someone who has left needs the current
  code to join again.
- The code is checked before the name and the password, and is read only from the body. One that
  isn't text, or is in a body that can't be read, counts as missing.
- Guesses at the code aren't limited.
- A member may use the code as a name. Rule 8 covers the setting and the `code` field, so such a
  name is saved and shown like any other.
- The club has at most 200 lofts. A loft has at most 20 birds, and enters at most 10 in a race.
- A member has one loft, which can't be moved or renamed. Two lofts' names can't differ only in
  case. Otherwise they may look alike, and a leaver's name is free again.
- A name has 1 to 40 characters, and at least one of them has to be visible.
- Winter is December to March, with a race on each Sunday at 09:00 in Belgium.
- A bird has one booking at a time, for a training flight or a race.
- A resting bird can't be entered by hand, even if it would be rested by Sunday.
- A plan names 1 to 20 different birds of the member's own, with any status, and is for a training
  flight or a race. Its time is later than now, and at most 28 days of 24 hours ahead.
- A member has at most one plan for each race, and at most 40 plans whose time is still to come.
- A member can't add a plan while 100 or more of theirs had their time less than 24 hours ago. That
  goes by the clock, so an overdue plan counts, and a cancelled one doesn't. If both limits are met,
  the message names the one on waiting plans.
- A plan is refused for the first of these: its body, a date with no race, its time, `no_loft`,
  `too_close`, a bird, `already_planned` and `too_many_plans`. A race that has been flown is
  `in_the_past`, even if the clock has been set back.
- A plan isn't a booking or an entry. Until its time, its birds can be booked by hand or retired,
  and other routes show nothing of it. It can be cancelled until then.
- At its time, a plan releases its birds that are ready. A booking by hand always stands, even one
  for a later time. A bird that's booked by hand for another flight at that very moment is `away`.
- A training plan's birds fly as one ordinary training flight, which is listed as if it had been
  booked at the plan's time. If none can go, there's no flight.
- In a race, a loft's entries by hand count first, and its plan's ready birds fill the team to 10 in
  the order listed. A listed bird that was entered by hand is `released`.
- Among plans for one moment, the race's comes first, and then training plans in the order that
  they were made. A bird that goes in one is away for the next.
- A bird that's away is `unsure` until it's home, for a plan at any time.
- A plan that's overdue still has outlooks, which go by its own time. A bird that another plan of
  that very moment has just sent out is `not_ready` until its plan is `done`.
- A `POST /plans` that repeats an `idempotency-key` gets the first reply, with the outlooks of then.
- A race with no birds is `flying` for 30 seconds, whether or not anyone had entered or planned it.
  For rule 17, it stays so while a save that began before its release hasn't ended, or a broken
  disk has left one in doubt, even past a minute. A full disk doesn't hold it up.
- A race is `flying` while an overdue plan may still put a bird in it, so it's never `finished` and
  then flown. If an earlier flight, also overdue, then keeps that bird at home, a rival who looked
  meanwhile can tell that somebody had a plan, though not who or what. Rule 12 allows for that.
- From a plan's time until its birds have been released, its owner's requests to book, withdraw or
  retire a bird, or to leave, wait for it. After 10 seconds they get 503 `catching_up`.
- From a race's release until it's flown, leaving waits in the same way if the member has a bird in
  it. A request to leave that's under way at the release may go either way.
- Once a plan shows a bird as `released`, withdrawing it or cancelling its flight gets 409
  `released`, whatever the clock says. If the clock is set back before the bird is flown, it flies
  when its time comes round again, and until then its owner's leaving waits and gets 503.
- A distance is a straight line, rounded down to a meter, and a time is rounded up to a millisecond.
  The speed that's shown is rounded down to three places, and isn't used for ranking.
- Equal speeds or points share a place, and the next is skipped, as in 1, 1, 3.
- Places can change until a race's stage is `finished`. Only then does it count in the league.
- A bird that's still out when it could no longer average 700 meters a minute gives up at the end of
  that minute, even if it passes its loft meanwhile. It's `strayed`, has no place, and is home 48
  hours after the release. Then it rests.
- Entries, withdrawals and cancellations close at the moment of release. Until then, a member sees
  only their own entries.
- A training flight may be at any hour and in any month, but not from a site in sight of the loft.
  If one of its birds is refused, none is booked.
- Only a bird that's ready can be retired. Its results stay.
- The wind and each bird's form are drawn at the release, and there's no forecast. A race with no
  birds shows no wind, even if some were entered and withdrawn.
- Flocks only split, so birds that have parted never fly together again in that release. A bird
  can't follow a leader that's more than a tenth faster.
- A bird follows whenever it may, however large the flock.
- A minute of following in a flock of n birds, counting the leader, costs 0.5 + 0.5/n minutes of
  effort. A minute alone or in the lead costs 1.
- A flight's effort is rounded up to a whole minute before its rest is worked out.
- A bird looks around once a minute and as it lands, so it may miss a landmark that it only grazes.
- A bird's new landmarks, and when it will be ready, are shown once it's home.
- Every member can see a race's tracks, but only a bird's owner sees what it recognized.
- A track tells whom a bird followed each minute, by the leader's id, name and loft, and how many
  birds were in its flock, counting the leader.
- A few microseconds in a reply's time don't matter, though a track's reply takes about 2 µs more
  for each hour that the flight will last.
- Plans and releases that fall due while the server is down are carried out when it starts, in order
  of time, each as of its own time. Members' requests wait for that during its first 5 seconds.
  Otherwise a read doesn't wait, so a plan may still be `waiting` a moment after its time.
- A member who leaves loses their loft, birds, entries, training flights and plans. Races that were
  flown, and the league tables, keep their loft's and birds' names.
- Without `season`, lists show the winter that has just ended until August, and then the next one.
