# Notes

## Open questions about the spec
- **Should guesses at the join code be limited?** They aren't, as every wrong code has to get the
  same 403. One client on the same machine tried 14,000 a second, so a code like "Mechelen-2027" can
  be guessed, and README.md shows how to make a random one. The alternative is a 429 after a few
  wrong codes from one address, which could also hold up a member who shares that address.
- **May a member use the code as a name?** Yes. Rule 8 is taken to cover the setting and the `code`
  field. A member who names their account, loft or bird after the code has it saved and shown like
  any other name. The alternative is to refuse such names, which would let any member test guesses.

## What must always hold
1. My bird is ranked by its distance divided by its time, exactly. A nearer loft gains nothing by
   clocking first.
2. A bird recognizes only landmarks that it has flown past.
3. A bird that's away, resting or already booked can't be entered or sent on another flight.
4. Nobody else can see my birds' training, or book, withdraw or retire my birds.
5. Each release is flown once, whatever happens to the server, and its result never changes.
6. Nobody learns how a flight ends before it has happened.
7. While a join code is set, nobody gets an account without giving it.
8. The join code is never in a reply, the log or the saved data.
9. Setting or changing the code takes nothing from those who have joined. They keep their accounts,
   lofts, birds and results, and never need it.

## Other rules
- `JOIN_CODE` holds the join code, which serves any number of members until the server is restarted
  with another. If it's set to fewer than 12 characters, even none, the server says so, doesn't
  start and leaves the data untouched. If it isn't set, anyone may join, and `code` is ignored.
- `code` has to match exactly, in case and spaces too. If it's missing, empty or wrong, the reply is
  the same 403 `wrong_code` whether or not the name is taken. Someone who has left needs the current
  code to join again.
- The code is checked before the name and the password, and is read only from the body. One that
  isn't text, or is in a body that can't be read, counts as missing.
- The club has at most 200 lofts. A loft has at most 20 birds, and enters at most 10 in a race.
- A member has one loft, which can't be moved or renamed. Two lofts' names can't differ only in
  case. Otherwise they may look alike, and a leaver's name is free again.
- A name has 1 to 40 characters, and at least one of them has to be visible.
- Winter is December to March, with a race on each Sunday at 09:00 in Belgium.
- A bird has one booking at a time, for a training flight or a race.
- A resting bird can't be entered, even if it would be rested by Sunday.
- A distance is a straight line, rounded down to a meter, and a time is rounded up to a millisecond.
  The speed that's shown is rounded down to three places, and isn't used for ranking.
- Equal speeds or points share a place, and the next is skipped, as in 1, 1, 3.
- Places can change until a race's stage is `finished`. Only then does it count in the league.
- A bird that's still out when it could no longer average 700 meters a minute gives up at the end of
  that minute, even if it passes its loft meanwhile. It's `strayed`, has no place, and is home 48
  hours after the release. Then it rests.
- Entries, withdrawals and cancellations close at the moment of release. Until then, a member sees
  only their own entries.
- A training flight may be at any hour and in any month, but not from a site in sight of the loft.
  If one of its birds is refused, none is booked.
- Only a bird that's ready can be retired. Its results stay.
- The wind and each bird's form are drawn at the release, and there's no forecast. A race with no
  birds shows no wind, even if some were entered and withdrawn.
- Flocks only split, so birds that have parted never fly together again in that release. A bird
  can't follow a leader that's more than a tenth faster.
- A bird follows whenever it may, however large the flock.
- A minute of following in a flock of n birds, counting the leader, costs 0.5 + 0.5/n minutes of
  effort. A minute alone or in the lead costs 1.
- A flight's effort is rounded up to a whole minute before its rest is worked out.
- A bird looks around once a minute and as it lands, so it may miss a landmark that it only grazes.
- A bird's new landmarks, and when it will be ready, are shown once it's home.
- Every member can see a race's tracks, but only a bird's owner sees what it recognized.
- A track tells whom a bird followed each minute, by the leader's id, name and loft, and how many
  birds were in its flock, counting the leader.
- A few microseconds in a reply's time don't matter, though a track's reply takes about 2 µs more
  for each hour that the flight will last.
- A release that falls due while the server is down is flown when it starts, as of its planned time.
- A member who leaves loses their loft, birds, entries and training flights. Races that were flown,
  and the league tables, keep their loft's and birds' names.
- Without `season`, lists show the winter that has just ended until August, and then the next one.
