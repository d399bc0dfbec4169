# Notes

## Open questions about the spec
- **May a bird that's resting today be entered for a Sunday by which it will have rested?** The spec
  says that resting birds can't be entered, so it can't, until its rest is over.
- **May a bird have several flights planned?** No. Nobody knows how long it will need after the
  first, so it's booked for one training flight or one race at a time.
- **When is winter?** There's a race on each Sunday from December through March, at 09:00 in Belgium.
- **Who may join the club?** Anyone who can reach the server, and there's no secretary who could
  remove them. So on a public address, a stranger could take the 200 places for lofts, which took
  under three seconds from the same machine. Extra accounts also add points for all who beat them.
  The alternative is an invitation code.
- **May two lofts look alike?** Yes, unless their names differ only in case. So "De Toren" can be
  copied with a second or a zero-width space, and its name is free again once its owner leaves. The
  league can then have two rows that read the same. The alternative is a number for each loft.
- **Must a bird learn a landmark that it only grazes?** No. It looks around once a minute and as it
  lands, so it can miss one that it passes at over 3.9 km. That's about one flight in 60. The
  alternative is to look along the whole of each minute's path.
- **Do a few microseconds in a reply's time matter?** It's assumed that they don't. A track is read
  whole, so asking for one takes about 2 µs more for each hour that the flight will last. Thousands
  of requests from close to the server could show roughly when a bird will land. Hiding that would
  take tracks that are saved in pieces.

## What must always hold
1. My bird is ranked by its distance divided by its time, exactly. A nearer loft gains nothing by
   clocking first.
2. A bird recognizes only landmarks that it has flown past.
3. A bird that's away, resting or already booked can't be entered or sent on another flight.
4. Nobody else can see my birds' training, or book, withdraw or retire my birds.
5. Each release is flown once, whatever happens to the server, and its result never changes.
6. Nobody learns how a flight ends before it has happened.

## Other rules
- The club has at most 200 lofts. A loft has at most 20 birds, and enters at most 10 in a race.
- A member has one loft, which can't be moved or renamed. Two lofts' names can't differ only in case.
- A name has 1 to 40 characters, and at least one of them has to be visible.
- A distance is a straight line, rounded down to a meter, and a time is rounded up to a millisecond.
  The speed that's shown is rounded down to three places, and isn't used for ranking.
- Equal speeds or points share a place, and the next is skipped, as in 1, 1, 3.
- Places can change until a race's stage is `finished`. Only then does it count in the league.
- A bird that's still out when it could no longer average 700 meters a minute gives up at the end of
  that minute, even if it passes its loft meanwhile. It's `strayed`, has no place, and is home 48
  hours after the release. Then it rests.
- Entries, withdrawals and cancellations close at the moment of release. Until then, a member sees
  only their own entries.
- A training flight may be at any hour and in any month, but not from a site in sight of the loft.
  If one of its birds is refused, none is booked.
- Only a bird that's ready can be retired. Its results stay.
- The wind and each bird's form are drawn at the release, and there's no forecast. A race with no
  birds shows no wind, even if some were entered and withdrawn.
- Flocks only split, so birds that have parted never fly together again in that release. A bird
  can't follow a leader that's more than a tenth faster.
- A flight's effort is rounded up to a whole minute before its rest is worked out.
- A bird's new landmarks, and when it will be ready, are shown once it's home.
- Every member can see a race's tracks, but only a bird's owner sees what it recognized.
- A release that falls due while the server is down is flown when it starts, as of its planned time.
- A member who leaves loses their loft, birds, entries and training flights. Races that were flown,
  and the league tables, keep their loft's and birds' names.
- Without `season`, lists show the winter that has just ended until August, and then the next one.
