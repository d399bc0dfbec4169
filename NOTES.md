# Notes

## Open questions about the spec
- **May a bird that's resting today be entered for a Sunday by which it will have rested?** The spec
  says that resting birds can't be entered, so it can't, until its rest is over.
- **May a bird have several flights planned?** No. Nobody knows how long it will need after the
  first, so it's booked for one training flight or one race at a time.
- **When is winter?** There's a race on each Sunday from December through March, at 09:00 in Belgium.

## What must always hold
1. My bird is ranked by its distance divided by its time, exactly. A nearer loft gains nothing by
   clocking first.
2. A bird recognizes only landmarks that it has flown past.
3. A bird that's away, resting or already booked can't be entered or sent on another flight.
4. Nobody else can see my birds' training, or book, withdraw or retire my birds.
5. Each release is flown once, whatever happens to the server, and its result never changes.
6. Nobody learns how a flight ends before it has happened.
