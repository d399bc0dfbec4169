# The Pigeon Loft League

An HTTP service that runs a winter of pigeon races for a club in Mechelen. Members found a loft,
invent birds, teach them landmarks on training flights, and enter them for Sunday's release. The
birds fly in real time, in flocks that save effort but head for their leader's loft. Members come
back to arrival times, tracks, a ranking by average speed and a league table. They can leave plans
for the four weeks ahead, which the club carries out on time.

## Running it

Build the server and start it:

    stet build
    tmp/main

It listens on http://127.0.0.1:8080 and saves its data in data/. `HOST`, `PORT` and `DATA` change
those, and `HOSTS` lists the names that it answers to. Then run this in another shell. It joins the
club, founds a loft with two birds, trains one, and puts both down for the next race.

```sh
field() { python3 -c "import json, sys; print(json.load(sys.stdin)['$1'])"; }
TOKEN=$(curl -s 127.0.0.1:8080/join --json '{"name": "ann", "password": "a long password"}' | field token)
call() { curl -s -w '\n' -H "Authorization: Bearer $TOKEN" "127.0.0.1:8080$@"; }

call /loft --json '{"name": "De Toren", "position": {"east": 3000, "north": 4000}}'
BLUE=$(call /birds --json '{"name": "Blauwe", "build": "sprinter", "temper": "bold"}' | field id)
RED=$(call /birds --json '{"name": "Rode"}' | field id)

# Send one bird training now. Ask again in twenty minutes to see how it did.
FLIGHT=$(call /trainings --json '{"birds": ["'$BLUE'"], "site": "zaventem"}' | field id)
call /trainings/$FLIGHT

# Enter the other for Sunday.
SUNDAY=$(call /races/next | field id)
call /races/$SUNDAY/entries --json '{"bird": "'$RED'"}'

# The first is away, but can be planned for. It flies if it's ready then.
call /plans --json '{"birds": ["'$BLUE'"], "race": "'$SUNDAY'"}'

# This shows your entries now. Ask again on Sunday for the result, and then for the league.
call /races/$SUNDAY
call /standings
```

Out of season, the plan is refused if the next race is more than 28 days away.

## How a race is run

Races are at 09:00 Belgian time on Sundays from December through March. A month's Sundays go in turn
from Quiévrain (89 km), Momignies (113 km), Noyon (192 km), Melun (306 km) and Saint-Quentin
(156 km). The club has room for 200 lofts. Each keeps up to 20 birds, and may race 10 of them.

1. **You enter birds for the next race.** A bird has to be ready, so it can't be away, resting or
   booked for another flight. Until the release you can withdraw it, and nobody else sees your
   entries. The race's `stage` is `planned`.
2. **All the birds are released together,** and the race is `flying`. Each heads for its own loft,
   and is clocked when it lands there. Every member can follow the tracks minute by minute.
3. **The birds are ranked by speed,** which is the distance to their own loft divided by their time.
   So a bird from a far loft can still take a place from one that's already home.
4. **The race is `finished`** when the last bird is home or has given up, and only then does it
   count in the league. A loft that clocked a bird gets a point, and another for each loft that its
   best bird beat. A race with no birds is `flying` for half a minute, and then `finished`.

## How to win

- **Teach landmarks.** A bird looks around once a minute, and learns each one that's within 4 km, in
  training or in a race. When it sees one again on a later flight, it knows the way home for 12
  minutes. Otherwise it has only a wandering compass, until it sees its own loft.
- **Train off your own line too.** A bird that doesn't know the way follows one that does, toward
  that bird's loft. It needs landmarks where the flock will take it.
- **Choose a temper.** A bird that knows the way breaks away when its flock is too far off course:
  6° if it's `bold`, 14° if `steady` and 22° if `loyal`. Followers save up to half their effort, so
  one that leaves early flies straighter but tires sooner.
- **Choose a build.** A `sprinter` is the fastest until it tires, a `stayer` lasts the longest, and
  an `all_rounder` is between them.
- **Allow for rest.** A bird rests for 6 hours, plus 45 minutes for each minute of effort. A minute
  alone or in the lead is a whole one, so a long, lonely race can cost it the next Sunday. A minute
  of following in a flock of n birds, counting the leader, costs 0.5 + 0.5/n.

## Planning ahead

Entering a bird or sending it training books it *by hand*, and needs it to be ready now. A *plan*
leaves the choice until later. It lists 1 to 20 of your birds in order of preference, for a training
flight or a race up to 28 days ahead.

A plan holds no bird, so until its time you can still book them by hand or retire them. Then it
releases those that are ready, and in a race fills your team to 10 after your entries by hand. At
one moment, the race's plan goes first, and then training plans in the order that you made them.

You may have one plan for each race, and 40 whose time is still to come. You also can't add a plan
while 100 or more of yours had their time less than 24 hours ago. Cancelled plans don't count, and
those that are waiting are still carried out. Both this limit and that of 40 get 409
`too_many_plans`, whose message says which was met.

While a plan's `stage` is `waiting`, each bird has an `outlook`, which is worked out afresh for each
request. It's the first of these that fits:

| `outlook` | The bird |
|-|-|
| `not_ready` | Is retired, is resting until after the plan's time, or is booked by hand for another flight at that time or later |
| `unsure` | Is away or booked for an earlier flight, or an earlier plan may send it out first |
| `ready` | Will be ready in time, even at that very moment, or is entered by hand in the plan's race |

An earlier plan is a waiting one that will be carried out first. It may send out any of its birds
that it doesn't show as `not_ready`. If you change nothing, a `not_ready` bird won't go, and a
`ready` one will, unless the team is full and it ends as a `reserve`. An outlook is only advice, so
a plan is accepted even if none of its birds will be ready.

Once its `stage` is `done`, each bird has an `outcome` instead, and `training` names any flight that
the plan made.

| `outcome` | The bird |
|-|-|
| `released` | Flew, or was entered in that race by hand |
| `booked`, `away`, `resting` | Had that status at the plan's time, and was left as it was |
| `retired` | Had been retired |
| `reserve` | Was ready, but the team was full |

## Keeping strangers out

**Unless `JOIN_CODE` is set, anyone who can reach the server can join,** and nobody can remove them.
To run a club with a code, make one up, hand it to the members, and set it at every start:

```sh
CODE=$(python3 -c "import secrets; print(secrets.token_hex(10))"); echo $CODE
JOIN_CODE=$CODE tmp/main &
curl -s --retry 5 --retry-connrefused 127.0.0.1:8080/join \
  --json '{"name": "cas", "password": "a long password", "code": "'$CODE'"}'
```

- `code` has to match exactly, in case and spaces too. Otherwise `/join` replies 403 `wrong_code`.
  Without `JOIN_CODE`, any `code` is ignored.
- If `JOIN_CODE` is empty or has fewer than 12 characters, the server says so and stops without
  touching the data. Guesses aren't limited, so choose a random code.
- One code serves any number of members. To change it, restart the server with another. Members
  never need it once they've joined, but someone who has left needs the current one to join again.
- Lofts' names may look alike, as with a second or a zero-width space, and a leaver's name is free
  again. So the league can have two rows that read the same, which the club has to sort out itself.

## The API

Bodies are JSON. Positions are meters east and north of the clubhouse, and times are RFC 3339.
A refusal looks like `{"error": "bird_resting", "message": "That bird is resting."}`. All but the
first two rows need the token that `/join` or `/login` returns.

| Request | What it does |
|-|-|
| `POST /join`, `POST /login` | Takes `name` and `password`, and returns a `token`. `/join` also takes the club's `code` |
| `GET /landmarks`, `GET /healthz` | Lists the landmarks; says that the server is up |
| `POST /logout`, `DELETE /me` | Ends the session; deletes the account, which may need `password` |
| `POST /loft` | Founds your loft, with a `name` and a `position` within 20 km of the clubhouse |
| `GET /loft`, `GET /lofts` | Shows your loft, or all of the club's |
| `POST /birds` | Invents a bird, with a `name` and optionally a `build` and a `temper` |
| `GET /birds`, `GET /birds/:id` | Shows your birds' landmarks and status: `ready`, `booked`, `away` or `resting` |
| `DELETE /birds/:id` | Retires a bird |
| `POST /trainings` | Releases `birds` from the landmark `site`, at `release_at` or at once |
| `GET /trainings?limit=&from=` | Lists your training flights. Pass a page's `next` as `from` |
| `GET /trainings/:id`, `DELETE /trainings/:id` | Shows one's result so far; cancels it |
| `GET /races?season=` | Lists a season's races. Season 2026 begins in December 2026 |
| `GET /races/next`, `GET /races/:day` | Shows your entries, or after the release, the result so far |
| `POST /races/:day/entries` | Enters a `bird` in the next race |
| `DELETE /races/:day/entries/:bird` | Withdraws it |
| `GET /races/:day/tracks/:bird`, `GET /trainings/:id/tracks/:bird` | Shows where a bird was each minute, whom it followed and what it recognized |
| `POST /plans` | Plans `birds` for a training flight from `site` at `release_at`, or for the `race` on a date |
| `GET /plans?limit=&from=` | Lists your plans, the latest time first, in pages as for training flights |
| `GET /plans/:id`, `DELETE /plans/:id` | Shows one, with each bird's `outlook` or `outcome`; cancels it before its time |
| `GET /standings?season=` | Shows the league table |

## If the server is down or held up

What falls due while the server is down is done when it starts, in order and as of its own time.
While one of your plans is overdue, a request to book, withdraw or retire a bird, or to leave, waits
for it. If that takes over 10 seconds, as when the disk is full, it gets 503 `catching_up`. Leaving
also waits for an overdue race that has a bird of yours, and for any bird that a plan has released
to be flown. Withdrawing such a bird or cancelling its flight gets 409 `released`, even if the clock
has been set back.

## Known limits

- **The largest race needs memory.** A race of 2,000 birds from Melun is flown with
  `STET_MEMORY=256M`, but with `128M` it still wasn't after a minute. Meanwhile a member's request
  can get 503 `catching_up`, though `/healthz` says `ok`. A restart with more memory loses nothing.
- **A clock that's briefly fast can use up a race.** If the machine's clock is a week ahead for even
  two seconds, Sunday's race is flown with the birds that were entered or planned so far. Other
  members can then see those birds, and further entries are refused as `released`.
- **`JOIN_CODE` should be UTF-8.** With a code in another encoding, such as "Quiévrain-winter-2027"
  in Latin-1, the server starts without a warning, and then refuses that code in JSON. It lets no
  stranger in.
- **Writes wait for a large race or backlog.** The largest race is flown and saved in under a
  second. The largest backlog, of 40 overdue plans for each of 200 full lofts, takes about 20
  seconds. A member who times their writes can tell that the server is busy, but not with whose
  plans.
- **A rival may learn that somebody had a plan.** A race stays `flying` while an overdue plan may
  still put a bird in it. If an earlier flight, also overdue, then keeps that bird at home, a rival
  who looked meanwhile can tell that there was a plan, though not whose or what.

## What's proved, and what's only tested

Each heading below is one of the club's rules, and each part of a rule is checked in one of three
ways.

- What's **proved** holds for every input. That assumes that Stet's store, which keeps the data,
  works as its authors say, and that the call doesn't panic. `stet prove --thorough` runs the
  proofs.
- What's **checked on every change** is looked at as the server runs, and a change that breaks it
  isn't saved.
- What's **only tested** has held in the cases that were tried. `stet test --thorough --scripts`
  runs the tests.

The proofs about what a member is shown cover the functions that work it out. It's only tested that
each route gives those the real caller, the real time and the right rows, and sends their answer as
JSON.

### Birds are ranked by their own speed

These things are proved:
- Whichever route or job saves a result, each bird's distance runs from the site to its own loft,
  rounded down to a meter. Its time is the end of its saved track, which starts at the site, and
  ends at that loft if the bird is clocked.
- A landing time is rounded up to a millisecond. No bird is clocked at under 700 meters a minute
  over its own distance, and none gives up while it could still average that.
- A bird's place is one more than the number of birds clocked so far whose distance divided by time
  is greater, with no rounding.
- A flight's report shows each bird of the saved result once, in order of place. A bird is `flying`
  until its flight has ended.
- A saved track is shown in full up to now, with each minute's position, leader and size of flock.

It's only tested that every bird is flown until it lands or gives up, and is then in the saved
result once, and that its saved track has every minute that it flew, with the right leader and size
of flock. How fast and where a bird flies, and the league's points, are also only tested.

### A bird recognizes only landmarks that it has flown past

These things are proved:
- A new bird knows no landmarks, and a flight adds exactly those that were in sight when it looked
  around. No route or job teaches it any other.
- Each bird is flown with its own saved landmarks, build and temper, toward its own loft. It
  recognizes a landmark just when it has one in sight that it knew at the release.
- It knows the way just when it sees its loft, or has seen such a landmark in the last 12 minutes.
  Then it wants to head straight home, and otherwise by its compass. Knowing any other landmark
  makes no difference to how it wants to fly.
- A leader flies its own course. A bird that knows the way follows only a course that's within its
  temper's angle of its own.
- When birds in one place form flocks, one leads only if it's unwilling to follow each leader who
  was chosen before it, however large their flocks are.

It's only tested that a bird is willing to follow when it should be, and that it then flies with
that whole flock and regroups with it the next minute. Who gets the first chance to lead, the
arithmetic of headings and angles, and the wind are also only tested.

### A bird that's away or resting can't be booked

These things are proved:
- No route or job books a bird that's away, resting or already booked, or shortens its rest. No bird
  is booked, by hand or by plan, for a time when it's away or resting.
- A booking is for a race or its owner's training flight that hasn't been flown, at that release's
  time. It can be withdrawn only before then. A bird is removed only when it's ready, or when its
  owner leaves.
- A bird is away from its release until the end of its saved track, or for 48 hours if it gave up.
  The release then gives it 6 hours of rest, and 45 minutes for each minute of effort, rounded up.
- A minute of following in a flock of n birds costs 0.5 + 0.5/n minutes of effort, whatever n is. A
  minute alone or in the lead costs 1.

It's checked on every change that a loft has at most 10 birds in a race.

It's only tested that n is the size of the flock that the bird really joined, and that the routes
accept a bird that's ready. The calendar and the limits on lofts and birds are also only tested.

### A member's birds, training and plans are private

These things are proved:
- Only its owner or its own flight changes a bird. Only its owner changes a loft, which is never
  moved or renamed. Here and below, a plan that's carried out counts as its owner.
- Until a release is flown, its report lists only the viewer's birds. A track shows what a bird
  recognized only to its owner, and looking up a training flight finds only the viewer's own.

It's checked on every change that only its owner adds or cancels a training flight.

It's only tested that nothing else gives a member away. In that test, a rival tries the member's ids
on every route but the four for accounts. The replies have to be the same on two servers that differ
only in the member's birds, training, entries and plans. The one known exception is the last of the
limits above.

Nothing is proved about how long a reply takes. It's tested that a race's report isn't much slower
for holding 2,000 of other members' entries. Differences of a few microseconds remain, which the
club accepts. For example, a track's reply takes about 2 µs more for each hour that the flight will
last.

### Nobody learns how a flight ends before it has happened

The server works out a whole flight at its release, and shows only what has happened so far. It's
proved that what's shown of a bird that's away, a report, a track, and what a race adds to the
league are the same however the flights that are still in the air will end.

It's only tested that nothing else gives an ending away, not even a refusal or the member's own
plans. In that test, every route but the four for accounts has to reply alike on two servers with
one past and different futures.

### A result never changes

These things are checked on every change:
- A release's site and time never change, it isn't flown early, and no bird is still booked for it
  afterward.
- A result and its tracks never change, though a member who leaves takes their training flights with
  them.

These things are only tested:
- A release is flown when it's due, and entries and results survive crashes, power failures and a
  clock that's set back.
- A member who leaves before a release is out of the race, and one who leaves afterward is in it,
  however late it's flown.
- A race that has been shown as `finished` never changes, however slow the disk is, unless the clock
  is set back.

### A plan releases just the birds that are ready

These things are proved:
- Only its owner makes or cancels a plan, and only before its time, unless they leave. It isn't
  carried out early or twice, and nothing else about it ever changes.
- Whichever job carries out a plan, it books exactly those of its birds that are ready at its time
  and have room, for its own site and time, and changes no other bird. In a race, a bird has room if
  the entries by hand and the ready birds listed before it number under 10.
- Each bird's outcome is the one in the table of outcomes, and a plan names a training flight just
  when it's a training plan that released a bird.

These things are checked on every change:
- No plan is carried out before an earlier plan or flight, or a training plan before a race's of the
  same moment. No flight goes before a plan of its own time or earlier.
- While a plan is overdue, its owner's birds change only by plans and flights, or go with the loft.
- A member has at most one plan for a race, and adds no plan after having 100 in the last 24 hours.
- A bird that a plan has released stays booked until it's flown, unless it goes with the loft.

It's only tested that each plan does get carried out, through crashes, power failures and a full
disk, and that leaving waits for an overdue plan and for the birds that it released. The order of
training plans for one moment, counting the entries by hand, what `POST /plans` refuses, and how
plans are shown and listed are also only tested.

### Outlooks come true

These things are proved, given a bird and its owner's waiting plans:
- Its outlook is the one in the table of outlooks. While it's out on a flight, that's `unsure`,
  however the flight will end.
- Unless it's `unsure`, no earlier booking or plan will send the bird out. If the bird is left as it
  is, `ready` ends as `released` or `reserve`, and `not_ready` ends as neither.

The compiler checks that the code that carries out plans doesn't use outlooks.

It's only tested that a plan is accepted whatever its outlooks, and that outlooks come true in the
whole server. In that test, random weeks of plans and bookings are played out, and their outlooks
are also compared with a plain model.

### Joining takes the code

It's proved that `/join` signs nobody up until the code that it read has been accepted, and that
while the club has a code, just that exact text is accepted. It's also proved that no other route
signs anyone up.

The compiler checks that only src/admission.stet can read the club's code, and that the library's
other calls for signing up aren't used.

These things are only tested:
- The server reads `JOIN_CODE` and passes it to the route, and refuses to start with a short one.
- `code` is read from each kind of body, and the right code does get an account.
- The code isn't in a reply, the log or the saved data, and members keep everything when it changes.
