# The Pigeon Loft League

An HTTP service that runs a winter of pigeon races for a club in Mechelen. Members found a loft,
invent birds, teach them landmarks on training flights, and enter them for Sunday's release. The
birds fly in real time, in flocks that save effort but head for their leader's loft. Members come
back to arrival times, tracks, a ranking by average speed and a league table.

## Running it

    stet build
    tmp/main

It listens on http://127.0.0.1:8080 and saves its data in data/. `HOST`, `PORT` and `DATA` change
those, and `HOSTS` lists the names that it answers to. Then, in another shell:

```sh
field() { python3 -c "import json, sys; print(json.load(sys.stdin)['$1'])"; }
TOKEN=$(curl -s 127.0.0.1:8080/join --json '{"name": "ann", "password": "a long password"}' | field token)
call() { curl -s -w '\n' -H "Authorization: Bearer $TOKEN" "127.0.0.1:8080$@"; }

call /loft --json '{"name": "De Toren", "position": {"east": 3000, "north": 4000}}'
BLUE=$(call /birds --json '{"name": "Blauwe", "build": "sprinter", "temper": "bold"}' | field id)
RED=$(call /birds --json '{"name": "Rode"}' | field id)

# Send one bird training now. Ask again in twenty minutes to see how it did.
FLIGHT=$(call /trainings --json '{"birds": ["'$BLUE'"], "site": "zaventem"}' | field id)
call /trainings/$FLIGHT

# Enter the other for Sunday.
SUNDAY=$(call /races/next | field id)
call /races/$SUNDAY/entries --json '{"bird": "'$RED'"}'
```

## How to win

- **Teach landmarks.** A bird learns each one that it passes within 4 km of, in training or in a
  race. When it sees one again on a later flight, it knows the way home for 12 minutes. Otherwise it
  has only a wandering compass, until it sees its own loft.
- **Train off your own line too.** A bird that doesn't know the way follows one that does, toward
  that bird's loft. It needs landmarks where the flock will take it.
- **Choose a temper.** A bird that knows the way breaks away when its flock is too far off course:
  6° if it's `bold`, 14° if `steady` and 22° if `loyal`. Followers save up to half their effort, so
  one that leaves early flies straighter but tires sooner.
- **Choose a build.** A `sprinter` is the fastest until it tires, a `stayer` lasts the longest, and
  an `all_rounder` is between them.
- **Plan for rest.** A bird rests for 6 hours, plus 45 minutes for each minute of effort. A minute
  alone or in the lead is a whole one, so a long, lonely race can cost it the next Sunday.

Races are at 09:00 Belgian time on Sundays from December through March. A month's Sundays go in turn
from Quiévrain (89 km), Momignies (113 km), Noyon (192 km), Melun (306 km) and Saint-Quentin
(156 km). In each race, a loft that clocks a bird gets a point, and another for each loft that its
best bird beat.

## The API

Bodies are JSON. Positions are meters east and north of the clubhouse, and times are RFC 3339.
A refusal looks like `{"error": "bird_resting", "message": "That bird is resting."}`. All but the
first two rows need the token that `/join` or `/login` returns.

| Request | What it does |
|-|-|
| `POST /join`, `POST /login` | Takes `name` and `password`, and returns a `token` |
| `GET /landmarks`, `GET /healthz` | Lists the landmarks; says that the server is up |
| `POST /logout`, `DELETE /me` | Ends the session; deletes the account, which may need `password` |
| `POST /loft` | Founds your loft, with a `name` and a `position` within 20 km of the clubhouse |
| `GET /loft`, `GET /lofts` | Shows your loft, or all of the club's |
| `POST /birds` | Invents a bird, with a `name` and optionally a `build` and a `temper` |
| `GET /birds`, `GET /birds/:id` | Shows your birds' landmarks and status: `ready`, `booked`, `away` or `resting` |
| `DELETE /birds/:id` | Retires a bird |
| `POST /trainings` | Releases `birds` from the landmark `site`, at `release_at` or at once |
| `GET /trainings?limit=&from=` | Lists your training flights. Pass a page's `next` as `from` |
| `GET /trainings/:id`, `DELETE /trainings/:id` | Shows one's result so far; cancels it |
| `GET /races?season=` | Lists a season's races. Season 2026 begins in December 2026 |
| `GET /races/next`, `GET /races/:day` | Shows your entries, or after the release, the result so far |
| `POST /races/:day/entries` | Enters a `bird` in the next race |
| `DELETE /races/:day/entries/:bird` | Withdraws it |
| `GET /races/:day/tracks/:bird`, `GET /trainings/:id/tracks/:bird` | Shows where a bird was each minute, whom it followed and what it recognized |
| `GET /standings?season=` | Shows the league table |

## What's proved, and what isn't

Proved:
- On a result sheet, a bird's place is one more than the number of birds clocked so far whose
  distance divided by time is greater, with no rounding. The sheet has every bird once, in order of
  place, and a bird is shown as out until its flight has ended. Measuring the distance and the time,
  and turning the sheet into JSON, are only tested.
- In a flight, a bird recognizes only landmarks that it knew at the release and has in sight. A new
  bird knows none, and a flight adds exactly those that were in sight of its track. That the flight
  is given the right bird's landmarks, and how a bird steers by them, are only tested.
- No route or job books a bird that's away, resting or already booked, or shortens a bird's rest.
  How long a bird is away and rests is only tested.

Checked on every change to the data:
- Only its owner or its own flight changes a bird, and only its owner changes a loft, which never
  moves.
- Each landmark that a bird learns is in sight of the track that's saved with it.
- A result and its tracks never change.

Only tested: flocks, wind and tiredness, the calendar, the league's points, that members can't see
each other's birds and plans, that replies don't give away how a flight will end, and that entries
and results survive crashes and power failures. The largest race, of 2,000 birds from Melun, is
flown and saved in under a second, and other writes wait meanwhile.
