// What several routes read from a request, and how they refuse it.
import error
import server/http
import /src/calendar { Season }
import /src/landmark { Landmark }
import /src/state { State, max_birds_per_loft }

pub type PageSize = Int where 1 <= it <= 200
pub data PageQuery is http.Query { from: Text = "", limit: PageSize = 50 }

pub data SeasonQuery is http.Query { season: Season? = none }

pub fn SeasonQuery.or_current(self, now: Moment) -> Season { @season else calendar.season_at(now) }

// The ids of the birds for a training flight or a plan.
pub type Team = List<Text>
  where 1 <= it.size <= max_birds_per_loft and Set.of(it).size == it.size,
    "must be 1 to 20 different birds"

pub fn in_the_past() -> error.Error {
  error.bad_request("That time has passed.", code: "in_the_past")
}

// Fails unless the member has a loft that's out of sight of the site.
pub fn check_site(state: State, owner: Str, site: Landmark) {
  loft = state.lofts.get(owner) else fail error.conflict("Found a loft first.", code: "no_loft")
  if site.is_in_sight_of(loft.position) {
    fail error.bad_request("That site is in sight of your loft.", code: "too_close")
  }
}
