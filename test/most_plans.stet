// Runs the largest backlog through the built server: 200 lofts, each with 40 overdue plans for all
// of its 20 birds. They train from Zaventem for four weeks, and then race from Melun. A script
// can't wait that long, so this saves the plans as of a past December. Then a new member makes all
// the plans that she may.
import exec
import json { Json }
import tasks
import web
import server/rules
import server/saved_state
import server/saved_state_disk
import /src/bird { Bird }
import /src/breed { Build, Temper }
import /src/calendar { Fixture }
import /src/geography { Point }
import /src/loft { Loft }
import /src/plan { Pick, Plan }
import /src/state { max_birds_per_loft, max_lofts, max_upcoming_plans }
import ./backdated { add_member, database, longest_name }
import ./built_server

data Made is Json { id: Text }
data Race is Json { stage: Text, birds: List<json.Tree> }
data Planned { outlook: Text }
data Listed { birds: List<Planned> }
data Plans is Json { plans: List<Listed> }

fn save_plans(i: Int, race: Fixture) {
  database.change(rules.no_caller(), (state, tx) => {
    owner = add_member(edit tx, "member{i}")
    position = Point { east: i % 15 * 2_000 - 14_000, north: i / 15 * 1_000 - 9_000 }
    state.lofts.put(owner, Loft { name: longest_name("Loft {i}"), position })
    var birds = List<Pick>()
    for n in 0..max_birds_per_loft {
      (bird_id, name) = (tx.new_id(), longest_name("Bird {n}"))
      state.birds.insert((owner, bird_id), Bird(name, Build.all[n % 3], Temper.all[i % 3]))
      birds.push(Pick { bird_id, bird_name: name })
    }

    for n in 1..max_upcoming_plans {
      training = Plan { site: :zaventem, at: race.at - 72h - 15h * n, race: none, birds }
      state.plans.insert((owner, tx.new_id()), training)
    }

    racing = Plan { site: race.site, at: race.at, race: race.id(), birds }
    state.plans.insert((owner, tx.new_id()), racing)
  })
}

fn make_plans(api: web.Client) {
  _ = api.post_json<json.Tree>("/loft", `{"name":"Ann's","position":{"east":0,"north":0}}`)
  bird = json.object().put("name", longest_name("Bird")).finish()
  birds = List.filled_by(max_birds_per_loft, _ => api.post_json<Made>("/birds", bird).id)
  plan = json.object()
    .put("birds", birds)
    .put("site", "melun")
    .put("release_at", "{Clock.now() + 600h}")
    .finish()

  began = Clock.monotonic()
  for _ in 0..max_upcoming_plans { _ = api.post_json<Made>("/plans", plan) }
  listed = api.get_json<Plans>("/plans").plans
  if listed.size != max_upcoming_plans { panic("a plan is missing") }
  for i, shown in listed.reversed() {
    expected: Text = if i == 0 { "ready" } else { "unsure" }
    if shown.birds.count(it => it.outlook == expected) != birds.size {
      panic("an outlook is wrong")
    }
  }

  Log.line("making and listing her plans took {Clock.monotonic() - began}")
}

fn main() {
  melun = calendar.fixtures_of(2023)[3]
  with saved_state.Store = saved_state_disk.open_in(database, "data") {
    for i in 1..max_lofts { save_plans(i, melun) }  // The last loft is the new member's.
    database.close()
  }

  server = built_server.start()
  began = Clock.monotonic()
  api = built_server.join()
  make_plans(api)

  loop {
    race = api.get_json<Race>("/races/{melun.id()}")
    if race.stage == "finished" {
      if race.birds.size != (max_lofts - 1) * 10 { panic("a loft didn't race 10 birds") }
      break
    }

    if Clock.monotonic() - began > 10m { panic("the race wasn't flown") }
    _ = tasks.sleep(100ms)
  }

  Log.line("the backlog took {Clock.monotonic() - began}")
  _ = exec.stop(server, :term, 10s)
}
