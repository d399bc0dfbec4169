import server/scenarios { hour, wait }
import /src/scenes { add_bird, enter, first_race, member_at, wait_for_first_race, with_server }

with scenarios

// What a client reads. These are separate from the server's types, so as to test the JSON too.
data Named { bird_id: Text, bird: Text, loft: Text }
data Sheet is Json { stage: Text, birds: List<Named> }
data Step { flock_size: Int, following: Named? }
data Route is Json { racer: Named, fixes: List<Step> }

test "a track tells whom a bird followed, and in how large a flock" {
  with_server(() => {
    (ann, bo) = (member_at("ann", -10_000, 5_000), member_at("bo", 10_000, 5_000))
    for member in [ann, bo] {
      for i in 0..10 {
        expect enter(member, first_race, add_bird(member, "Bird {i} of {member.name}")).status()
          == 201
      }
    }

    wait_for_first_race()
    wait(4 * hour)
    sheet = json.decode<Sheet>(ann.get(first_race).body)
    expect sheet.stage == "finished" and sheet.birds.size == 20

    for viewer in [ann, bo] {
      routes = sheet.birds.map(line => {
        json.decode<Route>(viewer.get("{first_race}/tracks/{line.bird_id}").body)
      })

      expect routes.map(route => route.racer) == sheet.birds
      expect routes.any(route => route.fixes.any(fix => fix.flock_size > 10))
      expect routes.any(route => {
        route.fixes.any(fix => fix.following is some(leader) and leader.loft != route.racer.loft)
      })

      for route in routes {
        for minute, fix in route.fixes {
          // A bird that follows nobody leads its own flock.
          leader = fix.following else route.racer
          expect sheet.birds.has(leader)
          for own in routes.filter(other => other.racer == leader) {
            expect own.fixes[minute].following is none
          }

          followers = routes.count(other => other.fixes.get(minute)?.following == leader)
          expect fix.flock_size == 1 + followers
        }
      }
    }
  })
}
