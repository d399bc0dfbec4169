import json
import tasks
import server/scenarios { anonymous, kill, start }
import /src/scenes { found_loft, member_at, refusal, sign_up, with_server }

with scenarios

test "a member founds one loft, and it survives a crash" {
  with_server(() => {
    ann = sign_up("ann")
    expect found_loft(ann, "De Toren", 3000, -4000).status() == 201

    kill()
    start([])
    expect ann.get("/loft").int_at("position.north") == -4000
    expect refusal(found_loft(ann, "Another", 0, 0)) == (409, "has_loft")
  })
}

test "a loft has to be in the club's area" {
  with_server(() => {
    ann = sign_up("ann")
    expect found_loft(ann, "Far", 12_000, 16_001).status() == 400
    expect found_loft(ann, "Farther", Int.max_value(), 0).status() == 400
    expect found_loft(ann, "Edge", 12_000, 16_000).status() == 201
  })
}

test "when two members ask for the same name at once, one gets it" {
  with_server(() => {
    (people, names) = ([sign_up("ann"), sign_up("bo")], ["De Toren", "de toren "])
    statuses = simulate(only: [], () => {
      tasks.map_index(2, i => found_loft(people[i], names[i], 0, 0).status())
    })

    expect statuses.sorted() == [201, 409]
  })
}

test "the club has room for 200 lofts" {
  set_time_limit(120s)
  with_server(() => {
    for i in 0..200 {
      expect found_loft(sign_up("member{i}"), "Loft {i}", i, 0).status() == 201
    }

    expect refusal(found_loft(sign_up("late"), "Late", 0, 0)) == (409, "club_full")
  })
}

test "members see every loft, in order of name" {
  with_server(() => {
    (ann, bo) = (sign_up("ann"), sign_up("bo"))
    expect found_loft(ann, "Zwaluw", 0, 0).status() == 201
    expect found_loft(bo, "De Toren", 0, 0).status() == 201

    lofts = ann.get("/lofts")
    expect lofts.int_at("lofts.size") == 2 and lofts.text_at("lofts.0.name") == "De Toren"
    expect anonymous().get("/lofts").status() == 401
  })
}

test "a loft or a bird can't have a name that nobody can see" {
  with_server(() => {
    (ann, bo) = (sign_up("ann"), member_at("bo", 0, 0))

    // A zero-width space, a Hangul filler, a blank Braille cell and an accent with no letter.
    for name in ["\u{200b}", "\u{3164}", "\u{2800}", " \u{301}"] {
      expect found_loft(ann, name, 0, 0).status() == 400
      expect bo.post("/birds", json.object().put("name", name).finish()).status() == 400
    }
  })
}
