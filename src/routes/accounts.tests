import json
import tasks
import server/scenarios {
  Reply, anonymous, as_user, checkpoint, count_files_containing, count_writes_containing,
  run_command, send_sigterm, start,
}
import /src/main
import /src/scenes {
  add_bird, enter, first_race, found_loft, member_at, refusal, status_of, wait_for_first_race,
  with_server,
}

with scenarios

const password = "a long password"
const first_code = "Mechelen-2027"
const second_code = "twelve-chars"
const wrong_code: (Int, Text) = (403, "wrong_code")

fn with_code(code: Str, scene: fn()) {
  scenarios.run(main.main, settings: ["JOIN_CODE={code}"], scene)
}

data Credentials is json.Json { name: Text, password: Text, code: Text? }

fn try_join(name: Str, code: Str? = none) -> Reply {
  anonymous().post("/join", json.encode(Credentials { name, password, code }))
}

fn try_log_in(name: Str) -> Reply {
  anonymous().post("/login", json.encode(Credentials { name, password, code: none }))
}

fn has_token(reply: Reply) -> Bool { reply.status() == 200 and reply.text_at("token") != "" }

// Keeps a scene's replies, so that they can be searched for the codes.
fn kept(edit replies: List<Reply>, take reply: Reply) -> Reply {
  replies.push(reply)
  reply
}

test "a club sets a code and then changes it, and its members stay" {
  with_server(() => {
    since = checkpoint()
    var replies = List<Reply>()

    // Anyone may join.
    anns = kept(edit replies, try_join("ann"))
    expect has_token(anns) and has_token(kept(edit replies, try_join("bob", "x")))
    ann = as_user("ann").with_login(anns)
    expect kept(edit replies, found_loft(ann, "De Toren", 3000, 4000)).status() == 201

    // Members don't need the code, and strangers do.
    start(["JOIN_CODE={first_code}"])
    expect kept(edit replies, ann.get("/loft")).text_at("name") == "De Toren"
    expect has_token(kept(edit replies, try_log_in("ann")))
    first_refused = kept(edit replies, try_join("cas"))
    expect refusal(first_refused) == wrong_code
    for code in ["", "mechelen-2027", "Mechelen-202", "Mechelen-2027 "] {
      refused = kept(edit replies, try_join("cas", code))
      expect refusal(refused) == wrong_code and refused.body == first_refused.body
    }

    expect kept(edit replies, try_log_in("cas")).status() == 401
    as_ann = kept(edit replies, try_join("ann", "mechelen-2027"))
    expect refusal(as_ann) == wrong_code and as_ann.body == first_refused.body

    // With the code, joining is as it was.
    expect has_token(kept(edit replies, try_join("cas", first_code)))
    form = "name=dirk&password=a+long+password&code={first_code}"
    dirks = kept(edit replies, anonymous().post("/join", form, :form))
    expect has_token(dirks)
    taken = kept(edit replies, try_join("ann", first_code))
    expect refusal(taken) == (409, "taken")
    expect kept(edit replies, as_user("dirk").with_login(dirks).delete("/me")).status() == 204

    // The old code stops working, even for someone who has used it.
    start(["JOIN_CODE={second_code}"])
    expect has_token(kept(edit replies, try_log_in("cas")))
    expect refusal(kept(edit replies, try_join("dirk", first_code))) == wrong_code
    expect has_token(kept(edit replies, try_join("dirk", second_code)))

    send_sigterm()
    for code in [first_code, second_code] {
      expect not replies.any(reply => reply.contains(code))
      expect since.places_reached(code) == []
      expect count_writes_containing(code) == 0 and count_files_containing(code) == 0
    }

    // The same searches find what should be there.
    expect since.places_reached("/join") == [:log] and count_files_containing("De Toren") > 0
  })
}

test "the server doesn't start with a short code, and leaves the data alone" {
  // The last has 11 characters in 22 bytes.
  short = each("eleven-char", "", " ", "ééééééééééé")
  with_code(second_code, () => {
    ann = as_user("ann").with_login(try_join("ann", second_code))
    expect found_loft(ann, "De Toren", 3000, 4000).status() == 201
    send_sigterm()

    writes = count_writes_containing("")
    run = run_command("JOIN_CODE='{short}'")
    expect run.exit_code == 2 and run.stdout == ""
    expect run.stderr.trim() == "error: JOIN_CODE: must have at least 12 characters"
    expect writes > 0 and count_writes_containing("") == writes

    start(["JOIN_CODE={second_code}"])
    expect ann.get("/loft").text_at("name") == "De Toren"
  })
}

// A content type and a body, for each kind that /join takes.
fn bodies(name: Str, code: Str) -> List<(Text, Text)> {
  fields = [("name", name), ("password", password), ("code", code)]
  as_json = json.encode(Credentials { name, password, code })
  as_form = fields.map(((field, value)) => "{field}={value.percent_encode()}").join("&")
  parts = fields.map(((field, value)) => {
    "--cut\r\nContent-Disposition: form-data; name=\"{field}\"\r\n\r\n{value}\r\n"
  })

  [
    ("application/json", as_json),
    ("text/plain", as_json),
    ("application/x-www-form-urlencoded", as_form),
    ("multipart/form-data; boundary=cut", parts.join("") + "--cut--\r\n"),
  ]
}

fn send_body(content_type: Str, body: Str) -> Reply {
  anonymous().with_header("content-type", content_type).call_with_bytes("POST", "/join", body)
}

test "the code has to match exactly, in each kind of body" {
  code = " Duivén & co+1 "
  with_code(code, () => {
    near_misses: List<Text> = [
      "",
      code.trim_start(),
      code.trim_end(),
      code.lower_ascii(),
      code.replace("é", "e\u{301}"),
      code.replace("+", " "),
      code + " ",
      code + "\u{0}",
      code + code,
    ]

    for kind in 0..4 {
      for miss in near_misses {
        (content_type, body) = bodies("ann{kind}", miss)[kind]
        expect refusal(send_body(content_type, body)) == wrong_code
      }

      (content_type, body) = bodies("ann{kind}", code)[kind]
      expect has_token(send_body(content_type, body))
    }
  })
}

test "a code that isn't text is wrong, or is ignored if the club has none" {
  has_code = each(false, true)
  with_server(() => {
    if has_code { start(["JOIN_CODE={first_code}"]) }
    for i, value in ["null", "5", "true", `["Mechelen-2027"]`, "\{}", `"\u0000"`] {
      body = "\{\"name\":\"ann{i}\",\"password\":\"{password}\",\"code\":{value}}"
      reply = anonymous().post("/join", body)
      expect if has_code { refusal(reply) == wrong_code } else { has_token(reply) }
    }

    reply = anonymous().post("/join", "name=bob&password=a+long+password&code=%ff", :form)
    expect if has_code { refusal(reply) == wrong_code } else { has_token(reply) }
  })
}

test "a request that's refused for another reason doesn't give the code away" {
  with_code(first_code, () => {
    since = checkpoint()
    for (path, body, status) in [
      ("/join", `{"name":"","password":"a long password","code":"Mechelen-2027"}`, 400),
      ("/join", `{"name":"ann","password":"short","code":"Mechelen-2027"}`, 400),
      ("/join", `{"name":"ann","password":"a long password","code":"Mechelen-2027"`, 403),
      ("/join?code=Mechelen-2027", `{"name":"ann","password":"a long password"}`, 403),
      ("/login", `{"name":"ann","password":"a long password","code":"Mechelen-2027"}`, 401),
    ] {
      reply = anonymous().post(path, body)
      expect reply.status() == status and not reply.contains(first_code)
    }

    send_sigterm()
    expect since.places_reached(first_code) == [] and count_writes_containing(first_code) == 0
  })
}

test "a stranger's tries don't keep a member out" {
  with_code(first_code, () => {
    for i in 0..250 {
      expect refusal(try_join("ann", "guess-number-{i}")) == wrong_code
    }

    expect has_token(try_join("ann", first_code))
  })
}

test "of those who join at the same time, just the ones with the code get in" {
  with_code(first_code, () => {
    tries = [("ann", second_code), ("ann", first_code), ("bob", first_code), ("cas", "")]
    statuses =
      simulate(only: [], () => tasks.map_index(4, i => try_join(tries[i].0, tries[i].1).status()))
    expect statuses == [403, 200, 200, 403] and try_log_in("cas").status() == 401
  })
}

test "a member from before the code keeps their birds and results" {
  with_server(() => {
    ann = member_at("ann", 0, 0)
    blue = add_bird(ann, "Blauwe")
    expect enter(ann, first_race, blue).status() == 201
    wait_for_first_race()
    scenarios.wait(4h)
    paths: List<Text> = ["/loft", "/birds", first_race, "{first_race}/tracks/{blue}", "/standings"]
    before = paths.map(path => ann.get(path).body)
    expect ann.get(first_race).text_at("stage") == "finished"

    start(["JOIN_CODE={first_code}"])
    expect paths.map(path => ann.get(path).body) == before
    expect status_of(ann, add_bird(ann, "Rode")) == "ready"
  })
}
