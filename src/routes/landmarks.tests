import server/scenarios { anonymous }
import /src/scenes { with_server }

test "anyone can list the landmarks" with scenarios {
  with_server(() => {
    expect anonymous().get("/landmarks").json_at("landmarks.0")
      == `{"id":"mechelen","title":"St Rumbold's Tower, Mechelen","position":{"east":0,"north":0}}`
  })
}
