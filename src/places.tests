import keys
import server/scenarios { anonymous }
import ./scenes { admin, make_building, make_floor, with_server }

with scenarios
with Keys, keys.KeyChecks = scenes.test_keys()

test "a building's name is its own" {
  with_server(() => {
    expect anonymous().post("/buildings", `{"name":"North"}`).status() == 401
    expect admin().post("/buildings", `{"name":"North"}`).status() == 201
    expect admin().post("/buildings", `{"name":"North"}`).status() == 409
    expect admin().post("/buildings", `{"name":" "}`).status() == 400
  })
}

test "floors are named and listed by building" {
  with_server(() => {
    (north, south) = (make_building("North"), make_building("South"))
    _ = make_floor(north, "Ground")
    floor = make_floor(south, "Ground")
    expect admin().post("/floors", `{"building_id":1,"name":"Ground"}`).status() == 409
    expect admin().post("/floors", `{"building_id":9,"name":"Ground"}`).status() == 404
    expect admin().get("/buildings").int_at("items.size") == 2
    expect admin().get("/floors").int_at("items.size") == 2

    listed = admin().get("/floors?building_id={south}")
    expect listed.int_at("items.size") == 1 and listed.int_at("items.0.id") == floor
  })
}
