import keys
import server/scenarios { anonymous }
import ./scenes { admin, with_server }

with scenarios
with Keys, keys.KeyChecks = scenes.test_keys()

test "a building's name is its own" {
  with_server(() => {
    expect anonymous().post("/buildings", `{"name":"North"}`).status() == 401
    expect admin().post("/buildings", `{"name":"North"}`).status() == 201
    expect admin().post("/buildings", `{"name":"North"}`).status() == 409
    expect admin().post("/buildings", `{"name":" "}`).status() == 400
  })
}
