import keys
import server/scenarios
import ./scenes { make_model, make_type, admin, with_server }

with scenarios
with Keys, KeyChecks = scenes.test_keys()

fn post_type(sku: Str) -> Int {
  admin()
    .post("/cartridge-types", "\{\"sku\":\"{sku}\",\"color\":\"black\",\"rated_pages\":9}")
    .status()
}

test "a part number has one spelling and one type" {
  with_server(() => {
    expect post_type("CF258A") == 201 and post_type("CF258A") == 409
    expect post_type("cf258a") == 400 and post_type("CF258A ") == 400 and post_type("") == 400
    expect admin().get("/cartridge-types").int_at("items.size") == 1
  })
}

test "a model lists the cartridges that fit it, in order" {
  with_server(() => {
    make_type("K1", "black")
    make_type("K2", "black")
    _ = make_model("Mono", ["K2", "K1"])
    expect admin().post("/models", `{"name":"Mono","skus":["K1"]}`).status() == 409
    expect admin().post("/models", `{"name":"Odd","skus":["K1","K9"]}`).status() == 404
    expect admin().post("/models", `{"name":"Odd","skus":["K1","K1"]}`).status() == 400
    expect admin().post("/models", `{"name":"Odd","skus":[]}`).status() == 400
    expect admin().get("/models").json_at("items") == `[{"id":1,"name":"Mono","skus":["K2","K1"]}]`
  })
}

test "claims and orders follow a change in what fits a model" {
  with_server(() => {
    office = scenes.make_office()
    scenes.deliver(office.first, "K3", 1)
    for floor in [office.ground, office.annex] {
      scenes.make_printer(office.mono, floor).report([4])
    }

    expect scenes.column("/orders?status=raised", "sku") == ["K1", "K1"]

    path = "/models/{office.mono}/skus"
    expect admin().put(path, `{"skus":["K2","C1"]}`).status() == 409
    expect admin().put("/models/9/skus", `{"skus":["K2"]}`).status() == 404
    expect admin().put(path, `{"skus":["K2","K3"]}`).json_at("skus") == `["K2","K3"]`
    expect scenes.column("/orders?status=raised", "sku") == ["K2"]
    expect scenes.column("/needs", "sku") == ["K3", "null"]
  })
}
