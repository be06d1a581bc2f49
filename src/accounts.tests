import keys
import tasks
import server/scenarios
import ./scenes { add_staff, admin, column, with_server, with_token }

with scenarios
with Keys, KeyChecks = scenes.test_keys()

test "each role may do what those below it may, and no more" {
  with_server(() => {
    (mailroom, facilities) = (add_staff("mailroom"), add_staff("facilities"))
    expect mailroom.post("/buildings", `{"name":"North"}`).status() == 403
    expect facilities.post("/buildings", `{"name":"North"}`).status() == 201
    expect facilities.post("/accounts", `{"name":"Eve","role":"admin"}`).status() == 403
    expect add_staff("admin").get("/accounts").int_at("items.size") == 3
    expect admin().post("/accounts", `{"name":"Eve","role":"printer"}`).status() == 400
  })
}

test "a token ends when it's replaced, or when its account is removed" {
  with_server(() => {
    first = add_staff("admin")
    second = with_token("second", admin().post("/accounts/1/token", "").text_at("token"))
    expect first.get("/accounts").status() == 401 and second.get("/accounts").status() == 200
    expect admin().delete("/accounts/1").status() == 204
    expect second.get("/accounts").status() == 401
    expect admin().post("/accounts/1/token", "").status() == 404
  })
}

test "an admin who's removed can't finish a request that adds another admin" {
  with_server(() => {
    leaver = add_staff("admin").with_slow_body(1s)
    (added, removed) = tasks.all(
      () => leaver.post("/accounts", `{"name":"Back door","role":"admin"}`).status(),
      () => {
        scenarios.wait(500ms)
        admin().delete("/accounts/1").status()
      },
    )

    expect removed == 204 and added == 401 and column("/accounts", "name") == []
  })
}
