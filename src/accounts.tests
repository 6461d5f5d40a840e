import keys
import server/scenarios { anonymous }
import server/two_worlds
import ./helpers { add_member, admin, new_scheme, post_bed, test_keys, with_server }

with scenarios
with Keys, keys.KeyChecks = test_keys()

test "only the administrator manages accounts" {
  with_server(() => {
    ann = add_member("ann")
    expect admin().get("/accounts").text_at("items.0.name") == "ann"
    expect anonymous().get("/accounts").status() == 401
    expect ann.get("/accounts").status() == 403
    expect ann.post("/accounts", `{"name":"bo","roles":[]}`).status() == 403
    expect ann.put("/accounts/1/roles", `{"roles":[]}`).status() == 403
    expect ann.post("/accounts/1/token", "").status() == 403
    expect ann.delete("/accounts/1/token").status() == 403
  })
}

test "a token stops working once it's replaced or revoked" {
  with_server(() => {
    (ann, bo) = (add_member("ann"), add_member("bo"))
    expect admin().post("/accounts/1/token", "").status() == 201
    expect post_bed(ann, "A", 0, 10).status() == 401
    expect post_bed(bo, "B", 0, 10).status() == 201
    expect admin().delete("/accounts/2/token").status() == 204
    expect post_bed(bo, "C", 10, 20).status() == 401
  })
}

test "a change of roles takes effect at once, and the administrator has none" {
  with_server(() => {
    ann = add_member("ann", [:specialist, :researcher])
    expect post_bed(ann, "A", 0, 10).status() == 403
    expect post_bed(admin(), "A", 0, 10).status() == 403
    expect admin().put("/accounts/1/roles", `{"roles":["collector"]}`).status() == 200
    expect post_bed(ann, "A", 0, 10).status() == 201
    expect admin().put("/accounts/1/roles", `{"roles":[]}`).status() == 200
    expect post_bed(ann, "B", 10, 20).status() == 403
  })
}

test "a member can't tell which roles another has" {
  set_time_limit(2m)
  two_worlds.run(with_server, worlds => {
    (ann, bo) = (add_member("ann"), add_member("bo", [:researcher]))
    expect post_bed(ann, "A", 0, 10).status() == 201
    scheme = new_scheme(ann, "Coarse")
    _ = worlds.secretly(
      owner: admin(),
      outsiders: [bo, anonymous()],
      () => admin().put("/accounts/1/roles", `{"roles":["specialist"]}`),
    )
    expect bo.delete("/schemes/{scheme}").status() == 403
  })
}

test "the list of accounts shows nothing of their tokens" {
  with_server(() => {
    _ = add_member("ann", [:collector])
    expect admin().get("/accounts").json_at("items")
      == `[{"id":1,"name":"ann","roles":["collector"]}]`
  })
}
