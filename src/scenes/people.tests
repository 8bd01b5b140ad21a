// Accounts, roles and passwords.
import server/scenarios { anonymous }
import ../main { with_server }
import ./helpers { add_person, column, Handler, hire, log_in, post_claim }

with scenarios

test "only an admin adds people, changes their role or shuts them out" {
  with_server(() => {
    admin = log_in("root")
    id = add_person(admin, "ann", :handler)
    ann = log_in("ann")
    expect ann.get("/people").text_at("people.1.role") == "handler"
    expect ann.patch("/people/{id}", `{"role":"admin"}`).status() == 403
    expect ann.post("/people", `{"name":"bo","password":"bo password","role":"admin"}`).status()
      == 403

    expect admin.patch("/people/{id}", `{"role":"analyst"}`).text_at("role") == "analyst"
    expect admin.patch("/people/{id}", `{"disabled":true}`).status() == 200
    expect ann.get("/people").status() == 401
    expect admin.patch("/people/{id}", `{"disabled":false}`).status() == 200
    expect log_in("ann").get("/people").status() == 200

    own_id = admin.get("/people").text_at("people.0.id")
    expect admin.patch("/people/{own_id}", `{"role":"handler"}`).status() == 403
  })
}

test "a person can replace the password that the admin gave them" {
  with_server(() => {
    _ = add_person(log_in("root"), "ann", :handler)
    change = `{"old_password":"ann password","new_password":"only ann knows"}`
    expect log_in("ann").put("/me/password", change).status() == 200
    expect anonymous().post("/login", "name=ann&password=ann+password", :form).status() == 401
    expect anonymous().post("/login", "name=ann&password=only+ann+knows", :form).status() == 200
  })
}

test "logging out ends just that session, and the person's claim is still theirs" {
  with_server(() => {
    hal = hire(log_in("root"), "hal", ["fallback"])
    elsewhere = Handler { ..hal, client: log_in("hal") }
    id = post_claim(hal.client, "C1", "car").text_at("id")
    expect hal.next("fallback").text_at("id") == id

    expect hal.client.post("/logout", "").status() == 204
    expect hal.client.get("/claims").status() == 401
    expect elsewhere.resolve(id).status() == 200
  })
}

test "a disabled handler holds their claim until an admin releases it" {
  with_server(() => {
    admin = log_in("root")
    (hal, ivy) = (hire(admin, "hal", ["fallback"]), hire(admin, "ivy", ["fallback"]))
    id = post_claim(hal.client, "C1", "car").text_at("id")
    expect hal.next("fallback").text_at("id") == id

    expect admin.patch("/people/{hal.id}", `{"disabled":true}`).status() == 200
    expect column(admin, "/people/{hal.id}/claims", "id") == [id]
    expect ivy.next("fallback").status() == 204

    expect admin.post("/claims/{id}/release", "").status() == 200
    expect ivy.next("fallback").text_at("id") == id
  })
}
