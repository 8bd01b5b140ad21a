// Accounts, roles and passwords.
import server/scenarios { anonymous }
import ../main { with_server }
import ./helpers { add_person, log_in }

with scenarios

test "only an admin adds people, changes their role or shuts them out" {
  with_server(() => {
    admin = log_in("root")
    id = add_person(admin, "ann", :handler)
    ann = log_in("ann")
    expect ann.get("/people").text_at("people.1.role") == "handler"
    expect ann.patch("/people/{id}", `{"role":"admin"}`).status() == 403
    expect ann.post("/people", `{"name":"bo","password":"bo password","role":"admin"}`).status()
      == 403

    expect admin.patch("/people/{id}", `{"role":"analyst"}`).text_at("role") == "analyst"
    expect admin.patch("/people/{id}", `{"disabled":true}`).status() == 200
    expect ann.get("/people").status() == 401
    expect admin.patch("/people/{id}", `{"disabled":false}`).status() == 200
    expect log_in("ann").get("/people").status() == 200

    own_id = admin.get("/people").text_at("people.0.id")
    expect admin.patch("/people/{own_id}", `{"role":"handler"}`).status() == 403
  })
}

test "a person can replace the password that the admin gave them" {
  with_server(() => {
    _ = add_person(log_in("root"), "ann", :handler)
    change = `{"old_password":"ann password","new_password":"only ann knows"}`
    expect log_in("ann").put("/me/password", change).status() == 200
    expect anonymous().post("/login", "name=ann&password=ann+password", :form).status() == 401
    expect anonymous().post("/login", "name=ann&password=only+ann+knows", :form).status() == 200
  })
}
