// Who may change an admin. The last two tests compare the server with a model of its accounts.
import json
import tasks
import server/scenarios { anonymous, as_user, Reply, start, TestClient }
import ../access { Role }
import ../main { with_server }
import ./helpers { add_person, log_in, try_to_log_in }

with scenarios

fn restart_with_admin(name: Str) {
  start(["ADMIN_NAME={name}", "ADMIN_PASSWORD={name} password"])
}

fn disable(client: TestClient, id: Str) -> Reply {
  client.patch("/people/{id}", `{"disabled":true}`)
}

fn is_outranked(reply: Reply) -> Bool {
  reply.status() == 403 and reply.text_at("error") == "outranked"
}

test "the head admin shuts out an admin who has left, and a restart chooses the head admin" {
  with_server(() => {
    root = log_in("root")
    root_id = root.get("/people").text_at("people.0.id")
    (ada_id, bea_id) = (add_person(root, "ada", :admin), add_person(root, "bea", :admin))
    (ada, bea) = (log_in("ada"), log_in("bea"))
    for id in [bea_id, root_id, ada_id] { expect is_outranked(disable(ada, id)) }
    expect is_outranked(disable(root, root_id))
    expect is_outranked(root.patch("/people/{root_id}", `{"role":"handler"}`))
    expect root.get("/people").text_at("people.0.role") == "admin"

    disabled = disable(root, ada_id)
    expect disabled.status() == 200 and disabled.json_at("disabled") == "true"
    expect ada.get("/claims").status() == 401
    login = try_to_log_in("ada")
    expect login.status() == 403 and login.text_at("error") == "shut_out"
    expect root.patch("/people/{bea_id}", `{"role":"handler"}`).status() == 200
    expect bea.post("/teams", `{"team":"motor","name":"Motor"}`).status() == 403

    // A restart neither enables nor promotes anyone, so these two leave no head admin.
    restart_with_admin("ada")
    expect try_to_log_in("ada").text_at("error") == "shut_out"
    cy_id = add_person(root, "cy", :admin)
    expect is_outranked(disable(root, cy_id))
    restart_with_admin("bea")
    expect try_to_log_in("bea").text_at("role") == "handler"

    restart_with_admin("new-root")
    expect is_outranked(disable(root, try_to_log_in("new-root").text_at("id")))
    expect disable(log_in("new-root"), root_id).status() == 200
    restart_with_admin("new-root")
    expect try_to_log_in("root").text_at("error") == "shut_out"
    expect disable(log_in("new-root"), cy_id).status() == 200
  })
}

test "ADMIN_NAME finds an existing admin just as a login does" {
  (name, spelling) = each(
    ("ada", "ADA"),
    ("Zoë", "ZOË"),
    ("ada@example.com", "Ada@Example.com"),
    ("ada", " ada "),
    ("ada b", "ada b"),
  )

  with_server(() => {
    root = log_in("root")
    root_id = root.get("/people").text_at("people.0.id")
    _ = add_person(root, name, :admin)
    restart_with_admin(spelling)
    login = json.object().put("name", spelling).put("password", "{name} password").finish()
    head = as_user("head").with_login(anonymous().post("/login", login))
    expect disable(head, root_id).status() == 200
    expect disable(head, "nobody").status() == 404
  })
}

test "the head admin and the admins whom they disable can't shut each other out by acting at once" {
  with_server(() => {
    root = log_in("root")
    root_id = root.get("/people").text_at("people.0.id")
    (ada_id, bea_id) = (add_person(root, "ada", :admin), add_person(root, "bea", :admin))
    (ada, bea) = (log_in("ada"), log_in("bea"))
    tries = [(root, ada_id), (ada, root_id), (ada, bea_id), (bea, ada_id)]
    statuses =
      simulate(only: [], () => tasks.map_index(4, i => disable(tries[i].0, tries[i].1).status()))
    expect statuses[0] == 200 and statuses[1..].all(status => status is 401 | 403)

    people = root.get("/people")
    expect List.filled_by(3, i => people.json_at("people.{i}.disabled"))
      == ["false", "true", "false"]
  })
}

type Colleague = root | ada | bea | cy

type StaffStep =
  | change(by: Colleague, of: Colleague, role: Role?, disabled: Bool?)
  | restart(admin_name: Colleague?)

type StaffSteps = List<StaffStep> where it.size <= 12

data Account { id: Text, client: TestClient, role: Role, disabled: Bool = false }

fn Account.is_enabled_admin(self) -> Bool { @role == :admin and not @disabled }

// Root starts as the head admin, ada and bea as other admins, and cy as a handler.
fn run_staff_model(steps: [StaffStep]) {
  root = log_in("root")
  var head: Colleague? = :root
  var accounts: List<Account> = [
    Account { id: root.get("/people").text_at("people.0.id"), client: root, role: :admin },
  ]
  for (name, role) in [("ada", Role.admin), ("bea", :admin), ("cy", :handler)] {
    id = add_person(root, name, role)
    accounts.push(Account { id, client: log_in(name), role })
  }

  for step in steps {
    match step {
      :change(by, of, role, disabled) => {
        caller = accounts[Int(by)]
        edit target = accounts[Int(of)]
        body = json.object().put("role", role).put("disabled", disabled).finish()
        reply = caller.client.patch("/people/{target.id}", body)
        asks_nothing = role is none and disabled is none
        if not caller.is_enabled_admin() {
          expect reply.status() == if caller.disabled { 401 } else { 403 }
        } else if target.role == :admin and (head != by or head == of) and not asks_nothing {
          expect is_outranked(reply)
        } else {
          expect reply.status() == 200
          if target.disabled and disabled == false {
            expect target.client.get("/people").status() == 401  // The old token stays dead.
            target.client = log_in(of.name)
          }

          target.role = role else target.role
          target.disabled = disabled else target.disabled
        }
      }
      :restart(named) => {
        restart_with_admin(named?.name else "")
        head = if named is some(one) and accounts[Int(one)].is_enabled_admin() { one } else { none }
      }
    }

    admin = accounts.first_where(account => account.is_enabled_admin())
      else panic("there's always an enabled admin")
    people = admin.client.get("/people")
    for at, account in accounts {
      expect people.text_at("people.{at}.role") == account.role.name
      expect people.json_at("people.{at}.disabled") == "{account.disabled}"
    }
  }
}

test "only the head admin changes another admin, and there's always an enabled admin" (
  steps: StaffSteps,
) {
  set_time_limit(5m)
  with_server(() => run_staff_model(steps))
}

test "whoever is the head admin, or if nobody is, each change to each person agrees with the model" {
  set_time_limit(5m)
  var steps: List<StaffStep> = [:restart(each(some(Colleague.root), :ada, :cy, none))]
  for by in Colleague.all {
    for of in Colleague.all {
      for disabled in [true, false] { steps.push(:change(by, of, none, disabled)) }
      steps.push(:change(by, of, :analyst, none))
      steps.push(:change(by, of, if of == :cy { :handler } else { :admin }, none))
    }
  }

  with_server(() => run_staff_model(steps))
}
