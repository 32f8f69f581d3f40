import server/scenarios { anonymous }
import ./lab { hire, signed_in, with_server }

with scenarios

test "only the lead adds technicians" {
  with_server(() => {
    lead = signed_in("lead")
    ann = hire(lead, "ann")
    second_account = `{"name":"ann2","password":"ann2 password"}`
    expect ann.post("/technicians", second_account).status() == 403
    expect anonymous().post("/technicians", second_account).status() == 401
    expect lead.get("/technicians").int_at("technicians.size") == 1
  })
}

test "a disabled technician is shut out" {
  with_server(() => {
    lead = signed_in("lead")
    ann = hire(lead, "ann")
    id = lead.get("/technicians").text_at("technicians.0.id")
    expect lead.delete("/technicians/{id}").status() == 204
    expect ann.post("/logout", "").status() == 401
    expect anonymous().post("/login", "name=ann&password=ann+password", :form).status() == 403
  })
}

test "a technician can replace the password that the lead chose" {
  with_server(() => {
    ann = hire(signed_in("lead"), "ann")
    change = `{"old_password":"ann password","password":"only mine now"}`
    expect ann.post("/password", change).status() == 200
    expect anonymous().post("/login", "name=ann&password=ann+password", :form).status() == 401
    expect anonymous().post("/login", "name=ann&password=only+mine+now", :form).status() == 200
  })
}
