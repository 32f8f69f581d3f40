import server/scenarios { anonymous, kill, start }
import ./lab { signed_in, refusal, with_server }

with scenarios

test "a label is registered once, however it's capitalized, and survives a crash" {
  with_server(() => {
    lead = signed_in("lead")
    expect anonymous().post("/samples", `{"label":"OAK-1"}`).status() == 401
    expect lead.post("/samples", `{"label":"OAK-1"}`).status() == 201

    kill()
    start([])
    expect refusal(lead.post("/samples", `{"label":"oak-1"}`)) == "409 label_taken"
  })
}

test "a blank label or a backward estimate is refused" {
  with_server(() => {
    lead = signed_in("lead")
    expect lead.post("/samples", `{"label":" "}`).status() == 400
    expect lead.post("/samples", `{"label":"a","estimate":{"first":9,"last":8}}`).status() == 400
  })
}
