import keys
import server/scenarios
import ./office { added, refusal, with_office }

with scenarios, Keys, keys.KeyChecks = office.fake_keys()

test "a visit has some hours, on a past day when the mine had an operator" {
  with_office(staff => {
    mine = staff.mine("PIT", staff.company("ACME"))
    _ = added(staff.visit(mine, "2027-03-01", hours: 7.25))
    expect staff.get("/mines/{mine}/visits").json_at("items.0.hours") == "7.25"
    expect staff.get("/mines/{mine}/visits?on=2027-02-28").int_at("items.size") == 0

    expect refusal(staff.visit(mine, "2027-03-02")) == "400 future_date"
    expect refusal(staff.visit(mine, "2019-12-31")) == "409 no_operator"
    expect staff.visit(mine, "2027-03-01", hours: 0).status() == 400
    expect staff.visit(99, "2027-03-01").status() == 404
  })
}

test "a retry doesn't count a visit's hours twice, even if a reply is lost" {
  with_office(staff => {
    mine = staff.mine("PIT", staff.company("ACME"))
    ida = staff.inspector.with_header("idempotency-key", "first visit")
    body = `{"day":"2027-02-01","hours":8}`
    _ = simulate(only: [:lost_reply], () => ida.post("/mines/{mine}/visits", body))
    expect ida.post("/mines/{mine}/visits", body).status() == 201
    expect staff.get("/mines/{mine}/visits").int_at("items.size") == 1
  })
}
