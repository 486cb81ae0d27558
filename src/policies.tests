import keys
import server/scenarios
import ./office { added, refusal, with_office }

with scenarios, Keys, keys.KeyChecks = office.fake_keys()

test "the thresholds in force are the last to have started" {
  with_office(staff => {
    expect refusal(staff.get("/policy")) == "409 no_policy"
    first = added(staff.set_policy())
    second = added(staff.set_policy(since: "2027-01-01", min_violations: 5))
    _ = added(staff.set_policy(since: "2028-01-01"))

    expect staff.get("/policy").int_at("id") == second
    expect staff.get("/policy?on=2026-12-31").int_at("id") == first
    expect staff.get("/policies").int_at("items.size") == 3
    expect staff.set_policy(min_violations: 0).status() == 400
  })
}
