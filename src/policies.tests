import keys
import server/scenarios
import ./office { added, refusal, with_office }

with scenarios, Keys, keys.KeyChecks = office.fake_keys()

test "the thresholds in force are the last to have started" {
  with_office(staff => {
    expect refusal(staff.get("/policy")) == "409 no_policy"
    first = added(staff.set_policy())
    second = added(staff.set_policy(since: "2027-01-01", min_violations: 5))
    _ = added(staff.set_policy(since: "2028-01-01"))

    expect staff.get("/policy").int_at("id") == second
    expect staff.get("/policy?on=2026-12-31").int_at("id") == first
    expect staff.get("/policies").int_at("items.size") == 3
    expect staff.set_policy(min_violations: 0).status() == 400
  })
}

test "thresholds count by the final day unless they say otherwise, and only that is shown" {
  with_office(staff => {
    for count_by in [none, some(CountBy.final_day)] {
      _ = added(staff.set_policy(count_by: count_by))
      expect staff.get("/policy").text_at("count_by") == "final_day"
    }

    _ = added(staff.set_policy(count_by: :violation_day))
    expect not staff.get("/policy").contains("count_by")

    valid = `{"since":"2020-01-01","window_days":9,"min_violations":1,"min_per_100_hours":0,"appeal_days":9,"count_by":"final_day"}`
    for other in [
      `"ruling"`,
      `"FINAL_DAY"`,
      `""`,
      "null",
      "0",
      `{"final_day":[]}`,
      `{"final_day":null}`,
    ] {
      expect staff.supervisor.post("/policies", valid.replace(`"final_day"`, other)).status() == 400
    }

    _ = added(staff.supervisor.post("/policies", valid))
  })
}
