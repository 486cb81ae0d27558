import keys
import server/scenarios
import ./office { Office, added, refusal, with_office }

with scenarios, Keys, keys.KeyChecks = office.fake_keys()

fn listed(staff: Office, query: Str = "") -> List<Int> {
  json.decode<Watchlist>(staff.get("/repeat-offenders{query}").body).companies
    .map(standing => standing.company_id)
}

test "repeat status follows appeals, hours and the rolling window" {
  with_office(staff => {
    expect refusal(staff.get("/repeat-offenders")) == "409 no_policy"
    _ = added(staff.set_policy(count_by: :violation_day))
    acme = staff.company("ACME")
    mine = staff.mine("PIT", acme)
    (first, _) = (staff.violation(mine, "2026-02-01"), staff.violation(mine, "2026-06-01"))

    expect listed(staff, "?on=2026-07-01") == []  // The second can still be appealed.
    expect listed(staff, "?on=2026-07-02") == [acme]
    expect listed(staff, "?on=2027-01-31") == [acme]
    expect listed(staff, "?on=2027-02-01") == []  // The first has left the window.

    _ = added(staff.appeal(first, :filed, "2026-02-10"))
    expect listed(staff, "?on=2026-08-01") == []
    _ = added(staff.appeal(first, :upheld, "2026-08-01"))
    expect listed(staff, "?on=2026-08-01") == [acme]

    _ = added(staff.visit(mine, "2026-07-01", hours: 4))
    expect listed(staff, "?on=2026-08-01") == [acme]  // Two in 20 hours is just enough.
    _ = added(staff.visit(mine, "2026-07-01", hours: 0.01))
    expect listed(staff, "?on=2026-08-01") == []
  })
}

test "passing a mine between subsidiaries doesn't hide the parent's record, or double it" {
  with_office(staff => {
    _ = added(staff.set_policy())
    (first, second, parent) = (staff.company("A"), staff.company("B"), staff.company("PARENT"))
    owned = [
      added(staff.set_parents(first, [parent])),
      added(staff.set_parents(second, [first, parent])),
    ]
    mine = staff.mine("PIT", second)
    cited = [staff.violation(mine, "2026-05-01"), staff.violation(mine, "2026-07-01")]
    _ = added(staff.sell(mine, first, "2026-06-01"))
    _ = added(staff.sell(mine, staff.company("STRANGER"), "2026-08-01"))
    _ = staff.violation(mine, "2026-08-01")
    expect listed(staff) == [first, parent]

    found = json.decode<Evidence>(staff.get("/companies/{parent}/evidence").body)
    expect found.is_repeat_offender
    expect found.standing
      == Standing { company_id: parent, violations: 2, under_appeal: 0, hours: 16 }
    expect found.citations.map(case => case.citation.value.id) == cited
    expect found.visits.size == 2
    expect found.operator_records.map(record => record.operator_id) == [second, first]
    expect found.parent_records.map(record => record.id) == owned
    expect staff.get("/companies/{second}/evidence").int_at("standing.violations") == 1
  })
}
