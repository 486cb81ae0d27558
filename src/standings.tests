import keys
import server/scenarios
import ./office { Office, added, refusal, with_office, withdraw }
import ./rules/finality { Action }
import ./rules/thresholds { CountBy }
import ./scenes { with_cited_mine }

with scenarios, Keys, keys.KeyChecks = office.fake_keys()

test "repeat status follows appeals, hours and the rolling window" {
  with_office(staff => {
    expect refusal(staff.get("/repeat-offenders")) == "409 no_policy"
    _ = added(staff.set_policy(count_by: :violation_day))
    acme = staff.company("ACME")
    mine = staff.mine("PIT", acme)
    (first, _) = (staff.violation(mine, "2026-02-01"), staff.violation(mine, "2026-06-01"))

    expect staff.listed("?on=2026-07-01") == []  // The second can still be appealed.
    expect staff.listed("?on=2026-07-02") == [acme]
    expect staff.listed("?on=2027-01-31") == [acme]
    expect staff.listed("?on=2027-02-01") == []  // The first has left the window.

    _ = added(staff.appeal(first, :filed, "2026-02-10"))
    expect staff.listed("?on=2026-08-01") == []
    _ = added(staff.appeal(first, :upheld, "2026-08-01"))
    expect staff.listed("?on=2026-08-01") == [acme]

    _ = added(staff.visit(mine, "2026-07-01", hours: 4))
    expect staff.listed("?on=2026-08-01") == [acme]  // Two in 20 hours is just enough.
    _ = added(staff.visit(mine, "2026-07-01", hours: 0.01))
    expect staff.listed("?on=2026-08-01") == []
  })
}

test "passing a mine between subsidiaries doesn't hide the parent's record, or double it" {
  with_office(staff => {
    _ = added(staff.set_policy())
    (first, second, parent) = (staff.company("A"), staff.company("B"), staff.company("PARENT"))
    owned = [
      added(staff.set_parents(first, [parent])),
      added(staff.set_parents(second, [first, parent])),
    ]
    mine = staff.mine("PIT", second)
    cited = [staff.violation(mine, "2026-05-01"), staff.violation(mine, "2026-07-01")]
    _ = added(staff.sell(mine, first, "2026-06-01"))
    _ = added(staff.sell(mine, staff.company("STRANGER"), "2026-08-01"))
    _ = staff.violation(mine, "2026-08-01")
    expect staff.listed() == [first, parent]

    found = json.decode<Evidence>(staff.get("/companies/{parent}/evidence").body)
    expect found.is_repeat_offender
    expect found.standing
      == Standing { company_id: parent, violations: 2, under_appeal: 0, hours: 16 }
    expect found.citations.map(case => case.citation.value.id) == cited
    expect found.visits.size == 2
    expect found.operator_records.map(record => record.operator_id) == [second, first]
    expect found.parent_records.map(record => record.id) == owned
    expect staff.get("/companies/{second}/evidence").int_at("standing.violations") == 1
  })
}

// ## Counting by the final day
// A citation from 2023-01-10 can be appealed until 2023-02-09.

fn lose_slow_appeal(staff: Office, citation: Int) {
  _ = added(staff.appeal(citation, :filed, "2023-01-20"))
  _ = added(staff.appeal(citation, :upheld, "2024-03-01"))
}

fn evidence_on(staff: Office, company: Int, day: Str) -> Evidence {
  json.decode<Evidence>(staff.get("/companies/{company}/evidence?on={day}").body)
}

// The company's violations, and its citations under appeal.
fn figures(staff: Office, company: Int, day: Str) -> (Int, Int) {
  standing = evidence_on(staff, company, day).standing
  (standing.violations, standing.under_appeal)
}

test "an unappealed citation counts for one window from the day after its deadline" {
  with_cited_mine(visited_on: "2023-01-10", (staff, ids) => {
    expect figures(staff, ids.a, "2023-02-09") == (0, 0)
    expect figures(staff, ids.a, "2023-02-10") == (1, 0)

    expect staff.listed("?on=2024-02-09") == [ids.a]
    last = evidence_on(staff, ids.a, "2024-02-09")
    expect last.standing == Standing { company_id: ids.a, violations: 1, under_appeal: 0, hours: 0 }
    expect last.citations.size == 1 and last.visits.is_empty()

    expect figures(staff, ids.a, "2024-02-10") == (0, 0)
    expect evidence_on(staff, ids.a, "2024-02-10").citations.is_empty()
  })
}

test "a day is counted in the way of the thresholds that are in force on it" {
  with_cited_mine(visited_on: "2023-01-10", count_by: :violation_day, (staff, ids) => {
    _ = added(staff.set_policy(since: "2024-01-11"))
    expect figures(staff, ids.a, "2024-01-09") == (1, 0)
    expect figures(staff, ids.a, "2024-01-10") == (0, 0)
    expect figures(staff, ids.a, "2024-01-11") == (1, 0)
  })
}

test "a slow appeal counts for one window from its ruling, and escapes only by the violation's day" {
  count_by = each(CountBy.all)
  with_cited_mine(visited_on: "2023-01-10", count_by: count_by, (staff, ids) => {
    lose_slow_appeal(staff, ids.citation)

    for (day, by_final_day) in [
      ("2024-02-29", (0, 1)),
      ("2024-03-01", (1, 0)),
      ("2025-02-28", (1, 0)),
      ("2025-03-01", (0, 0)),
    ] {
      expected = if count_by == :final_day { by_final_day } else { (0, 0) }
      expect figures(staff, ids.a, day) == expected
      expect evidence_on(staff, ids.a, day).citations.size == expected.0 + expected.1
    }
  })
}

test "a violation stays with those who were over the mine, though it's sold during the appeal" {
  with_cited_mine(visited_on: "2023-01-10", (staff, ids) => {
    lose_slow_appeal(staff, ids.citation)
    (parent, next_parent) = (staff.company("P"), staff.company("Q"))
    owned = added(staff.set_parents(ids.a, [parent]))
    _ = added(staff.set_parents(ids.a, [next_parent], "2023-06-01"))
    _ = added(staff.sell(ids.m, ids.b, "2023-09-01"))

    expect json.decode<Watchlist>(staff.get("/repeat-offenders?on=2024-03-01").body).companies
      == [ids.a, parent].map(company_id => Standing {
        company_id,
        violations: 1,
        under_appeal: 0,
        hours: 0,
      })

    found = evidence_on(staff, parent, "2024-03-01")
    expect found.operator_records.map(record => record.operator_id) == [ids.a]
    expect found.parent_records.map(record => record.id) == [owned]
    expect figures(staff, ids.b, "2024-03-01") == (0, 0)
    expect staff.get("/companies/{ids.b}/hazards?on=2024-03-01").int_at("items.0.id")
      == ids.citation
  })
}

test "a ruling that's appealed stops counting, and a second that upholds it starts a new window" {
  with_cited_mine(visited_on: "2023-01-10", (staff, ids) => {
    lose_slow_appeal(staff, ids.citation)
    ruling = each(Action.upheld, :cancelled)
    _ = added(staff.appeal(ids.citation, :filed, "2024-04-01"))
    _ = added(staff.appeal(ids.citation, ruling, "2025-06-01"))

    after_ruling = (if ruling == :upheld { 1 } else { 0 }, 0)
    for (day, expected) in [
      ("2024-03-31", (1, 0)),
      ("2024-04-01", (0, 1)),
      ("2025-05-31", (0, 1)),
      ("2025-06-01", after_ruling),
      ("2026-05-31", after_ruling),
      ("2026-06-01", (0, 0)),
    ] {
      expect figures(staff, ids.a, day) == expected
    }
  })
}

test "withdrawing a ruling from long ago leaves its citation under appeal" {
  with_cited_mine(visited_on: "2023-01-10", (staff, ids) => {
    _ = added(staff.appeal(ids.citation, :filed, "2023-01-20"))
    ruling = added(staff.appeal(ids.citation, :upheld, "2023-03-01"))
    expect figures(staff, ids.a, "2027-01-08") == (0, 0)
    _ = added(withdraw(staff.officer, ruling))
    expect figures(staff, ids.a, "2027-01-08") == (0, 1)
  })
}

test "by the violation's day, no unappealed citation counts once the time to appeal fills the window" {
  with_office(staff => {
    (count_by, appeal_days) = (each(CountBy.all), each(3, 4, 9))
    _ = added(staff.set_policy(window_days: 5, appeal_days: appeal_days, count_by: count_by))
    company = staff.company("A")
    _ = staff.violation(staff.mine("M", company), "2026-06-10")

    days_counted = List.filled_by(20, at => figures(staff, company, "2026-06-{10 + at}").0).sum()
    expect days_counted == if count_by == :final_day { 5 } else if appeal_days == 3 { 1 } else { 0 }
  })
}
