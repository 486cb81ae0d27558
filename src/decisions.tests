import json
import keys
import tasks
import server/scenarios { TestClient, day, kill, start, wait }
import server/test_db
import ./office { Office, added, with_office, withdraw }
import ./rules/finality { Action }

with scenarios, Keys, keys.KeyChecks = office.fake_keys()

// Returns the ids of a company, its mine and the first of its two final violations.
fn offender(staff: Office) -> (Int, Int, Int) {
  _ = added(staff.set_policy())
  acme = staff.company("ACME")
  mine = staff.mine("PIT", acme)
  (first, _) = (staff.violation(mine, "2026-05-01"), staff.violation(mine, "2026-06-01"))
  (acme, mine, first)
}

test "a decision and its evidence read the same after backdated changes, a restart and a year" {
  with_office(staff => {
    (acme, mine, cited) = offender(staff)
    clean = staff.company("CLEAN")
    id = added(staff.decide())
    paths = [
      "/decisions/{id}",
      "/decisions/{id}/evidence/{acme}",
      "/decisions/{id}/evidence/{clean}",
    ]
    before = paths.map(path => staff.get(path).body)
    expect staff.get(paths[0]).int_at("companies.0.company_id") == acme
    expect staff.get(paths[1]).int_at("citations.size") == 2
    expect staff.get(paths[2]).json_at("is_repeat_offender") == "false"

    _ = added(staff.appeal(cited, :filed, "2026-05-02"))
    _ = added(staff.appeal(cited, :cancelled, "2026-05-03"))
    _ = added(staff.fix(cited, "2026-05-03"))
    _ = added(staff.sell(mine, clean, "2026-05-15"))
    _ = added(staff.set_parents(acme, [clean]))
    _ = added(staff.set_policy(min_violations: 9, window_days: 30))
    _ = staff.violation(mine, "2026-04-01")
    kill()
    wait(day * 365)
    start([])

    expect paths.map(path => staff.get(path).body) == before
    expect staff.get("/decisions/{added(staff.decide())}").int_at("companies.size") == 0
    expect staff.get("/decisions").int_at("items.size") == 2
    expect staff.get("/decisions/{id}/evidence/{staff.company("LATER")}").status() == 404
  })
}

// A parent whose evidence has every kind of record, and a citation of every status. Returns its id.
fn parent_with_history(staff: Office) -> Int {
  _ = added(staff.set_policy(min_violations: 9))
  _ = added(staff.set_policy(since: "2027-01-01"))
  (seller, buyer, parent) =
    (staff.company("SELLER"), staff.company("BUYER"), staff.company("PARENT"))
  _ = added(staff.set_parents(seller, [buyer, parent]))
  _ = added(staff.set_parents(buyer, [parent]))
  mine = staff.mine("PIT", seller)
  _ = added(staff.sell(mine, buyer, "2026-06-01"))

  visit = added(staff.visit(mine, "2026-05-01", hours: 7.25))
  _ = added(staff.fix(added(staff.cite(visit, "FIXED")), "2026-05-02"))
  _ = added(staff.appeal(added(staff.cite(visit, "PENDING")), :filed, "2026-05-02"))
  for ruling in [Action.upheld, :cancelled] {
    cited = added(staff.cite(visit, ruling.name.upper_ascii()))
    _ = added(staff.appeal(cited, :filed, "2026-05-02"))
    _ = added(staff.appeal(cited, ruling, "2026-07-01"))
  }

  _ = staff.violation(mine, "2027-02-20")
  parent
}

// Evidence is rebuilt by today's code, so a change that fails this test rewrites earlier decisions.
const first_release_evidence: Str = embed "golden/evidence.json"

test "a decision's evidence reads as it did in the first release" {
  with_office(staff => {
    parent = parent_with_history(staff)
    evidence = staff.get("/decisions/{added(staff.decide())}/evidence/{parent}")
    expect json.pretty(evidence.body) == first_release_evidence.trim()
  })
}

test "a decision and its evidence read the same as each record behind them is withdrawn" {
  with_office(staff => {
    parent = parent_with_history(staff)
    id = added(staff.decide())
    paths = ["/decisions/{id}", "/decisions/{id}/evidence/{parent}"]
    before = paths.map(path => staff.get(path).body)
    shown = json.decode<Evidence>(before[1])

    var mistakes: List<(TestClient, Int)> = [
      (staff.supervisor, shown.policy.id),
      (staff.registrar, shown.operator_records[1].id),
    ]
    for visit in shown.visits { mistakes.push((staff.inspector, visit.id)) }
    for case in shown.citations {
      if case.fix is some(fix) { mistakes.push((staff.inspector, fix.id)) }
      for step in reverse case.appeal { mistakes.push((staff.officer, step.id)) }
    }

    for record in shown.parent_records { mistakes.push((staff.registrar, record.id)) }
    expect mistakes.size == 12

    for (author, entry_id) in mistakes {
      _ = added(withdraw(author, entry_id))
      expect paths.map(path => staff.get(path).body) == before
    }

    expect paths.map(path => staff.get("{path}?on=2026-01-01").body) == before
    expect staff.get("/companies/{parent}/evidence").int_at("citations.size") == 0
  })
}

test "a decision that races an appeal goes by exactly the entries before it" {
  with_office(staff => {
    (acme, _, cited) = offender(staff)
    appeal_at = each(0, 1)
    ids = tasks.map_index(
      2,
      i => added(
        if i == appeal_at { staff.appeal(cited, :filed, "2026-05-02") } else { staff.decide() }
      ),
    )
    (appeal, decision) = (ids[appeal_at], ids[1 - appeal_at])
    expect staff.get("/decisions/{decision}").int_at("companies.size")
      == if appeal < decision { 0 } else { 1 }
    expect staff.get("/decisions/{decision}/evidence/{acme}").int_at("standing.under_appeal")
      == if appeal < decision { 1 } else { 0 }
  })
}

test "a decision is saved whole or not at all, whatever fails" {
  set_time_limit(120s)
  with_office(staff => {
    _ = offender(staff)
    _ = simulate(() => staff.decide())
    expect test_db.rows("select count(*) from decision")
      == test_db.rows("select count(*) from listing")
    expect test_db.rows("select count(*) from entry") == test_db.rows("select last_id from ledger")
  })
}
