import keys
import tasks
import server/scenarios { day, kill, start, wait }
import server/test_db
import ./office { Office, added, with_office }

with scenarios, Keys, keys.KeyChecks = office.fake_keys()

// Returns the ids of a company, its mine and the first of its two final violations.
fn offender(staff: Office) -> (Int, Int, Int) {
  _ = added(staff.set_policy())
  acme = staff.company("ACME")
  mine = staff.mine("PIT", acme)
  (first, _) = (staff.violation(mine, "2026-05-01"), staff.violation(mine, "2026-06-01"))
  (acme, mine, first)
}

test "a decision and its evidence read the same after backdated changes, a restart and a year" {
  with_office(staff => {
    (acme, mine, cited) = offender(staff)
    clean = staff.company("CLEAN")
    id = added(staff.decide())
    paths = [
      "/decisions/{id}",
      "/decisions/{id}/evidence/{acme}",
      "/decisions/{id}/evidence/{clean}",
    ]
    before = paths.map(path => staff.get(path).body)
    expect staff.get(paths[0]).int_at("companies.0.company_id") == acme
    expect staff.get(paths[1]).int_at("citations.size") == 2
    expect staff.get(paths[2]).json_at("is_repeat_offender") == "false"

    _ = added(staff.appeal(cited, :filed, "2026-05-02"))
    _ = added(staff.appeal(cited, :cancelled, "2026-05-03"))
    _ = added(staff.fix(cited, "2026-05-03"))
    _ = added(staff.sell(mine, clean, "2026-05-15"))
    _ = added(staff.set_parents(acme, [clean]))
    _ = added(staff.set_policy(min_violations: 9, window_days: 30))
    _ = staff.violation(mine, "2026-04-01")
    kill()
    wait(day * 365)
    start([])

    expect paths.map(path => staff.get(path).body) == before
    expect staff.get("/decisions/{added(staff.decide())}").int_at("companies.size") == 0
    expect staff.get("/decisions").int_at("items.size") == 2
    expect staff.get("/decisions/{id}/evidence/{staff.company("LATER")}").status() == 404
  })
}

test "a decision that races an appeal goes by exactly the entries before it" {
  with_office(staff => {
    (acme, _, cited) = offender(staff)
    appeal_at = each(0, 1)
    ids = tasks.map_index(
      2,
      i => added(
        if i == appeal_at { staff.appeal(cited, :filed, "2026-05-02") } else { staff.decide() }
      ),
    )
    (appeal, decision) = (ids[appeal_at], ids[1 - appeal_at])
    expect staff.get("/decisions/{decision}").int_at("companies.size")
      == if appeal < decision { 0 } else { 1 }
    expect staff.get("/decisions/{decision}/evidence/{acme}").int_at("standing.under_appeal")
      == if appeal < decision { 1 } else { 0 }
  })
}

test "a decision is saved whole or not at all, whatever fails" {
  set_time_limit(120s)
  with_office(staff => {
    _ = offender(staff)
    _ = simulate(() => staff.decide())
    expect test_db.rows("select count(*) from decision")
      == test_db.rows("select count(*) from listing")
    expect test_db.rows("select count(*) from entry") == test_db.rows("select last_id from ledger")
  })
}
