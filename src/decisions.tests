import json
import keys
import tasks
import server/db
import server/scenarios { TestClient, day, kill, move_clock, start, wait }
import server/test_db
import ./database
import ./office { Office, added, admin, with_office, withdraw }
import ./rules/finality { Action }
import ./rules/thresholds { CountBy }
import ./scenes { with_cited_mine }

with scenarios, Keys, keys.KeyChecks = office.fake_keys()

test "a decision and its evidence read the same after backdated changes, a restart and a year" {
  with_cited_mine(visited_on: "2026-05-01", count_by: each(CountBy.all), (staff, ids) => {
    _ = staff.violation(ids.m, "2026-06-01")
    id = added(staff.decide())
    paths = [
      "/decisions/{id}",
      "/decisions/{id}/evidence/{ids.a}",
      "/decisions/{id}/evidence/{ids.b}",
    ]
    before = paths.map(path => staff.get(path).body)
    expect staff.get(paths[0]).int_at("companies.0.company_id") == ids.a
    expect staff.get(paths[1]).int_at("citations.size") == 2
    expect staff.get(paths[2]).json_at("is_repeat_offender") == "false"

    _ = added(staff.appeal(ids.citation, :filed, "2026-05-02"))
    _ = added(staff.appeal(ids.citation, :cancelled, "2026-05-03"))
    _ = added(staff.fix(ids.citation, "2026-05-03"))
    _ = added(staff.sell(ids.m, ids.b, "2026-05-15"))
    _ = added(staff.set_parents(ids.a, [ids.b]))
    _ = added(staff.set_policy(min_violations: 9, window_days: 30))
    _ = staff.violation(ids.m, "2026-04-01")
    kill()
    wait(day * 365)
    start([])

    expect paths.map(path => staff.get(path).body) == before
    expect staff.get("/decisions/{added(staff.decide())}").int_at("companies.size") == 0
    expect staff.get("/decisions").int_at("items.size") == 2
    expect staff.get("/decisions/{id}/evidence/{staff.company("LATER")}").status() == 404
  })
}

test "the decisions on an earlier day leave out those that were made after it" {
  with_office(staff => {
    _ = added(staff.set_policy())
    first = added(staff.decide())
    move_clock(day)
    _ = added(staff.decide())

    expect staff.get("/decisions").int_at("items.size") == 2
    earlier = staff.get("/decisions?on=2027-03-01")
    expect earlier.int_at("items.size") == 1 and earlier.int_at("items.0.id") == first
  })
}

// A parent whose evidence has every kind of record, and a citation of every status. Returns its id.
fn parent_with_history(staff: Office) -> Int {
  _ = added(staff.set_policy(min_violations: 9))
  _ = added(staff.set_policy(since: "2027-01-01", count_by: :violation_day))
  (seller, buyer, parent) =
    (staff.company("SELLER"), staff.company("BUYER"), staff.company("PARENT"))
  _ = added(staff.set_parents(seller, [buyer, parent]))
  _ = added(staff.set_parents(buyer, [parent]))
  mine = staff.mine("PIT", seller)
  _ = added(staff.sell(mine, buyer, "2026-06-01"))

  visit = added(staff.visit(mine, "2026-05-01", hours: 7.25))
  _ = added(staff.fix(added(staff.cite(visit, "FIXED")), "2026-05-02"))
  _ = added(staff.appeal(added(staff.cite(visit, "PENDING")), :filed, "2026-05-02"))
  for ruling in [Action.upheld, :cancelled] {
    cited = added(staff.cite(visit, ruling.name.upper_ascii()))
    _ = added(staff.appeal(cited, :filed, "2026-05-02"))
    _ = added(staff.appeal(cited, ruling, "2026-07-01"))
  }

  _ = staff.violation(mine, "2027-02-20")
  parent
}

// Evidence is rebuilt by today's code, so a change that fails this test rewrites earlier decisions.
const first_release_evidence: Str = embed "golden/evidence.json"

test "a decision's evidence reads as it did in the first release" {
  with_office(staff => {
    parent = parent_with_history(staff)
    evidence = staff.get("/decisions/{added(staff.decide())}/evidence/{parent}")
    expect json.pretty(evidence.body) == first_release_evidence.trim()
  })
}

test "a decision and its evidence read the same as each record behind them is withdrawn" {
  with_office(staff => {
    parent = parent_with_history(staff)
    id = added(staff.decide())
    paths = ["/decisions/{id}", "/decisions/{id}/evidence/{parent}"]
    before = paths.map(path => staff.get(path).body)
    shown = json.decode<Evidence>(before[1])

    var mistakes: List<(TestClient, Int)> = [
      (staff.supervisor, shown.policy.id),
      (staff.registrar, shown.operator_records[1].id),
    ]
    for visit in shown.visits { mistakes.push((staff.inspector, visit.id)) }
    for case in shown.citations {
      if case.fix is some(fix) { mistakes.push((staff.inspector, fix.id)) }
      for step in reverse case.appeal { mistakes.push((staff.officer, step.id)) }
      mistakes.push((staff.officer, case.citation.value.id))
    }

    for record in shown.parent_records { mistakes.push((staff.registrar, record.id)) }
    expect mistakes.size == 17

    for (author, entry_id) in mistakes {
      _ = added(withdraw(author, entry_id))
      expect paths.map(path => staff.get(path).body) == before
    }

    expect paths.map(path => staff.get("{path}?on=2026-01-01").body) == before
    expect staff.get("/companies/{parent}/evidence").int_at("citations.size") == 0
  })
}

// Writes to the database as another program could.
fn behind_the_server(statement: sql.Statement) {
  with db.Pool = db.new_pool(), db.Db = test_db.of_scene() { _ = db.execute(statement) }
}

// Each changes just one part of a company's standing.
type Drift = hours | violations | under_appeal | verdict

test "evidence that no longer matches its decision is refused, for a company on or off the list" {
  with_cited_mine((staff, ids) => {
    is_listed = each(true, false)
    _ = added(staff.set_policy(min_violations: if is_listed { 1 } else { 9 }))
    cancelled = staff.violation(ids.m, "2026-07-01", hours: 1)
    _ = added(staff.appeal(cancelled, :filed, "2026-07-02"))
    _ = added(staff.appeal(cancelled, :cancelled, "2026-07-03"))
    id = added(staff.decide())
    expect staff.get("/decisions/{id}/evidence/{ids.a}").json_at("is_repeat_offender")
      == "{is_listed}"

    // A row under an earlier entry's number stands in for a later build that counts differently.
    behind_the_server(match each(Drift.all) {
      :hours => db.unchecked("insert into visit values ({ids.b}, {ids.m}, '2026-08-01', 0.01)")
      :violations => db.unchecked(
        "insert into appeal_step values ({ids.b}, {cancelled}, 'upheld', '2026-08-01', '')"
      )
      :under_appeal => db.unchecked(
        "insert into appeal_step values ({ids.b}, {cancelled}, 'filed', '2026-08-01', '')"
      )
      :verdict => db.unchecked(
        "insert into policy values ({ids.b}, '2026-08-01', 365, {if is_listed { 9 } else { 1 }}, 10, 30)"
      )
    })

    expect staff.get("/decisions/{id}/evidence/{ids.a}").status() == 500
    expect staff.get("/decisions/{id}/evidence/{ids.b}").status() == 200
    expect staff.get("/decisions/{id}").int_at("companies.size") == if is_listed { 1 } else { 0 }
  })
}

// Decision 3 left company 2 off its list, and so stored nothing about it.
const first_release_rows: Sql = """
  insert into entry (id, kind, account_id, recorded_at, recorded_on) values
    (1, 'policy', 1, now(), '2027-03-01'),
    (2, 'company', 1, now(), '2027-03-01'),
    (3, 'decision', 1, now(), '2027-03-01');
  insert into policy values (1, '2020-01-01', 365, 2, 10, 30);
  insert into company values (2, 'CLEAN', 'Clean Coal');
  insert into decision values (3, '2027-03-01', 'Review');
  update ledger set last_id = 3
  """

test "a decision from before every company's figures were stored still has its evidence" {
  database.upgraded_from(:first, [first_release_rows], () => {
    expect admin().get("/decisions/3/evidence/2").json_at("is_repeat_offender") == "false"
  })
}

test "a decision that races an appeal goes by exactly the entries before it" {
  with_cited_mine((staff, ids) => {
    appeal_at = each(0, 1)
    entries = tasks.map_index(
      2,
      i => added(
        if i == appeal_at {
          staff.appeal(ids.citation, :filed, "2026-10-02")
        } else {
          staff.decide()
        }
      ),
    )
    (appeal, decision) = (entries[appeal_at], entries[1 - appeal_at])
    expect staff.get("/decisions/{decision}").int_at("companies.size")
      == if appeal < decision { 0 } else { 1 }
    expect staff.get("/decisions/{decision}/evidence/{ids.a}").int_at("standing.under_appeal")
      == if appeal < decision { 1 } else { 0 }
  })
}

test "a decision is saved whole or not at all, whatever fails" {
  set_time_limit(120s)
  with_cited_mine((staff, _) => {
    _ = simulate(() => staff.decide())
    expect test_db.rows("select count(*) from decision")
      == test_db.rows("select count(*) from listing")
    expect test_db.rows("select count(*) from decision")
      == test_db.rows("select count(*) from unlisted")
    expect test_db.rows("select count(*) from entry") == test_db.rows("select last_id from ledger")
  })
}
