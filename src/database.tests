import keys
import sql
import server/scenarios
import server/test_db
import ./main
import ./office { Office, added, refusal, reinstate, withdraw }

with scenarios, Keys, keys.KeyChecks = office.fake_keys()

// How many of the migrations each of these releases had run, and the name of the next.
pub table OldRelease    | migrations: Int {
  first                 | 38  // create_unlisted
  before_count_by       | 42  // index_citation_by_number
  before_orders         | 46  // create_order_record
  before_reinstatements | 52  // index_entry_by_withdraws
}

// Starts today's server on a database that the release left with these rows.
pub fn upgraded_from(release: OldRelease, rows: [Sql], scene: fn()) {
  test_db.run(main.main, Migrations.steps[..release.migrations], inserts: rows, scene)
}

// Company 2 lost a four-year appeal ten days ago, and decision 9 then listed nobody.
const rows_before_count_by: Sql = """
  insert into entry (id, kind, account_id, recorded_at, recorded_on)
    select id, kind, 1, '2027-03-01 08:00Z', '2027-03-01' from unnest(array[
      'policy', 'company', 'mine', 'operator', 'visit', 'citation', 'appeal_step', 'appeal_step', 'decision'
    ]) with ordinality as made (kind, id);
  insert into policy values (1, '2020-01-01', 365, 1, 0, 30);
  insert into company values (2, 'A', 'Name of A');
  insert into mine values (3, 'M', 'Name of M');
  insert into operator_record values (4, 3, 2, '2020-01-01');
  insert into visit values (5, 3, '2023-01-10', 8);
  insert into citation values (6, '9001', 5, 3, 'Loose roof', '2023-01-10', '2023-01-10', '2023-02-09');
  insert into appeal_step values
    (7, 6, 'filed', '2023-01-20', 'As argued'), (8, 6, 'upheld', '2027-02-19', 'As argued');
  insert into decision values (9, '2027-03-01', 'Quarterly review');
  insert into unlisted values (9, 2, 0, 0, 0);
  update ledger set last_id = 9

  """

// Each line has a path, and what the last release without `count_by` answered on those rows.
const replies_before_count_by: Str = embed "golden/before_count_by.txt"

fn after_upgrade(scene: fn(Office)) {
  upgraded_from(:before_count_by, [rows_before_count_by], () => scene(office.hire_all()))
}

fn expect_old_replies(staff: Office) {
  for line in replies_before_count_by.lines() {
    (path, body) = line.cut(' ')
    expect body == staff.get(path).body
  }
}

test "a decision and `as_of` read as they did before there was a choice of how to count" {
  after_upgrade(staff => {
    expect_old_replies(staff)
    expect staff.get("/repeat-offenders").int_at("companies.size") == 0

    _ = added(staff.set_policy(min_violations: 1, min_per_100_hours: 0))
    expect staff.get("/repeat-offenders").json_at("companies")
      == `[{"company_id":2,"violations":1,"under_appeal":0,"hours":0.00}]`
    expect_old_replies(staff)
  })
}

test "a citation from before the upgrade keeps its number until it's withdrawn" {
  after_upgrade(staff => {
    expect refusal(staff.cite(5, "9001")) == "409 number_taken"
    for entry_id in [8, 7, 6] { _ = added(withdraw(staff.officer, entry_id)) }
    _ = added(staff.cite(5, "9001"))
    expect_old_replies(staff)
  })
}

// Decision 11, from before there were orders, listed company 2.
const rows_before_orders: Sql = """
  insert into entry (id, kind, account_id, recorded_at, recorded_on) values
    (10, 'policy', 1, now(), '2027-03-01'), (11, 'decision', 1, now(), '2027-03-01');
  insert into policy values (10, '2020-01-01', 365, 1, 0, 30, 'final_day');
  insert into decision values (11, '2027-03-01', 'Review');
  insert into listing values (11, 2, 1, 0, 0);
  update ledger set last_id = 11
  """

test "a decision from before the upgrade can have an order and a release" {
  upgraded_from(:before_orders, [rows_before_count_by, rows_before_orders], () => {
    staff = office.hire_all()
    for decision_id in [9, 11] { _ = added(staff.order(decision_id)) }
    expect staff.get("/inspections").int_at("items.size") == 1
    expect staff.get("/inspections").text_at("items.0.status") == "open"

    _ = added(staff.appeal(6, :filed, "2027-03-01"))
    expect refusal(staff.release(9, 2)) == "409 not_listed"
    _ = added(staff.release(11, 2))
    expect staff.get("/inspections").int_at("items.size") == 0
    expect_old_replies(staff)
  })
}

// Citation 6 was withdrawn, after its appeal, before there were reinstatements.
const rows_before_reinstatements: Sql = """
  insert into entry values
    (10, 'appeal_step', 1, '2027-03-01 08:00Z', '2027-03-01', 8, 'Wrong'),
    (11, 'appeal_step', 1, '2027-03-01 08:00Z', '2027-03-01', 7, 'Wrong'),
    (12, 'citation', 1, '2027-03-01 08:00Z', '2027-03-01', 6, 'Wrong');
  update ledger set last_id = 12
  """

test "a citation that was withdrawn before the upgrade can be reinstated, and its appeal can't" {
  upgraded_from(:before_reinstatements, [rows_before_count_by, rows_before_reinstatements], () => {
    staff = office.hire_all()
    expect refusal(withdraw(staff.officer, 6)) == "409 already_withdrawn"
    _ = added(reinstate(staff.officer, 6))
    expect staff.get("/citations/6").body == staff.get("/citations/6?as_of=11").body
    expect staff.get("/citations/6").int_at("appeal.size") == 0
    expect staff.get("/citations/6?as_of=12").status() == 404
    expect reinstate(staff.officer, 7).status() == 404

    _ = added(withdraw(staff.officer, 6))
    expect staff.get("/entries/12").body
      == `{"id":12,"kind":"citation","account_id":1,"recorded_at":"2027-03-01T08:00:00.000Z",`
        + `"recorded_on":"2027-03-01","withdraws":6,"reason":"Wrong"}`
    expect_old_replies(staff)
  })
}

// Account 2 entered one visit twice, as 10 and 11, before copies were refused.
const rows_with_a_doubled_visit: Sql = """
  insert into account (name, role, token_hash) values ('ivy', 'inspector', sha256('the token that Ivy was given'));
  insert into entry (id, kind, account_id, recorded_at, recorded_on) values
    (10, 'visit', 2, now(), '2027-03-01'), (11, 'visit', 2, now(), '2027-03-01');
  insert into visit values (10, 3, '2026-10-01', 8), (11, 3, '2026-10-01', 8);
  update ledger set last_id = 11
  """

test "copies of a visit from before the upgrade count until they're withdrawn, and get no more" {
  inserts = [rows_before_count_by, rows_with_a_doubled_visit]
  test_db.run(main.main, Migrations.steps, inserts: inserts, () => {
    ivy = office.with_token("ivy", "the token that Ivy was given")
    body = `{"day":"2026-10-01","hours":8}`
    for (copy_id, hours) in [(11, "16.00"), (10, "8.00")] {
      expect refusal(ivy.post("/mines/3/visits", body)) == "409 already_entered"
      expect ivy.get("/companies/2/evidence").json_at("standing.hours") == hours
      _ = added(withdraw(ivy, copy_id))
    }

    _ = added(ivy.post("/mines/3/visits", body))
  })
}
