// Which inspections an order leads to, and how each stands as the days pass. Days are in 2027.
import keys
import server/scenarios { day, move_clock }
import ./office { Office, added, refusal, withdraw }
import ./scenes { Decided, with_cited_mine, with_decision }

with scenarios, Keys, keys.KeyChecks = office.fake_keys()

// Decision D gets an order for 10 hours by 03-31, whose id the scene is given.
fn with_order(scene: fn(Office, Decided, Int)) {
  with_decision((staff, ids) => scene(staff, ids, added(staff.order(ids.d))))
}

fn page_of(staff: Office, query: Str) -> Page<Item> {
  json.decode<Page<Item>>(staff.get("/inspections?{query}").body)
}

// Each item's mine, status and hours so far, such as "M open 7.5, N done 10".
fn summary(staff: Office, query: Str = "") -> Text {
  page_of(staff, query).items
    .map(item => {
      inspection = item.inspection.value
      "{item.mine.number} {inspection.status} {inspection.hours_done.text().without_trailing_zeros()}"
    })
    .join(", ")
}

fn companies(staff: Office, query: Str = "") -> List<List<Int>> {
  page_of(staff, query).items.map(item => item.inspection.value.company_ids)
}

test "an order has an inspection of each mine from the decision's day, until it's withdrawn" {
  with_order((staff, ids, order) => {
    move_clock(day * 31)
    expect summary(staff, "on=2027-02-28") == ""
    expect summary(staff, "on=2027-03-01") == "M open 0, N open 0"
    expect companies(staff, "on=2027-03-01") == [[ids.a, ids.p], [ids.a, ids.p]]
    expect summary(staff, "on=2027-03-31") == "M open 0, N open 0"
    expect summary(staff, "on=2027-04-01") == "M overdue 0, N overdue 0"
    expect not staff.get("/inspections").contains("done_on")

    _ = added(withdraw(staff.supervisor, order))
    expect summary(staff) == "" and summary(staff, "on=2027-03-01") == ""
    expect summary(staff, "as_of={order}") == "M open 0, N open 0"

    _ = added(staff.order(ids.d, due_by: "2027-03-02"))
    expect summary(staff, "on=2027-03-01") == "M open 0, N open 0"
    expect summary(staff, "on=2027-03-03") == "M overdue 0, N overdue 0"
  })
}

test "visits after the decision's day serve an inspection, even late, until it has its hours" {
  with_order((staff, ids, _) => {
    move_clock(day * 35)
    _ = added(staff.visit(ids.m, "2027-03-01", hours: 5))
    mistake = added(staff.visit(ids.m, "2027-03-10", hours: 6))
    _ = added(staff.visit(ids.m, "2027-04-05", hours: 7.5))
    expect summary(staff, "on=2027-03-10") == "M open 6, N open 0"
    expect summary(staff, "on=2027-04-04") == "M overdue 6, N overdue 0"
    expect staff.get("/inspections").json_at("items.0")
      == `{"decision_id":14,"due_by":"2027-03-31","hours_due":10.00,"hours_done":10.00,`
        + `"company_ids":[2,8],"visits":[{"visit_id":17,"hours":6.00},{"visit_id":18,"hours":4.00}],`
        + `"status":"done","done_on":"2027-04-05",`
        + `"mine":{"id":4,"number":"M","name":"Name of M"},"operator_id":2}`
    expect staff.get("/companies/{ids.a}/evidence").json_at("standing.hours") == "26.50"

    _ = added(withdraw(staff.inspector, mistake))
    expect summary(staff, "on=2027-04-05") == "M overdue 7.5, N overdue 0"
  })
}

// On 03-15 decision E, whose id this returns, gets an order for 8 hours by 03-25. It's then 03-26.
fn add_second_order(staff: Office, ids: Decided) -> Int {
  move_clock(day * 14)
  e = added(staff.decide())
  _ = added(staff.order(e, hours: 8, due_by: "2027-03-25"))
  move_clock(day * 11)
  _ = added(staff.visit(ids.n, "2027-03-10", hours: 4))
  _ = added(staff.visit(ids.n, "2027-03-20", hours: 9))
  e
}

test "the earlier decision gets a visit's hours first, and the earlier due is listed first" {
  with_order((staff, ids, _) => {
    e = add_second_order(staff, ids)
    expect summary(staff) == "M overdue 0, N overdue 3, M open 0, N done 10"
    found = page_of(staff, "").items.map(item => item.inspection.value)
    expect found.map(inspection => inspection.decision_id) == [e, e, ids.d, ids.d]
    expect found[3].visits.map(share => share.hours) == [4, 6]

    after = staff.get("/inspections?limit=3").text_at("next")
    expect summary(staff, "after={after}") == "N done 10"
    expect page_of(staff, "limit=4").next is none
    for query in ["after=nonsense", "after=2027-02-30_1_1", "limit=0", "limit=101"] {
      expect staff.get("/inspections?{query}").status() == 400
      expect staff.get("/inspections?{query}").body == staff.get("/mines?{query}").body
    }
  })
}

test "a late order for an earlier decision takes hours from an inspection that was done" {
  with_cited_mine(today: "2027-01-07", (staff, ids) => {
    (d, e) = (added(staff.decide()), added(staff.decide()))
    _ = added(staff.order(e))
    move_clock(day)
    visit = added(staff.visit(ids.m, "2027-01-08", hours: 12))
    expect summary(staff, "decision_id={e}") == "M done 10"

    _ = added(staff.order(d))
    expect summary(staff, "decision_id={d}") == "M done 10"
    expect summary(staff, "decision_id={e}") == "M open 2"
    expect summary(staff, "as_of={visit}") == "M done 10"
    expect summary(staff, "as_of={visit}&decision_id={e}") == "M done 10"
  })
}

test "filters combine, and never change an item" {
  with_order((staff, ids, _) => {
    e = add_second_order(staff, ids)
    all = page_of(staff, "").items
    expect summary(staff, "decision_id={e}&mine_id={ids.n}") == "N overdue 3"
    expect page_of(staff, "decision_id={e}").items == all[..2]
    expect page_of(staff, "mine_id={ids.n}").items == [all[1], all[3]]
    expect page_of(staff, "company_id={ids.a}").items == all
    expect page_of(staff, "company_id={ids.p}&status=done").items == [all[3]]
    expect summary(staff, "company_id={ids.b}&mine_id={ids.m}") == ""

    overdue = "status=overdue&limit=1"
    after = staff.get("/inspections?{overdue}").text_at("next")
    expect page_of(staff, overdue).items == [all[0]]
    expect page_of(staff, "{overdue}&after={after}") == Page { items: [all[1]], next: none }

    expect staff.get("/inspections?status=late").status() == 400
    for name in ["decision_id", "mine_id", "company_id"] {
      expect summary(staff, "{name}=999") == ""
    }
  })
}

test "a sold mine's inspection lapses once the seller has no hazard there, and can resume" {
  with_order((staff, ids, _) => {
    move_clock(day * 40)
    for mine in [ids.m, ids.n] {
      _ = added(staff.sell(mine, ids.b, "2027-03-10"))
      _ = added(staff.visit(mine, "2027-03-15", hours: 4))
    }

    _ = added(staff.visit(ids.m, "2027-03-20", hours: 3))
    fix = added(staff.fix(ids.citation, "2027-03-20"))
    _ = added(staff.sell(ids.n, ids.a, "2027-04-10"))

    expect summary(staff, "on=2027-03-15") == "M open 4, N lapsed 0"
    expect page_of(staff, "on=2027-03-15").items.all(item => item.operator_id == ids.b)
    expect staff.get("/companies/{ids.b}/evidence?on=2027-03-15").int_at("standing.violations") == 0
    expect summary(staff, "on=2027-03-20") == "M open 7, N lapsed 0"
    expect summary(staff, "on=2027-03-21") == "M lapsed 7, N lapsed 0"
    expect summary(staff, "on=2027-04-10") == "M lapsed 7, N overdue 0"

    _ = added(withdraw(staff.inspector, fix))
    expect summary(staff) == "M overdue 7, N overdue 0"
  })
}

test "a mine that a listed company buys has an inspection only if that's by the day it's due" {
  with_order((staff, ids, _) => {
    move_clock(day * 40)
    purchase = added(staff.set_parents(ids.b, [ids.p], "2027-03-31"))
    expect summary(staff, "on=2027-03-30") == "M open 0, N open 0"
    expect summary(staff, "on=2027-03-31") == "M open 0, N open 0, K open 0"
    expect companies(staff, "on=2027-03-31")[2] == [ids.p]
    expect summary(staff, "on=2027-03-31&company_id={ids.a}") == "M open 0, N open 0"

    _ = added(withdraw(staff.registrar, purchase))
    _ = added(staff.set_parents(ids.b, [ids.p], "2027-04-01"))
    expect summary(staff, "on=2027-03-31") == "M open 0, N open 0"
    expect summary(staff) == "M overdue 0, N overdue 0"
  })
}

test "a sale that's reported late leaves only the mine with the seller's hazard" {
  with_decision((staff, ids) => {
    paths = ["/decisions/{ids.d}", "/decisions/{ids.d}/evidence/{ids.a}"]
    before = paths.map(path => staff.get(path).body)
    order = added(staff.order(ids.d))
    at_first = staff.get("/inspections").body

    for mine in [ids.m, ids.n] { _ = added(staff.sell(mine, ids.b, "2027-02-20")) }
    expect summary(staff) == "M open 0" and companies(staff) == [[ids.a, ids.p]]
    expect staff.get("/inspections?as_of={order}").body == at_first
    expect paths.map(path => staff.get(path).body) == before

    _ = added(withdraw(staff.officer, ids.citation))
    expect summary(staff) == ""
    expect staff.get("/inspections?as_of={order}").body == at_first
    expect paths.map(path => staff.get(path).body) == before
  })
}

test "a hazard at a mine that was sold earlier counts if it's fixed on the decision's day" {
  with_order((staff, ids, _) => {
    (fixed_on, expected) = each(("2027-02-28", "N open 0"), ("2027-03-01", "M lapsed 0, N open 0"))
    _ = added(staff.sell(ids.m, ids.b, "2027-02-20"))
    _ = added(staff.fix(ids.citation, fixed_on))
    move_clock(day)
    expect summary(staff) == expected
  })
}

test "inspections outlast a won appeal, and lapse once all of their companies are released" {
  with_order((staff, ids, _) => {
    move_clock(day * 3)
    expect refusal(staff.release(ids.d, ids.a)) == "409 still_listed"
    expect refusal(staff.release(ids.d, ids.b)) == "409 not_listed"

    move_clock(day * 6)
    _ = added(staff.appeal(ids.citation, :filed, "2027-03-05"))
    _ = added(staff.appeal(ids.citation, :cancelled, "2027-03-10"))
    _ = added(staff.release(ids.d, ids.a))
    expect refusal(staff.release(ids.d, ids.a)) == "409 already_released"

    move_clock(day * 2)
    release = added(staff.release(ids.d, ids.p))
    expect summary(staff, "on=2027-03-11") == "M open 0, N open 0"
    expect summary(staff, "on=2027-03-12") == "M lapsed 0, N lapsed 0"
    expect companies(staff) == [[ids.a, ids.p], [ids.a, ids.p]]

    _ = added(withdraw(staff.supervisor, release))
    expect summary(staff, "on=2027-03-12") == "M open 0, N open 0"
    expect summary(staff, "as_of={release}") == "M lapsed 0, N lapsed 0"
  })
}

test "a release from before the order counts, and only for its own decision" {
  with_order((staff, ids, _) => {
    e = added(staff.decide())
    _ = added(staff.appeal(ids.citation, :filed, "2027-03-01"))
    _ = added(staff.release(e, ids.a))
    _ = added(staff.order(e, due_by: "9999-12-31"))
    expect companies(staff) == [[ids.a, ids.p], [ids.a, ids.p], [ids.p], [ids.p]]
  })
}
