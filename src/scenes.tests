// The records that most of the server's tests start from. A test passes just the arguments that
// matter to it.
import time { Date }
import server/scenarios { day, move_clock }
import ./office { Office, added, with_office }
import ./rules/thresholds { CountBy }

pub data CitedMine { a: Int, b: Int, m: Int, operator_record: Int, visit: Int, citation: Int }

// Company A has run mine M since 2020, and company B has no mines. M had an 8-hour visit, with the
// unappealed, unfixed citation 9001. The thresholds date from 2000, and give 30 days to appeal.
// They list a company for 1 violation in 365 days at 10 or more per 100 hours, so 9001 is enough.
pub fn with_cited_mine(
  visited_on: Str = "2026-10-01",
  today: Str = "2027-01-08",
  count_by: CountBy? = none,
  scene: fn(Office, CitedMine),
) {
  with_office(staff => {
    move_clock(day * time.days_between(date("2027-03-01"), date(today)))
    _ = added(staff.set_policy("2000-01-01", min_violations: 1, count_by: count_by))
    (a, b) = (staff.company("A"), staff.company("B"))
    m = added(staff.registrar.post("/mines", office.registration("M")))
    operator_record = added(staff.sell(m, a, "2020-01-01"))
    visit = added(staff.visit(m, visited_on))
    citation = added(staff.cite(visit, "9001"))
    scene(staff, CitedMine { a, b, m, operator_record, visit, citation })
  })
}

fn date(text: Str) -> Date { Date.parse(text) else panic("that's a date") }

pub data Decided { a: Int, b: Int, m: Int, citation: Int, p: Int, n: Int, k: Int, d: Int }

// That scene, with its visit on 2027-01-10, and more for an order to cover. A also runs mine N, its
// parent is P, and B runs mine K. It's 2027-03-01, and decision D has just listed A and P.
pub fn with_decision(scene: fn(Office, Decided)) {
  with_cited_mine(visited_on: "2027-01-10", today: "2027-03-01", (staff, ids) => {
    CitedMine { a, b, m, citation, .. } = ids
    p = staff.company("P")
    (n, k) = (staff.mine("N", a), staff.mine("K", b))
    _ = added(staff.set_parents(a, [p]))
    scene(staff, Decided { a, b, m, citation, p, n, k, d: added(staff.decide()) })
  })
}
