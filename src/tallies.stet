// Loads the records that repeat status is worked out from, for src/rules/tally to add up.
import sql
import server/db { Tx }
import ./appeals
import ./citations
import ./database
import ./ledger { Viewpoint }
import ./ownership
import ./records
import ./rules/tally { Facts, Finding, Tally }
import ./rules/thresholds { Policy, Window }
import ./visits { visits_during }

// Every company's figures.
pub fn tally_all(edit tx: Tx, view: Viewpoint, policy: Policy) -> Tally {
  mine_ids = tx.all<Int>("select id from {records.mines(view)}")
  facts_at(edit tx, view, policy, mine_ids).tally()
}

// Those of these companies that are on the list.
pub fn listed_among(edit tx: Tx, view: Viewpoint, policy: Policy, company_ids: [Int]) -> List<Int> {
  tally = facts_about(edit tx, view, policy, company_ids).tally()
  company_ids.filter(company_id => tally.standing(company_id).meets(policy))
}

// Enough for these companies' figures. Any other company's may come out too low.
pub fn facts_about(edit tx: Tx, view: Viewpoint, policy: Policy, company_ids: [Int]) -> Facts {
  facts_at(edit tx, view, policy, ownership.mines_ever_under(edit tx, view, company_ids))
}

// All at these mines that may bear on the policy's window.
fn facts_at(edit tx: Tx, view: Viewpoint, policy: Policy, mine_ids: [Int]) -> Facts {
  database.plan_afresh(edit tx)
  window = policy.window_ending(view.on)
  visits = visits_during(edit tx, view, window, mine_ids)

  var findings = occurred_during(edit tx, view, window, mine_ids)
  if policy.count_by == :final_day { findings += carried_into(edit tx, view, window, mine_ids) }

  steps = appeals.steps_of(edit tx, view, findings.map(finding => finding.id))
  control = ownership.control_of(edit tx, view, mine_ids)
  Facts { window, count_by: policy.count_by, control, visits, findings, steps }
}

fn occurred_during(edit tx: Tx, view: Viewpoint, window: Window, mine_ids: [Int]) -> List<Finding> {
  Window { first_day, last_day } = window
  findings_in(
    edit tx,
    citations.issued(view)
      .where("mine_id = any({mine_ids}) and occurred_on between {first_day} and {last_day}"),
  )
}

// The citations from before the window that may have become final in it, or still be under appeal.
fn carried_into(edit tx: Tx, view: Viewpoint, window: Window, mine_ids: [Int]) -> List<Finding> {
  Window { first_day, last_day } = window
  earlier = citations.issued(view).where("mine_id = any({mine_ids}) and occurred_on < {first_day}")

  // An unappealed citation is final from the day after its deadline. So the deadlines that matter
  // start and end a day before the window does.
  eve = first_day.plus_days(-1) else panic("no date is near the year 0")
  by_deadline = findings_in(edit tx, earlier.where("appeal_by >= {eve} and appeal_by < {last_day}"))

  // If one statement asked for both with `or`, Postgres might go through every earlier citation.
  appealed = appeals.may_be_open_since(edit tx, view, first_day, mine_ids)
  if appealed.is_empty() { return by_deadline }
  by_appeal = findings_in(edit tx, earlier.where("id = any({appealed})"))

  // A citation may be found both ways, and has to count once.
  Set.of(by_deadline + by_appeal).keys()
}

fn findings_in(edit tx: Tx, rows: sql.Rows<records.Citations>) -> List<Finding> {
  tx.all<Finding>("select id, mine_id, occurred_on, appeal_by from {rows}")
}
