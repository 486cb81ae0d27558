// Repeat status. It's worked out from the records whenever it's asked for, so it follows each
// ruling and sale at once, and can be worked out again for any earlier viewpoint.
import json { Json }
import time { Date }
import server/db { Tx }
import server/verbs { Verbs }
import ./access { Router }
import ./appeals
import ./citations
import ./ledger { Viewpoint }
import ./ownership
import ./policies
import ./records
import ./register { Registration }
import ./rules/control { OperatorRecord, ParentRecord }
import ./rules/liability { Case, Citation }
import ./rules/tally { Facts, Finding, Standing, Tally, Visit }
import ./rules/thresholds { Policy, Window }
import ./visits { visits_during }

pub fn add_routes(edit router: Router) {
  router.query("GET /repeat-offenders", watchlist)
  router.query("GET /companies/:id/evidence", evidence)
}

// Call this before loading many mines' records. After a few runs Postgres would keep one plan for
// any list of mines, which goes through all their years of citations. It would also spend longer
// compiling a statement than running it.
pub fn plan_afresh(edit tx: Tx) {
  _ = tx.one<Text>(
    "select set_config('plan_cache_mode', 'force_custom_plan', true) || set_config('jit', 'off', true)"
  )
}

// All at these mines that may bear on the policy's window.
fn facts_at(edit tx: Tx, view: Viewpoint, policy: Policy, mine_ids: [Int]) -> Facts {
  plan_afresh(edit tx)
  window = policy.window_ending(view.on)
  Window { first_day, last_day } = window
  visits = visits_during(edit tx, view, window, mine_ids)
  var findings = tx.all<Finding>("""
    select id, mine_id, occurred_on, appeal_by from {citations.issued(view)}
    where mine_id = any({mine_ids}) and occurred_on between {first_day} and {last_day}
    """)

  // An earlier citation may have become final in the window, or still be under appeal. With `or`
  // in place of `union`, Postgres may go through every earlier citation.
  if policy.count_by == :final_day {
    earlier =
      citations.issued(view).where("mine_id = any({mine_ids}) and occurred_on < {first_day}")
    appealed = appeals.unsettled_before(edit tx, view, first_day, mine_ids)
    findings += tx.all<Finding>("""
      select id, mine_id, occurred_on, appeal_by from {earlier}
      where appeal_by >= {first_day}::date - 1 and appeal_by < {last_day}
      union
      select id, mine_id, occurred_on, appeal_by from {earlier} where id = any({appealed})
      """)
  }

  steps = appeals.steps_of(edit tx, view, findings.map(finding => finding.id))
  control = ownership.control_of(edit tx, view, mine_ids)
  Facts { window, count_by: policy.count_by, control, visits, findings, steps }
}

// Every company's figures.
pub fn tally_all(edit tx: Tx, view: Viewpoint, policy: Policy) -> Tally {
  mine_ids = tx.all<Int>("select id from {records.mines(view)}")
  facts_at(edit tx, view, policy, mine_ids).tally()
}

// The companies that are due for closer inspection.
data Watchlist is Json { as_of: Int, policy: Policy, window: Window, companies: List<Standing> }

fn watchlist(view: Viewpoint, edit tx: Tx) -> Watchlist {
  policy = policies.policy_on(edit tx, view, view.on)
  Watchlist {
    as_of: view.as_of,
    policy,
    window: policy.window_ending(view.on),
    companies: tally_all(edit tx, view, policy).repeat_offenders(policy),
  }
}

// Those of these companies that are on the list.
pub fn listed_among(edit tx: Tx, view: Viewpoint, policy: Policy, company_ids: [Int]) -> List<Int> {
  mine_ids = ownership.mines_ever_under(edit tx, view, company_ids)
  tally = facts_at(edit tx, view, policy, mine_ids).tally()
  company_ids.filter(company_id => tally.standing(company_id).meets(policy))
}

// One company's standing, with every record that it rests on.
pub data Evidence is Json {
  as_of: Int,
  company: Registration,
  policy: Policy,
  window: Window,
  standing: Standing,
  is_repeat_offender: Bool,
  citations: List<Case>,  // including those that don't count, whose status says why
  visits: List<Visit>,
  operator_records: List<OperatorRecord>,
  parent_records: List<ParentRecord>,
}

pub fn evidence(view: Viewpoint, edit tx: Tx, id: Int) -> Evidence {
  company = register.company(edit tx, view, id)
  policy = policies.policy_on(edit tx, view, view.on)
  mine_ids = ownership.mines_ever_under(edit tx, view, [id])
  facts = facts_at(edit tx, view, policy, mine_ids)
  standing = facts.tally().standing(id)

  (visits, findings) = facts.charged_to(id)
  cited = tx.all<Citation>("""
    select * from {citations.issued(view)} where id = any({findings.map(finding => finding.id)}) order by id
    """)

  occasions: List<(Int, Date)> = visits.map(visit => (visit.mine_id, visit.day))
    + findings.map(finding => (finding.mine_id, finding.occurred_on))
  (operator_records, parent_records) = facts.control.records_behind(occasions)

  Evidence {
    as_of: view.as_of,
    company,
    policy,
    window: facts.window,
    standing,
    is_repeat_offender: standing.meets(policy),
    citations: citations.cases(edit tx, view, cited),
    visits,
    operator_records,
    parent_records,
  }
}
