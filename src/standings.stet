// Repeat status. It's worked out from the records whenever it's asked for, so it follows each
// ruling and sale at once, and can be worked out again for any earlier viewpoint.
import json { Json }
import time { Date }
import server/db { Tx }
import server/verbs { Verbs }
import ./access { Router }
import ./citations
import ./ledger { Viewpoint }
import ./policies
import ./register { Registration }
import ./rules/control { OperatorRecord, ParentRecord }
import ./rules/liability { Case, Citation }
import ./rules/tally { Standing, Visit }
import ./rules/thresholds { Policy, Window }
import ./tallies

pub fn add_routes(edit router: Router) {
  router.query("GET /repeat-offenders", watchlist)
  router.query("GET /companies/:id/evidence", evidence)
}

// The companies that are due for closer inspection.
data Watchlist is Json { as_of: Int, policy: Policy, window: Window, companies: List<Standing> }

fn watchlist(view: Viewpoint, edit tx: Tx) -> Watchlist {
  policy = policies.policy_on(edit tx, view, view.on)
  Watchlist {
    as_of: view.as_of,
    policy,
    window: policy.window_ending(view.on),
    companies: tallies.tally_all(edit tx, view, policy).repeat_offenders(policy),
  }
}

// One company's standing, with every record that it rests on.
pub data Evidence is Json {
  as_of: Int,
  company: Registration,
  policy: Policy,
  window: Window,
  standing: Standing,
  is_repeat_offender: Bool,
  citations: List<Case>,  // including those that don't count, whose status says why
  visits: List<Visit>,
  operator_records: List<OperatorRecord>,
  parent_records: List<ParentRecord>,
}

pub fn evidence(view: Viewpoint, edit tx: Tx, id: Int) -> Evidence {
  company = register.company(edit tx, view, id)
  policy = policies.policy_on(edit tx, view, view.on)
  facts = tallies.facts_about(edit tx, view, policy, [id])
  standing = facts.tally().standing(id)

  (visits, findings) = facts.evidence_for(id)
  cited = tx.all<Citation>("""
    select * from {citations.issued(view)} where id = any({findings.map(finding => finding.id)}) order by id
    """)

  occasions: List<(Int, Date)> = visits.map(visit => (visit.mine_id, visit.day))
    + findings.map(finding => (finding.mine_id, finding.occurred_on))
  (operator_records, parent_records) = facts.control.records_behind(occasions)

  Evidence {
    as_of: view.as_of,
    company,
    policy,
    window: facts.window,
    standing,
    is_repeat_offender: standing.meets(policy),
    citations: citations.cases(edit tx, view, cited),
    visits,
    operator_records,
    parent_records,
  }
}
