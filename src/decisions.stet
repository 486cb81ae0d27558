// A supervisor adopts the day's list of companies for closer inspection. The list is stored, and
// its evidence is rebuilt from the entries that came before it.
import error
import json { Json }
import sql { Row }
import time { Date }
import server/db { Page, Tx }
import server/http { Created, SignedIn }
import server/verbs { Verbs }
import ./fields { Added, Paging, Prose }
import ./ledger { Viewpoint }
import ./policies
import ./records
import ./rules/tally { Standing }
import ./rules/thresholds { Policy, Window }
import ./standings { Evidence }

pub fn add_routes(edit router: http.Router<Text>) {
  router.change("POST /decisions", add_decision)
  router.query("GET /decisions", list_decisions)
  router.query("GET /decisions/:id", show_decision)
  router.query("GET /decisions/:id/evidence/:company_id", show_evidence)
}

data Decision is Json, Row { id: Int, day: Date, reason: Text }
data Listing is Row { decision_id: Int, standing: Standing }

data NewDecision is Json { reason: Prose }

fn add_decision(caller: SignedIn<Text>, edit tx: Tx, new: NewDecision) -> Created<Added> {
  draft = ledger.begin(edit tx, caller, :decision)
  listed = standings.watchlist(draft.view, edit tx).companies
  tx.insert(records.new_decision(draft), Decision {
    id: draft.id,
    day: draft.view.on,
    reason: new.reason,
  })

  _ = tx.insert_all(
    records.new_listing(draft),
    listed.map(standing => Listing { decision_id: draft.id, standing }),
  )
  Created(Added { id: draft.id })
}

fn list_decisions(view: Viewpoint, edit tx: Tx, paging: Paging) -> Page<Decision> {
  tx.page<Decision>(records.decisions(view), "id", paging.page())
}

// The decision, and the viewpoint from which it was made.
fn decision_at(edit tx: Tx, view: Viewpoint, id: Int) -> (Decision, Viewpoint) {
  decision = tx.find<Decision>(records.decisions(view), id)
    else fail error.not_found("there's no decision {id}")
  (decision, ledger.viewpoint_of(edit tx, id) else panic("a decision is an entry"))
}

// The companies that the decision listed.
fn listed_by(edit tx: Tx, view: Viewpoint, decision: Decision) -> List<Standing> {
  tx.all<Standing>("""
    select company_id, violations, under_appeal, hours from {records.listings(view)}
    where decision_id = {decision.id} order by violations desc, company_id
    """)
}

data Outcome is Json {
  id: Int,
  day: Date,
  reason: Text,
  policy: Policy,
  window: Window,
  companies: List<Standing>,
}

fn show_decision(view: Viewpoint, edit tx: Tx, id: Int) -> Outcome {
  (decision, then) = decision_at(edit tx, view, id)
  policy = policies.policy_on(edit tx, then, then.on)
  Outcome {
    id,
    day: decision.day,
    reason: decision.reason,
    policy,
    window: policy.window_ending(then.on),
    companies: listed_by(edit tx, then, decision),
  }
}

// This works for a company that was left off the list too, and shows why.
fn show_evidence(view: Viewpoint, edit tx: Tx, id: Int, company_id: Int) -> Evidence {
  (decision, then) = decision_at(edit tx, view, id)
  evidence = standings.evidence(then, edit tx, company_id)

  // If a later build counted in another way, its evidence would no longer be what was decided on.
  stored = listed_by(edit tx, then, decision).first_where(listed => listed.company_id == company_id)
  rebuilt: Standing? = if evidence.is_repeat_offender { evidence.standing } else { none }
  if rebuilt != stored {
    fail error.new(500, "the evidence for company {company_id} no longer matches decision {id}")
  }

  evidence
}
