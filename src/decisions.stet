// A supervisor adopts the day's list of companies for closer inspection. Every company's figures
// are stored, and the evidence is rebuilt from the entries that came before it.
import error
import json { Json }
import sql { Row }
import time { Date }
import server/db { Page, Tx }
import server/http { Created }
import server/verbs { Verbs }
import ./access { Router, Writer }
import ./fields { Added, Paging, Prose }
import ./ledger { Viewpoint }
import ./policies
import ./records
import ./rules/tally { Standing }
import ./rules/thresholds { Policy, Window }
import ./standings { Evidence }
import ./tallies

pub fn add_routes(edit router: Router) {
  router.change("POST /decisions", add_decision)
  router.query("GET /decisions", list_decisions)
  router.query("GET /decisions/:id", show_decision)
  router.query("GET /decisions/:id/evidence/:company_id", show_evidence)
}

pub data Decision is Json, Row { id: Int, day: Date, reason: Text }
data Figures is Row { decision_id: Int, standing: Standing }

data NewDecision is Json { reason: Prose }

fn add_decision(caller: Writer, edit tx: Tx, new: NewDecision) -> Created<Added> {
  draft = ledger.begin(edit tx, caller, :decision)
  policy = policies.policy_on(edit tx, draft.view, draft.view.on)
  tally = tallies.tally_all(edit tx, draft.view, policy)
  listed = tally.repeat_offenders(policy)
  unlisted = tx.all<Int>("select id from {records.companies(draft.view)}")
    .map(company_id => tally.standing(company_id))
    .filter(standing => not standing.meets(policy))

  tx.insert(records.new_decision(draft), Decision {
    id: draft.id,
    day: draft.view.on,
    reason: new.reason,
  })

  _ = tx.insert_all(
    records.new_listing(draft),
    listed.map(standing => Figures { decision_id: draft.id, standing }),
  )
  _ = tx.insert_all(
    records.new_unlisted(draft),
    unlisted.map(standing => Figures { decision_id: draft.id, standing }),
  )
  Created(Added { id: draft.id })
}

fn list_decisions(view: Viewpoint, edit tx: Tx, paging: Paging) -> Page<Decision> {
  tx.page<Decision>(records.decisions(view).where("day <= {view.on}"), "id", paging.page())
}

// Fails with 404 if there's none.
pub fn find(edit tx: Tx, view: Viewpoint, id: Int) -> Decision {
  tx.find<Decision>(records.decisions(view), id)
    else fail error.not_found("there's no decision {id}")
}

// The decision, and the viewpoint from which it was made.
fn decision_at(edit tx: Tx, view: Viewpoint, id: Int) -> (Decision, Viewpoint) {
  decision = find(edit tx, view, id)
  (decision, ledger.viewpoint_of(edit tx, id) else panic("a decision is an entry"))
}

// The companies that the decision listed.
pub fn listed_by(edit tx: Tx, view: Viewpoint, decision: Decision) -> List<Standing> {
  tx.all<Standing>("""
    select company_id, violations, under_appeal, hours from {records.listings(view)}
    where decision_id = {decision.id} order by violations desc, company_id
    """)
}

data Outcome is Json {
  id: Int,
  day: Date,
  reason: Text,
  policy: Policy,
  window: Window,
  companies: List<Standing>,
}

fn show_decision(view: Viewpoint, edit tx: Tx, id: Int) -> Outcome {
  (decision, then) = decision_at(edit tx, view, id)
  policy = policies.policy_on(edit tx, then, then.on)
  Outcome {
    id,
    day: decision.day,
    reason: decision.reason,
    policy,
    window: policy.window_ending(then.on),
    companies: listed_by(edit tx, then, decision),
  }
}

// This works for a company that was left off the list too, and shows why.
fn show_evidence(view: Viewpoint, edit tx: Tx, id: Int, company_id: Int) -> Evidence {
  (decision, then) = decision_at(edit tx, view, id)
  evidence = standings.evidence(then, edit tx, company_id)

  // If a later build counted in another way, its evidence would no longer be what was decided on.
  if not matches_stored(edit tx, then, decision, evidence) {
    fail error.new(500, "the evidence for company {company_id} no longer matches decision {id}")
  }

  evidence
}

fn matches_stored(edit tx: Tx, view: Viewpoint, decision: Decision, evidence: Evidence) -> Bool {
  company_id = evidence.company.id
  listed = listed_by(edit tx, view, decision).first_where(stored => stored.company_id == company_id)
  if evidence.is_repeat_offender { return listed == evidence.standing }

  // The first release stored no figures for a company that it left off.
  unlisted = tx.one<Standing>("""
    select company_id, violations, under_appeal, hours from {records.unlisted(view)}
    where decision_id = {decision.id} and company_id = {company_id}
    """)
  listed is none and (unlisted is none or unlisted == evidence.standing)
}
