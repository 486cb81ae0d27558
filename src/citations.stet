// Inspectors enter citations. Nothing stores whose a citation is, since that follows from who
// controlled the mine on the day of the violation.
import error
import json { Json }
import sql
import time { Date }
import server/db { Page, Tx }
import server/http { Created }
import server/row
import server/verbs { Verbs }
import ./access { Router, Writer }
import ./appeals
import ./fields { Added, Day, Number, Paging, Prose }
import ./hazards
import ./ledger { Viewpoint }
import ./ownership
import ./policies
import ./records
import ./register
import ./rules/liability { Case, Citation }
import ./rules/tally { Visit }

pub fn add_routes(edit router: Router) {
  router.change("POST /visits/:id/citations", add_citation)
  router.query("GET /citations/:id", show_citation)
  router.query("GET /mines/:id/citations", list_citations)
}

// Fails with 404 if there's none.
pub fn citation(edit tx: Tx, view: Viewpoint, id: Int) -> Citation {
  tx.find<Citation>(issued(view), id) else fail error.not_found("there's no citation {id}")
}

pub fn issued(view: Viewpoint) -> sql.Rows<records.Citations> {
  records.citations(view).where("issued_on <= {view.on}")
}

// `occurred_on` is for a violation from before the visit, which may have been another operator's.
data NewCitation is Json { number: Number, description: Prose, occurred_on: Day? = none }

fn add_citation(caller: Writer, edit tx: Tx, id: Int, new: NewCitation) -> Created<Added> {
  draft = ledger.begin(edit tx, caller, :citation)
  visit = tx.find<Visit>(records.visits(draft.view), id)
    else fail error.not_found("there's no visit {id}")
  occurred_on: Date = new.occurred_on else visit.day
  if occurred_on > visit.day {
    fail error.conflict("the violation is dated after the visit", code: "out_of_order")
  }

  _ = ownership.controllers(edit tx, draft.view, visit.mine_id, occurred_on)

  // The deadline is stored, so that a later policy can't move it.
  appeal_days = policies.policy_on(edit tx, draft.view, visit.day).appeal_days
  appeal_by = visit.day.plus_days(appeal_days) else panic("no visit is near the year 9999")

  refuse_taken_number(edit tx, draft.view, draft.id, new.number)
  tx.insert(records.new_citation(draft), Citation {
    id: draft.id,
    number: new.number,
    visit_id: visit.id,
    mine_id: visit.mine_id,
    description: new.description,
    occurred_on,
    issued_on: visit.day,
    appeal_by,
  })

  Created(Added { id: draft.id })
}

fn refuse_taken_number(edit tx: Tx, view: Viewpoint, id: Int, number: Str) {
  others = records.citations(view).where("number = {number} and id <> {id}")
  ledger.refuse_if_any(edit tx, others, "another citation has that number", code: "number_taken")
}

// While the citation was withdrawn, it may have lost its operator or its number.
pub fn check_reinstated(edit tx: Tx, view: Viewpoint, id: Int) {
  cited = row.required(tx.find<Citation>(records.citations(view), id))
  _ = ownership.controllers(edit tx, view, cited.mine_id, cited.occurred_on)
  refuse_taken_number(edit tx, view, id, cited.number)
}

// Refuses to withdraw a citation that other records rest on.
pub fn check_unused(edit tx: Tx, view: Viewpoint, id: Int) {
  follow_up = tx.one<Int>("""
    select id from {records.appeal_steps(view)} where citation_id = {id}
    union all select id from {records.fixes(view)} where citation_id = {id}
    limit 1
    """)
  if follow_up is not none {
    fail error.conflict("the citation has an appeal step or a fix", code: "citation_in_use")
  }
}

pub fn cases(edit tx: Tx, view: Viewpoint, citations: [Citation]) -> List<Case> {
  control = ownership.control_of(edit tx, view, citations.map(cited => cited.mine_id))
  ids = citations.map(cited => cited.id)
  steps = appeals.steps_of(edit tx, view, ids)
  fixes = hazards.fixes_of(edit tx, view, ids)
  citations.map(
    cited => cited.case_on(view.on, control, steps.get(cited.id) else [], fixes.get(cited.id))
  )
}

pub fn page_of_cases(
  edit tx: Tx,
  view: Viewpoint,
  rows: sql.Rows<records.Citations>,
  paging: Paging,
) -> Page<Case> {
  page = tx.page<Citation>(rows, "id", paging.page())
  Page { items: cases(edit tx, view, page.items), next: page.next }
}

fn show_citation(view: Viewpoint, edit tx: Tx, id: Int) -> Case {
  found = citation(edit tx, view, id)
  cases(edit tx, view, [found])[0]
}

fn list_citations(view: Viewpoint, edit tx: Tx, id: Int, paging: Paging) -> Page<Case> {
  mine = register.mine(edit tx, view, id)
  page_of_cases(edit tx, view, issued(view).where("mine_id = {mine.id}"), paging)
}
