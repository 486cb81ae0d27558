// Appeals officers record appeals, and uphold or cancel the citations.
import error
import json { Json }
import time { Date }
import server/db { Tx }
import server/http { Created }
import server/row
import server/verbs { Verbs }
import ./access { Router, Writer }
import ./citations
import ./fields { Added, Day, Prose }
import ./ledger { Kind, Viewpoint }
import ./records
import ./rules/finality { Action, AppealStep }

pub fn add_routes(edit router: Router) { router.change("POST /citations/:id/appeal", add_step) }

// The steps that each of these citations has had by the viewpoint's day, in order.
pub fn steps_of(edit tx: Tx, view: Viewpoint, citation_ids: [Int]) -> Map<Int, List<AppealStep>> {
  steps = tx.all<AppealStep>("""
    select * from {records.appeal_steps(view)}
    where citation_id = any({citation_ids}) and day <= {view.on} order by id
    """)
  steps.group_by(step => step.citation_id)
}

// The citations at these mines whose appeals have been open at any time from `first_day` to the
// viewpoint's day: those that still are, and those that have had a step in that time. This may also
// find some that were settled earlier, or are at other mines.
pub fn may_be_open_since(
  edit tx: Tx,
  view: Viewpoint,
  first_day: Date,
  mine_ids: [Int],
) -> List<Int> {
  // For more mines than this, finding their steps takes longer than going through everyone's.
  var steps = records.appeal_steps_with_withdrawn(view)
  if mine_ids.size <= 100 {
    steps = steps.where(
      "citation_id in (select citation.id from {records.citations(view)} where citation.mine_id = any({mine_ids}))"
    )
  }

  // Filings and rulings alternate, so an open appeal has an odd number of steps, unless one was
  // withdrawn. It's several times quicker to add those citations than to leave out those steps.
  tx.all<Int>("""
    select citation_id from {steps} where day <= {view.on}
    group by citation_id having count(*) % 2 = 1 or max(day) >= {first_day}
    union
    select citation_id from {steps} where id in (
      select entry.withdraws from {ledger.entries(view)}
      where entry.withdraws is not null and entry.kind = {Kind.appeal_step})
    """)
}

fn last_step(edit tx: Tx, view: Viewpoint, citation_id: Int) -> AppealStep? {
  tx.one<AppealStep>(
    "select * from {records.appeal_steps(view)} where citation_id = {citation_id} order by id desc limit 1"
  )
}

data NewStep is Json { action: Action, day: Day, reason: Prose }

fn add_step(caller: Writer, edit tx: Tx, id: Int, new: NewStep) -> Created<Added> {
  draft = ledger.begin(edit tx, caller, :appeal_step)
  citation = citations.citation(edit tx, draft.view, id)
  draft.refuse_future(new.day)

  last = last_step(edit tx, draft.view, citation.id)
  if finality.refusal(citation.issued_on, last, new.action, new.day) is some(refusal) {
    fail match refusal {
      :already_under_appeal =>
        error.conflict("the citation is already under appeal", code: "already_under_appeal")
      :not_under_appeal =>
        error.conflict("the citation isn't under appeal", code: "not_under_appeal")
      :out_of_order =>
        error.conflict("that's before the citation or its last step", code: "out_of_order")
    }
  }

  NewStep { action, day, reason } = new
  tx.insert(records.new_appeal_step(draft), AppealStep {
    id: draft.id,
    citation_id: citation.id,
    action,
    day,
    reason,
  })

  Created(Added { id: draft.id })
}

// Only a citation's last step can be withdrawn, so that filings and rulings still alternate.
pub fn check_without_step(edit tx: Tx, before: Viewpoint, after: Viewpoint, id: Int) {
  citation_id = row.required(tx.find<AppealStep>(records.appeal_steps(before), id)).citation_id
  if last_step(edit tx, after, citation_id) is some(last) and last.id > id {
    fail error.conflict("the appeal has a later step", code: "out_of_order")
  }
}
