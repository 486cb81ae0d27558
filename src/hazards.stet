// Each citation is a hazard until an inspector records its fix, whatever becomes of an appeal.
// Unlike the violation, the hazard goes with the mine.
import error
import json { Json }
import time { Date }
import server/db { Page, Tx }
import server/http { Created }
import server/verbs { Verbs }
import ./access { Router, Writer }
import ./citations
import ./fields { Added, Day, Paging }
import ./ledger { Viewpoint }
import ./ownership
import ./records
import ./register
import ./rules/coverage { Hazard }
import ./rules/liability { Case, Fix }

pub fn add_routes(edit router: Router) {
  router.change("POST /citations/:id/fix", add_fix)
  router.query("GET /mines/:id/hazards", list_for_mine)
  router.query("GET /companies/:id/hazards", list_for_company)
}

// The fix of each of these citations that had one by the viewpoint's day.
pub fn fixes_of(edit tx: Tx, view: Viewpoint, citation_ids: [Int]) -> Map<Int, Fix> {
  fixes = tx.all<Fix>(
    "select * from {records.fixes(view)} where citation_id = any({citation_ids}) and day <= {view.on}"
  )
  Map.of(fixes, fix => (fix.citation_id, fix))
}

// The hazards at these mines, apart from those that were fixed before `first_day`.
pub fn open_since(edit tx: Tx, view: Viewpoint, first_day: Date, mine_ids: [Int]) -> List<Hazard> {
  tx.all<Hazard>("""
    select mine_id, occurred_on, issued_on, fix.day as fixed_on
    from {citations.issued(view)} left join {records.fixes(view)} on fix.citation_id = citation.id
    where mine_id = any({mine_ids}) and (fix.day is null or fix.day >= {first_day})
    """)
}

data NewFix is Json { day: Day }

fn add_fix(caller: Writer, edit tx: Tx, id: Int, new: NewFix) -> Created<Added> {
  draft = ledger.begin(edit tx, caller, :fix)
  citation = citations.citation(edit tx, draft.view, id)
  draft.refuse_future(new.day)
  if new.day < citation.occurred_on {
    fail error.conflict("that's before the violation", code: "out_of_order")
  }

  fixes = records.fixes(draft.view).where("citation_id = {citation.id}")
  ledger.refuse_if_any(edit tx, fixes, "the hazard has already been fixed", code: "already_fixed")

  tx.insert(records.new_fix(draft), Fix { id: draft.id, citation_id: citation.id, day: new.day })
  Created(Added { id: draft.id })
}

fn list_for_mine(view: Viewpoint, edit tx: Tx, id: Int, paging: Paging) -> Page<Case> {
  mine = register.mine(edit tx, view, id)
  unfixed_at(edit tx, view, [mine.id], paging)
}

// The hazards at the mines that the company runs, itself or through its subsidiaries.
fn list_for_company(view: Viewpoint, edit tx: Tx, id: Int, paging: Paging) -> Page<Case> {
  company = register.company(edit tx, view, id)
  candidates = ownership.mines_ever_under(edit tx, view, [company.id])
  control = ownership.control_of(edit tx, view, candidates)
  unfixed_at(edit tx, view, control.mines_under(company.id, view.on), paging)
}

fn unfixed_at(edit tx: Tx, view: Viewpoint, mine_ids: [Int], paging: Paging) -> Page<Case> {
  rows = citations.issued(view).where("""
    mine_id = any({mine_ids}) and not exists (
      select 1 from {records.fixes(view)} where fix.citation_id = citation.id and fix.day <= {view.on})
    """)
  citations.page_of_cases(edit tx, view, rows, paging)
}
