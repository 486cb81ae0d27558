// Registry staff record who runs each mine, and who owns each company.
import error
import json { Json }
import time { Date }
import server/db { Page, Tx }
import server/http { Created }
import server/row
import server/verbs { Verbs }
import ./access { Router, Writer }
import ./fields { Added, Day, Paging }
import ./ledger { Viewpoint }
import ./records
import ./register
import ./rules/control { Control, Controllers, OperatorRecord, ParentRecord }

pub fn add_routes(edit router: Router) {
  router.change("POST /mines/:id/operators", add_operator)
  router.query("GET /mines/:id/operators", list_operators)
  router.query("GET /mines/:id/control", show_control)
  router.change("POST /companies/:id/parents", add_parents)
  router.query("GET /companies/:id/parents", list_parents)
}

// Fails with 409 if the mine had no operator on that day.
pub fn controllers(edit tx: Tx, view: Viewpoint, mine_id: Int, day: Date) -> Controllers {
  control_of(edit tx, view, [mine_id]).controllers_on(mine_id, day)
    else fail error.conflict("the mine has no operator on record for that day", code: "no_operator")
}

// Who has controlled these mines, on any day.
pub fn control_of(edit tx: Tx, view: Viewpoint, mine_ids: [Int]) -> Control {
  operators = tx.all<OperatorRecord>(
    "select * from {records.operators(view)} where mine_id = any({mine_ids})"
  )
  Control(operators, parents_above(edit tx, view, operators.map(record => record.operator_id)))
}

// The records of these companies, and of any that has ever been above one of them.
fn parents_above(edit tx: Tx, view: Viewpoint, company_ids: [Int]) -> List<ParentRecord> {
  parents = records.parents(view)
  tx.all<ParentRecord>("""
    with recursive above (id) as (
      select unnest({company_ids}::bigint[])
      union
      select unnest(parent_record.parent_ids) from {parents} join above on above.id = parent_record.company_id)
    select * from {parents} where parent_record.company_id in (select above.id from above)
    """)
}

// Every mine that these companies may have controlled. This ignores dates, so it may find too many.
pub fn mines_ever_under(edit tx: Tx, view: Viewpoint, company_ids: [Int]) -> List<Int> {
  tx.all<Int>("""
    with recursive
      link as (select company_id, unnest(parent_ids) as parent_id from {records.parents(view)}),
      below (id) as (
        select unnest({company_ids}::bigint[])
        union
        select link.company_id from link join below on below.id = link.parent_id)
    select distinct mine_id from {records.operators(view)} where operator_id in (select below.id from below)
    """)
}

// ## Operators

data NewOperator is Json { operator_id: Int, since: Day }

// `since` may be in the past, for a sale that's reported late, or in the future.
fn add_operator(caller: Writer, edit tx: Tx, id: Int, new: NewOperator) -> Created<Added> {
  draft = ledger.begin(edit tx, caller, :operator)
  mine = register.mine(edit tx, draft.view, id)
  operator = register.company(edit tx, draft.view, new.operator_id)
  tx.insert(records.new_operator(draft), OperatorRecord {
    id: draft.id,
    mine_id: mine.id,
    operator_id: operator.id,
    since: new.since,
  })

  Created(Added { id: draft.id })
}

fn list_operators(view: Viewpoint, edit tx: Tx, id: Int, paging: Paging) -> Page<OperatorRecord> {
  mine = register.mine(edit tx, view, id)
  tx.page<OperatorRecord>(
    records.operators(view).where("mine_id = {mine.id}"),
    "since, id",
    paging.page(),
  )
}

fn show_control(view: Viewpoint, edit tx: Tx, id: Int) -> Controllers {
  mine = register.mine(edit tx, view, id)
  controllers(edit tx, view, mine.id, view.on)
}

// Refuses to withdraw a record if that leaves a visit or a violation with no operator. A mine that
// has had an operator always has one, so only the earliest can be left out.
pub fn check_without_operator(edit tx: Tx, before: Viewpoint, after: Viewpoint, id: Int) {
  mine_id = row.required(tx.find<OperatorRecord>(records.operators(before), id)).mine_id
  earliest = tx.one<Date>("""
    select day from {records.visits(after)} where mine_id = {mine_id}
    union all select occurred_on from {records.citations(after)} where mine_id = {mine_id}
    order by 1 limit 1
    """)
  if earliest is some(day) { _ = controllers(edit tx, after, mine_id, day) }
}

// ## Parents

type ParentIds = List<Int> where it.size <= 100
data NewParents is Json { parent_ids: ParentIds, since: Day }

fn add_parents(caller: Writer, edit tx: Tx, id: Int, new: NewParents) -> Created<Added> {
  draft = ledger.begin(edit tx, caller, :parents)
  company = register.company(edit tx, draft.view, id)
  parent_ids = Set.of(new.parent_ids).keys().sorted()
  for parent_id in parent_ids { _ = register.company(edit tx, draft.view, parent_id) }

  tx.insert(records.new_parents(draft), ParentRecord {
    id: draft.id,
    company_id: company.id,
    parent_ids,
    since: new.since,
  })

  refuse_loop(edit tx, draft.view, company.id)
  Created(Added { id: draft.id })
}

// Withdrawing a record lets the one before it run on, which may close a loop.
pub fn check_without_parents(edit tx: Tx, before: Viewpoint, after: Viewpoint, id: Int) {
  company_id = row.required(tx.find<ParentRecord>(records.parents(before), id)).company_id
  refuse_loop(edit tx, after, company_id)
}

// Call this after changing the company's records.
fn refuse_loop(edit tx: Tx, view: Viewpoint, company_id: Int) {
  if Control([], parents_above(edit tx, view, [company_id])).ever_owns_itself(company_id) {
    fail error.conflict("the company would own itself on some day", code: "ownership_loop")
  }
}

fn list_parents(view: Viewpoint, edit tx: Tx, id: Int, paging: Paging) -> Page<ParentRecord> {
  company = register.company(edit tx, view, id)
  tx.page<ParentRecord>(
    records.parents(view).where("company_id = {company.id}"),
    "since, id",
    paging.page(),
  )
}
