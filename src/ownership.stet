// Registry staff record who runs each mine.
import error
import json { Json }
import server/db { Page, Tx }
import server/http { Created, SignedIn }
import server/verbs { Verbs }
import ./fields { Added, Day, Paging }
import ./ledger { Viewpoint }
import ./records
import ./register
import ./rules/control { Control, OperatorRecord }

pub fn add_routes(edit router: http.Router<Text>) {
  router.change("POST /mines/:id/operators", add_operator)
  router.query("GET /mines/:id/operators", list_operators)
  router.query("GET /mines/:id/control", show_control)
}

// Who has controlled these mines, on any day.
pub fn control_of(edit tx: Tx, view: Viewpoint, mine_ids: [Int]) -> Control {
  Control(
    tx.all<OperatorRecord>(
      "select * from {records.operators(view)} where mine_id = any({mine_ids})"
    )
  )
}

data NewOperator is Json { operator_id: Int, since: Day }

// `since` may be in the past, for a sale that's reported late, or in the future.
fn add_operator(caller: SignedIn<Text>, edit tx: Tx, id: Int, new: NewOperator) -> Created<Added> {
  draft = ledger.begin(edit tx, caller, :operator)
  mine = register.mine(edit tx, draft.view, id)
  operator = register.company(edit tx, draft.view, new.operator_id)
  tx.insert(records.new_operator(draft), OperatorRecord {
    id: draft.id,
    mine_id: mine.id,
    operator_id: operator.id,
    since: new.since,
  })

  Created(Added { id: draft.id })
}

fn list_operators(view: Viewpoint, edit tx: Tx, id: Int, paging: Paging) -> Page<OperatorRecord> {
  mine = register.mine(edit tx, view, id)
  tx.page<OperatorRecord>(
    records.operators(view).where("mine_id = {mine.id}"),
    "since, id",
    paging.page(),
  )
}

fn show_control(view: Viewpoint, edit tx: Tx, id: Int) -> OperatorRecord {
  mine = register.mine(edit tx, view, id)
  control_of(edit tx, view, [mine.id]).operator_on(mine.id, view.on) else fail no_operator()
}

pub fn no_operator() -> error.Error {
  error.conflict("the mine has no operator on record for that day", code: "no_operator")
}
