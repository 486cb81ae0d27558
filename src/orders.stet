// A supervisor follows a decision with an order to inspect its companies' mines more closely.
import error
import json { Json }
import sql { Row }
import time { Date }
import server/db { Tx }
import server/http { Created }
import server/verbs { Verbs }
import ./access { Router, Writer }
import ./decisions
import ./fields { Added, Day }
import ./ledger
import ./records
import ./rules/thresholds { Hours }
import ./visits { VisitHours }

pub fn add_routes(edit router: Router) { router.change("POST /decisions/:id/order", add_order) }

data NewOrder is Json { hours: VisitHours, due_by: Day }
data OrderRecord is Row { id: Int, decision_id: Int, hours: Hours, due_by: Date }

fn add_order(caller: Writer, edit tx: Tx, id: Int, new: NewOrder) -> Created<Added> {
  draft = ledger.begin(edit tx, caller, :order)
  decision = decisions.find(edit tx, draft.view, id)
  if new.due_by <= decision.day {
    fail error.conflict("`due_by` isn't after the decision's day", code: "out_of_order")
  }

  // A withdrawn order keeps its row, so no index can check this. The ledger's lock keeps it true.
  if tx.one<Int>("select id from {records.orders(draft.view)} where decision_id = {decision.id}")
      is not none {
    fail error.conflict("the decision already has an order", code: "already_ordered")
  }

  tx.insert(records.new_order(draft), OrderRecord {
    id: draft.id,
    decision_id: decision.id,
    hours: new.hours,
    due_by: new.due_by,
  })

  Created(Added { id: draft.id })
}
