// A supervisor sets the inspectorate's thresholds. The service has none of its own.
import error
import json { Json }
import time { Date }
import server/db { Page, Tx }
import server/http { Created }
import server/verbs { Verbs }
import ./access { Router, Writer }
import ./fields { Added, Day, Paging }
import ./ledger { Viewpoint }
import ./records
import ./rules/dated
import ./rules/thresholds { AppealDays, CountBy, MinViolations, Policy, Rate, WindowDays }

pub fn add_routes(edit router: Router) {
  router.change("POST /policies", add_policy)
  router.query("GET /policies", list_policies)
  router.query("GET /policy", show_policy)
}

data NewPolicy is Json {
  since: Day,
  window_days: WindowDays,
  min_violations: MinViolations,
  min_per_100_hours: Rate,
  appeal_days: AppealDays,
  count_by: CountBy = :final_day,
}

fn add_policy(caller: Writer, edit tx: Tx, new: NewPolicy) -> Created<Added> {
  draft = ledger.begin(edit tx, caller, :policy)
  NewPolicy { since, window_days, min_violations, min_per_100_hours, appeal_days, count_by } = new
  tx.insert(records.new_policy(draft), Policy {
    id: draft.id,
    since,
    window_days,
    min_violations,
    min_per_100_hours,
    appeal_days,
    count_by,
  })

  Created(Added { id: draft.id })
}

fn list_policies(view: Viewpoint, edit tx: Tx, paging: Paging) -> Page<Policy> {
  tx.page<Policy>(records.policies(view), "since, id", paging.page())
}

fn show_policy(view: Viewpoint, edit tx: Tx) -> Policy { policy_on(edit tx, view, view.on) }

pub fn policy_on(edit tx: Tx, view: Viewpoint, day: Date) -> Policy {
  in_force(edit tx, view, day)
    else fail error.conflict("no thresholds are in force on that day", code: "no_policy")
}

pub fn in_force(edit tx: Tx, view: Viewpoint, day: Date) -> Policy? {
  dated.in_force(tx.all<Policy>("select * from {records.policies(view)}"), day)
}
