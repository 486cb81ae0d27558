// Inspectors enter their visits. A mine may have several on one day, but an inspector can't enter
// the same one twice.
import json { Json }
import server/db { Page, Tx }
import server/http { Created }
import server/verbs { Verbs }
import ./access { Router, Writer }
import ./fields { Added, Day, HoursAtMine, Paging }
import ./ledger { Viewpoint }
import ./ownership
import ./records
import ./register
import ./rules/tally { Visit }
import ./rules/thresholds { Window }

pub fn add_routes(edit router: Router) {
  router.change("POST /mines/:id/visits", add_visit)
  router.query("GET /mines/:id/visits", list_visits)
}

pub fn visits_during(edit tx: Tx, view: Viewpoint, window: Window, mine_ids: [Int]) -> List<Visit> {
  tx.all<Visit>("""
    select * from {records.visits(view)}
    where mine_id = any({mine_ids}) and day between {window.first_day} and {window.last_day}
    order by id
    """)
}

data NewVisit is Json { day: Day, hours: HoursAtMine }

fn add_visit(caller: Writer, edit tx: Tx, id: Int, new: NewVisit) -> Created<Added> {
  draft = ledger.begin(edit tx, caller, :visit)
  mine = register.mine(edit tx, draft.view, id)
  draft.refuse_future(new.day)
  _ = ownership.controllers(edit tx, draft.view, mine.id, new.day)

  copies = records.visits(draft.view).where("""
    mine_id = {mine.id} and day = {new.day} and hours = {new.hours} and exists (
      select 1 from {ledger.entries(draft.view)} where entry.id = visit.id and entry.account_id = {caller.account_id})
    """)
  ledger.refuse_if_any(
    edit tx,
    copies,
    "you have already entered that visit",
    code: "already_entered",
  )

  tx.insert(records.new_visit(draft), Visit {
    id: draft.id,
    mine_id: mine.id,
    day: new.day,
    hours: new.hours,
  })

  Created(Added { id: draft.id })
}

fn list_visits(view: Viewpoint, edit tx: Tx, id: Int, paging: Paging) -> Page<Visit> {
  mine = register.mine(edit tx, view, id)
  rows = records.visits(view).where("mine_id = {mine.id} and day <= {view.on}")
  tx.page<Visit>(rows, "day, id", paging.page())
}
