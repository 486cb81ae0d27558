// The closer inspections that orders call for. Like repeat status, they're worked out whenever
// they're asked for, so they follow late sales and withdrawals at once.
import error
import format { Flat }
import json { Json }
import time { Date }
import server/db { Page, Tx }
import server/http
import server/verbs { Verbs }
import ./access { Router }
import ./database
import ./fields { Paging }
import ./hazards
import ./ledger { Viewpoint }
import ./orders
import ./ownership
import ./records
import ./register { Registration }
import ./rules/coverage { Order }
import ./rules/progress { Inspection, Status }
import ./rules/thresholds { Window }
import ./visits { visits_during }

pub fn add_routes(edit router: Router) { router.query("GET /inspections", list_inspections) }

data Item is Json { inspection: Flat<Inspection>, mine: Registration, operator_id: Int }

data Filter {
  status: Status? = none,
  decision_id: Int? = none,
  mine_id: Int? = none,
  company_id: Int? = none,
}

Filter is http.Query { null_is_none = false }

fn Filter.matches(self, item: Item) -> Bool {
  inspection = item.inspection.value
  if @status is some(status) and inspection.status != status { return false }
  if @decision_id is some(id) and inspection.decision_id != id { return false }
  if @mine_id is some(id) and item.mine.id != id { return false }
  if @company_id is some(id) and not inspection.company_ids.has(id) { return false }
  true
}

// The mines that may have a matching inspection. A filter can spare us other mines, but not other
// orders, since those share a mine's visits.
fn candidate_mines(edit tx: Tx, view: Viewpoint, in_force: [Order], filter: Filter) -> List<Int> {
  if filter.mine_id is some(id) { return [id] }
  if filter.company_id is some(id) { return ownership.mines_ever_under(edit tx, view, [id]) }
  ownership.mines_ever_under(edit tx, view, in_force.flat_map(order => order.listed.keys()))
}

fn list_inspections(view: Viewpoint, edit tx: Tx, filter: Filter, paging: Paging) -> Page<Item> {
  wanted = paging.page()
  after = wanted.after.map(cursor => Place.read(cursor) else fail bad_cursor())

  database.plan_afresh(edit tx)
  in_force = orders.in_force(edit tx, view)
  items = items_at(edit tx, view, in_force, candidate_mines(edit tx, view, in_force, filter))
    .filter(item => filter.matches(item))
    .filter(item => after is none or after is some(place) and item.place() > place)
    .sorted_by(item => item.place())

  Page {
    items: items.first_items(wanted.limit),
    next: if items.size > wanted.limit { items[wanted.limit - 1].place().cursor() } else { none },
  }
}

// Every inspection of these mines.
fn items_at(edit tx: Tx, view: Viewpoint, in_force: [Order], mine_ids: [Int]) -> List<Item> {
  first_day = in_force.map(order => order.decided_on).min() else return []
  window = Window { first_day, last_day: view.on }
  control = ownership.control_of(edit tx, view, mine_ids)
  visited = visits_during(edit tx, view, window, mine_ids).group_by(visit => visit.mine_id)
  cited = hazards.open_since(edit tx, view, first_day, mine_ids).group_by(hazard => hazard.mine_id)

  var items = List<Item>()
  for mine in tx.all<Registration>(
    "select * from {records.mines(view)} where id = any({mine_ids})"
  ) {
    // No order covers a mine that has yet to have an operator.
    operator_id = (control.operator_on(mine.id, view.on) else continue).operator_id
    ties = coverage.ties_to(control, mine.id, cited.get(mine.id) else [], window)
    for inspection in progress.inspections(in_force, ties, visited.get(mine.id) else [], view.on) {
      items.push(Item { inspection: Flat(inspection), mine, operator_id })
    }
  }

  items
}

// ## Pages

// Where an item comes in the list.
data Place { due_by: Date, decision_id: Int, mine_id: Int }
Place is Ordered

fn Item.place(self) -> Place {
  inspection = @inspection.value
  Place { due_by: inspection.due_by, decision_id: inspection.decision_id, mine_id: @mine.id }
}

fn Place.cursor(self) -> Text { "{@due_by}_{@decision_id}_{@mine_id}" }

fn Place.read(cursor: Str) -> Place? {
  [due_by, decision_id, mine_id] = cursor.split('_').list() else return none
  Place {
    due_by: try Date.parse(due_by),
    decision_id: try decision_id.to_int(),
    mine_id: try mine_id.to_int(),
  }
}

fn bad_cursor() -> error.Error {
  error.bad_request("after has to be the value of next from an earlier page in this order")
}
