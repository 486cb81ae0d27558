// A supervisor follows a decision with an order to inspect its companies' mines more closely, and
// may release a company from the decision once it's off the list.
import error
import json { Json }
import sql { Row }
import time { Date }
import server/db { Page, Tx }
import server/http { Created }
import server/verbs { Verbs }
import ./access { Router, Writer }
import ./decisions
import ./fields { Added, Day, HoursAtMine, Paging, Prose }
import ./ledger { Viewpoint }
import ./policies
import ./records
import ./rules/coverage { Order }
import ./rules/thresholds { Hours }
import ./tallies

pub fn add_routes(edit router: Router) {
  router.change("POST /decisions/:id/order", add_order)
  router.query("GET /decisions/:id/order", show_order)
  router.change("POST /decisions/:id/releases", add_release)
  router.query("GET /decisions/:id/releases", list_releases)
}

// The standing orders whose decisions had been made by the viewpoint's day, earliest decision
// first.
pub fn in_force(edit tx: Tx, view: Viewpoint) -> List<Order> {
  var orders = List<Order>()
  for record in tx.all<OrderRecord>("select * from {records.orders(view)} order by decision_id") {
    decision = decisions.find(edit tx, view, record.decision_id)
    if decision.day > view.on { continue }

    listed = decisions.listed_by(edit tx, view, decision)
    releases = tx.all<Release>(
      "select company_id, since from {records.releases(view)} where decision_id = {decision.id}"
    )
    orders.push(Order {
      decision_id: decision.id,
      decided_on: decision.day,
      due_by: record.due_by,
      hours: record.hours,
      listed: Set.of(listed.map(standing => standing.company_id)),
      released: Map.of(releases, release => (release.company_id, release.since)),
    })
  }

  orders
}

// ## Orders

data NewOrder is Json { hours: HoursAtMine, due_by: Day }
data OrderRecord is Row { id: Int, decision_id: Int, hours: Hours, due_by: Date }

fn add_order(caller: Writer, edit tx: Tx, id: Int, new: NewOrder) -> Created<Added> {
  draft = ledger.begin(edit tx, caller, :order)
  decision = decisions.find(edit tx, draft.view, id)
  if new.due_by <= decision.day {
    fail error.conflict("`due_by` isn't after the decision's day", code: "out_of_order")
  }

  orders = records.orders(draft.view).where("decision_id = {decision.id}")
  ledger.refuse_if_any(
    edit tx,
    orders,
    "the decision already has an order",
    code: "already_ordered",
  )

  tx.insert(records.new_order(draft), OrderRecord {
    id: draft.id,
    decision_id: decision.id,
    hours: new.hours,
    due_by: new.due_by,
  })

  Created(Added { id: draft.id })
}

data ShownOrder is Json, Row { id: Int, hours: Hours, due_by: Date }

fn show_order(view: Viewpoint, edit tx: Tx, id: Int) -> ShownOrder {
  decision = decisions.find(edit tx, view, id)
  tx.one<ShownOrder>(
    "select id, hours, due_by from {records.orders(view)} where decision_id = {decision.id}"
  ) else fail error.not_found("decision {id} has no order")
}

// ## Releases

data NewRelease is Json { company_id: Int, reason: Prose }
data Release is Row { company_id: Int, since: Date }
data ReleaseRecord is Row { id: Int, decision_id: Int, release: Release, reason: Text }

fn add_release(caller: Writer, edit tx: Tx, id: Int, new: NewRelease) -> Created<Added> {
  draft = ledger.begin(edit tx, caller, :release)
  decision = decisions.find(edit tx, draft.view, id)
  NewRelease { company_id, reason } = new
  listed = decisions.listed_by(edit tx, draft.view, decision)
  if not listed.any(standing => standing.company_id == company_id) {
    fail error.conflict("the decision didn't list that company", code: "not_listed")
  }

  releases =
    records.releases(draft.view).where("decision_id = {decision.id} and company_id = {company_id}")
  ledger.refuse_if_any(
    edit tx,
    releases,
    "the company has already been released",
    code: "already_released",
  )

  policy = policies.policy_on(edit tx, draft.view, draft.view.on)
  if tallies.listed_among(edit tx, draft.view, policy, [company_id]).has(company_id) {
    fail error.conflict("the company is on today's list", code: "still_listed")
  }

  tx.insert(records.new_release(draft), ReleaseRecord {
    id: draft.id,
    decision_id: decision.id,
    release: Release { company_id, since: draft.view.on },
    reason,
  })

  Created(Added { id: draft.id })
}

// `listed` is for the day that's asked about, so it shows a release that has outlasted its reason.
data ShownRelease is Json { id: Int, company_id: Int, since: Date, reason: Text, listed: Bool }

fn list_releases(view: Viewpoint, edit tx: Tx, id: Int, paging: Paging) -> Page<ShownRelease> {
  decision = decisions.find(edit tx, view, id)
  rows = records.releases(view).where("decision_id = {decision.id} and since <= {view.on}")
  page = tx.page<ReleaseRecord>(rows, "id", paging.page())

  company_ids = page.items.map(record => record.release.company_id)
  listed: List<Int> = if policies.in_force(edit tx, view, view.on) is some(policy) {
    tallies.listed_among(edit tx, view, policy, company_ids)
  } else {
    []
  }

  items = page.items.map(record => ShownRelease {
    id: record.id,
    company_id: record.release.company_id,
    since: record.release.since,
    reason: record.reason,
    listed: listed.has(record.release.company_id),
  })

  Page { items, next: page.next }
}
