// Shares a mine's visits among its closer inspections, and says how each of those stands.
import json { Json }
import time { Date }
import ./coverage { Order, Tie }
import ./tally { Visit }
import ./thresholds { Hours }

pub type Status = done | lapsed | overdue | open
pub Status is Json

// The part of a visit that serves one inspection.
pub data Share is Json { visit_id: Int, hours: Hours }

pub data Inspection is Json {
  decision_id: Int,
  due_by: Date,
  hours_due: Hours,
  hours_done: Hours,
  company_ids: List<Int>,
  visits: List<Share>,
  status: Status,
  done_on: Date?,
}

// One mine's inspections on the day `on`, from its ties and its visits up to then. Filling each
// order in turn gives the same shares as handing out each visit in turn.
pub fn inspections(orders: [Order], ties: [Tie], visits: [Visit], on: Date) -> List<Inspection> {
  require every at in 1..orders.size { orders[at - 1].decision_id < orders[at].decision_id }

  var unspent = visits.sorted_by(visit => (visit.day, visit.id)), found = List<Inspection>()
  for order in orders {
    if inspect(order, ties, edit unspent, on) is some(inspection) { found.push(inspection) }
  }

  found
}

// This is none unless the order has covered the mine in time.
fn inspect(order: Order, ties: [Tie], edit unspent: List<Visit>, on: Date) -> Inspection? {
  company_ids = order.covering_companies(ties, min(order.due_by, on))
  if company_ids.is_empty() { return none }

  (shares, done_on) = take_hours(order, ties, edit unspent)
  Inspection {
    decision_id: order.decision_id,
    due_by: order.due_by,
    hours_due: order.hours,
    hours_done: shares.sum(share => share.hours),
    company_ids,
    visits: shares,
    status: status(done_on is not none, order.covers(ties, on), on > order.due_by),
    done_on,
  }
}

table status(is_done: Bool, is_covered: Bool, is_late: Bool) -> Status {
  true  | _     | _     => :done
  false | false | _     => :lapsed
  false | true  | true  => :overdue
  false | true  | false => :open
}

// Takes what the order needs from the visits that can serve it. Returns those shares, and the day
// on which they came to all of its hours.
fn take_hours(order: Order, ties: [Tie], edit unspent: List<Visit>) -> (List<Share>, Date?) {
  var shares = List<Share>(), needed: Hours = order.hours
  for edit visit in unspent {
    if visit.hours == 0 or not can_serve(visit, order, ties) { continue }

    hours = min(visit.hours, needed)
    shares.push(Share { visit_id: visit.id, hours })
    visit.hours -= hours
    needed -= hours
    if needed == 0 { return (shares, visit.day) }
  }

  (shares, none)
}

fn can_serve(visit: Visit, order: Order, ties: [Tie]) -> Bool {
  visit.day > order.decided_on and order.covers(ties, visit.day)
}
