// Shares a mine's visits among its closer inspections, and says how each of those stands.
import json { Json }
import time { Date }
import ./coverage { Order, Tie }
import ./tally { Visit }
import ./thresholds { Hours }

pub type Status = done | lapsed | overdue | open
pub Status is Json

// The part of a visit that serves one inspection.
pub data Share is Json { visit_id: Int, hours: Hours }

pub data Inspection is Json {
  decision_id: Int,
  due_by: Date,
  hours_due: Hours,
  hours_done: Hours,
  company_ids: List<Int>,
  visits: List<Share>,
  status: Status,
  done_on: Date?,
}

// How much of one visit these hold, in hundredths of an hour.
spec fn hours_in(visits: [Visit], visit_id: Int) -> Int {
  visits.sum(visit => if visit.id == visit_id { visit.hours.units } else { 0 })
}

spec fn share_of(shares: [Share], visit_id: Int) -> Int {
  shares.sum(share => if share.visit_id == visit_id { share.hours.units } else { 0 })
}

spec fn Inspection.has_no_more_than_its_due(self) -> Bool {
  @hours_done <= @hours_due
    and @hours_done.units == @visits.sum(share => share.hours.units)
    and every share in @visits { share.hours > 0 }
}

// All but the hours that it got, which depend on the other orders.
spec fn Inspection.follows(self, order: Order, ties: [Tie], on: Date) -> Bool {
  @decision_id == order.decision_id
    and @due_by == order.due_by
    and @hours_due == order.hours
    and (@status == :done) == (@hours_done == order.hours)
    and (@status == :done) == (@done_on is not none)
    and (@status == :done
      or @status
        == if not order.covers(ties, on) {
          :lapsed
        } else if on > order.due_by {
          :overdue
        } else {
          :open
        })
}

// One mine's inspections on the day `on`, from its ties and its visits up to then. Filling each
// order in turn gives the same shares as handing out each visit in turn.
pub fn inspections(orders: [Order], ties: [Tie], visits: [Visit], on: Date) -> List<Inspection> {
  require every at in 1..orders.size { orders[at - 1].decision_id < orders[at].decision_id }
  require every order in orders { order.hours > 0 }
  require every visit in visits { visit.hours >= 0 }

  // No hour of a visit serves two inspections.
  claim every id: Int {
    result.sum(inspection => share_of(inspection.visits, id)) <= hours_in(visits, id)
  }

  claim every inspection in result { inspection.has_no_more_than_its_due() }

  // An order has one inspection if any companies led it to the mine in time, and otherwise none.
  claim every order in orders {
    result.count(inspection => inspection.decision_id == order.decision_id)
      == if order.covering_companies(ties, min(order.due_by, on)).is_empty() { 0 } else { 1 }
  }

  claim every inspection in result {
    any order in orders { inspection.follows(order, ties, on) }
  }

  var unspent = visits.sorted_by(visit => (visit.day, visit.id)), found = List<Inspection>()
  for at, order in orders {
    invariant every id: Int {
      found.sum(inspection => share_of(inspection.visits, id)) + hours_in(unspent, id)
        == hours_in(visits, id)
    }

    invariant every inspection in found {
      any done in orders[..at] { inspection.follows(done, ties, on) }
    }

    invariant every done in orders[..at] {
      found.count(inspection => inspection.decision_id == done.decision_id)
        == if done.covering_companies(ties, min(done.due_by, on)).is_empty() { 0 } else { 1 }
    }

    // The decisions' ids rise, so this order has no inspection yet, and adds to no other's count.
    prove every done in orders[..at] { done.decision_id < order.decision_id }
    prove every inspection in found { inspection.decision_id < order.decision_id }
    if inspect(order, ties, edit unspent, on) is some(inspection) { found.push(inspection) }
  }

  found
}

// This is none unless the order has covered the mine in time.
fn inspect(order: Order, ties: [Tie], edit unspent: List<Visit>, on: Date) -> Inspection? {
  proved require order.hours > 0, every visit in unspent { visit.hours >= 0 }
  claim every visit in unspent { visit.hours >= 0 }
  claim (result is none) == order.covering_companies(ties, min(order.due_by, on)).is_empty()
  claim if result is some(made) {
    made.follows(order, ties, on) and made.has_no_more_than_its_due()
  } else {
    unspent == old unspent
  }

  claim every id: Int {
    if result is some(made) {
      share_of(made.visits, id) + hours_in(unspent, id) == hours_in(old unspent, id)
    }
  }

  company_ids = order.covering_companies(ties, min(order.due_by, on))
  if company_ids.is_empty() { return none }

  (shares, done_on) = take_hours(order, ties, edit unspent)
  Inspection {
    decision_id: order.decision_id,
    due_by: order.due_by,
    hours_due: order.hours,
    hours_done: shares.sum(share => share.hours),
    company_ids,
    visits: shares,
    status: status(done_on is not none, order.covers(ties, on), on > order.due_by),
    done_on,
  }
}

table status(is_done: Bool, is_covered: Bool, is_late: Bool) -> Status {
  true  | _     | _     => :done
  false | false | _     => :lapsed
  false | true  | true  => :overdue
  false | true  | false => :open
}

// Takes what the order needs from the visits that can serve it. Returns those shares, and the day
// on which they came to all of its hours.
fn take_hours(order: Order, ties: [Tie], edit unspent: List<Visit>) -> (List<Share>, Date?) {
  proved require order.hours > 0, every visit in unspent { visit.hours >= 0 }
  claim every visit in unspent { visit.hours >= 0 }
  claim every id: Int {
    share_of(result.0, id) + hours_in(unspent, id) == hours_in(old unspent, id)
  }

  claim every share in result.0 { share.hours > 0 }
  claim result.0.sum(share => share.hours.units) <= order.hours.units
  claim (result.1 is not none) == (result.0.sum(share => share.hours.units) == order.hours.units)

  var shares = List<Share>(), needed: Hours = order.hours
  for edit visit in unspent {
    if visit.hours == 0 or not can_serve(visit, order, ties) { continue }

    hours = min(visit.hours, needed)
    shares.push(Share { visit_id: visit.id, hours })
    visit.hours -= hours
    needed -= hours
    if needed == 0 { return (shares, visit.day) }
  }

  (shares, none)
}

fn can_serve(visit: Visit, order: Order, ties: [Tie]) -> Bool {
  visit.day > order.decided_on and order.covers(ties, visit.day)
}
