import ./calendar { june }
import ./thresholds { Window }

// Its decision is known by its day, and listed company 10.
fn order(decided: Int, due: Int, hours: Hours) -> Order {
  Order {
    decision_id: decided,
    decided_on: june(decided),
    due_by: june(due),
    hours,
    listed: Set.of([10]),
    released: Map(),
  }
}

fn tie(first: Int, last: Int) -> Tie {
  Tie { company_id: 10, days: Window { first_day: june(first), last_day: june(last) } }
}

fn visit(id: Int, day: Int, hours: Hours) -> Visit {
  Visit { id, mine_id: 1, day: june(day), hours }
}

fn shares(inspection: Inspection) -> List<(Int, Hours)> {
  inspection.visits.map(share => (share.visit_id, share.hours))
}

test "visits go by day and then id, to the earliest decision first, even if it's due later" {
  orders = [order(1, due: 30, hours: 10), order(2, due: 9, hours: 1), order(3, due: 9, hours: 5)]
  visits = [visit(3, day: 7, hours: 2), visit(2, day: 7, hours: 7.25), visit(4, day: 6, hours: 4)]
  found = inspections(orders, [tie(1, 30)], visits, june(10))
  expect shares(found[0]) == [(4, 4), (2, 6)]
  expect shares(found[1]) == [(2, 1)]
  expect shares(found[2]) == [(2, 0.25), (3, 2)]
  expect found.map(inspection => inspection.status) == [:done, :done, :overdue]
  expect found.map(inspection => inspection.done_on) == [june(7), june(7), none]
}

test "an inspection gets no hours while it has lapsed, and can resume after it's due" {
  (orders, ties) = ([order(1, due: 10, hours: 10)], [tie(1, 5), tie(20, 25)])
  visits = [visit(1, day: 1, hours: 9), visit(2, day: 5, hours: 3), visit(3, day: 6, hours: 9)]
  expect inspections(orders, ties, visits, june(19))[0].status == :lapsed
  expect inspections(orders, ties, visits, june(20))[0].status == :overdue

  finished = inspections(orders, ties, visits + [visit(4, day: 25, hours: 9)], june(30))
  expect finished[0].status == :done and shares(finished[0]) == [(2, 3), (4, 7)]
}

test "an order that first covers a mine after it's due takes none of its hours" {
  orders = [order(1, due: 10, hours: 10), order(2, due: 11, hours: 10)]
  found = inspections(orders, [tie(11, 30)], [visit(1, day: 12, hours: 8)], june(30))
  expect found.map(inspection => (inspection.decision_id, inspection.hours_done)) == [(2, 8)]
}
