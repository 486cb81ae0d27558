import ./calendar { june }
import ./control { OperatorRecord, ParentRecord }

// Company 10 runs mine 1 from the 2nd, and sells it to 20 on the 15th. 30 is 20's parent, and is
// itself under 40 from the 20th to the 24th.
fn ties_with(hazards: [Hazard]) -> List<Tie> {
  control = Control(
    [
      OperatorRecord { id: 1, mine_id: 1, operator_id: 10, since: june(2) },
      OperatorRecord { id: 2, mine_id: 1, operator_id: 20, since: june(15) },
    ],
    [
      ParentRecord { id: 3, company_id: 20, parent_ids: [30], since: june(1) },
      ParentRecord { id: 4, company_id: 30, parent_ids: [40], since: june(20) },
      ParentRecord { id: 5, company_id: 30, parent_ids: [], since: june(25) },
    ],
  )

  ties_to(control, 1, hazards, Window { first_day: june(1), last_day: june(30) })
}

// An order whose decision was on the 5th.
fn order_for(listed: [Int], released: [(Int, Date)] = []) -> Order {
  Order {
    decision_id: 9,
    decided_on: june(5),
    due_by: june(30),
    hours: 10,
    listed: Set.of(listed),
    released: Map.of_pairs(released),
  }
}

fn covered_days(order: Order, hazards: [Hazard] = []) -> List<Date> {
  days(1, 30).filter(day => order.covers(ties_with(hazards), day))
}

fn days(first: Int, last: Int) -> List<Date> { june(first).through(june(last)) }

fn hazard(occurred: Int, issued: Int, fixed: Int? = none) -> Hazard {
  Hazard {
    mine_id: 1,
    occurred_on: june(occurred),
    issued_on: june(issued),
    fixed_on: fixed.map(day => june(day)),
  }
}

test "an order covers a mine while an unreleased company is over it, however far above" {
  expect covered_days(order_for([10])) == days(5, 14)
  expect covered_days(order_for([40])) == days(20, 24)
  expect covered_days(order_for([10, 30], released: [(10, june(8))])) == days(5, 7) + days(15, 30)
}

test "a seller's hazard keeps the mine covered from its citation to its fix" {
  seller = order_for([10])
  expect covered_days(seller, [hazard(3, 3)]) == days(5, 30)
  expect covered_days(seller, [hazard(3, 3, fixed: 18)]) == days(5, 18)
  expect covered_days(seller, [hazard(14, 22, fixed: 23)]) == days(5, 14) + days(22, 23)
  expect covered_days(seller, [hazard(14, 22, fixed: 21)]) == days(5, 14)
  expect covered_days(seller, [hazard(15, 15)]) == days(5, 14)
}

test "a company leads to a mine only if it did so before its release" {
  (all, ties) = ([40, 30, 20, 10], ties_with([]))
  expect order_for(all).covering_companies(ties, june(4)) == []
  expect order_for(all).covering_companies(ties, june(19)) == [10, 20, 30]
  expect order_for(all).covering_companies(ties, june(20)) == [10, 20, 30, 40]

  released = [(10, june(5)), (20, june(15)), (30, june(16))]
  expect order_for(all, released).covering_companies(ties, june(30)) == [30, 40]
}
