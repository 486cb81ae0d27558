import ./calendar { june }

fn runs(id: Int, operator_id: Int, since: Int) -> OperatorRecord {
  OperatorRecord { id, mine_id: 1, operator_id, since: june(since) }
}

test "a buyer runs the mine from the day of the sale, whatever order the records are in" {
  sale = [runs(1, 20, since: 10), runs(2, 10, since: 5)]
  control = Control(each(copy sale, sale.reversed()), [])
  expect control.operator_on(1, june(4)) is none
  expect control.operator_on(1, june(9))?.operator_id == 10
  expect control.operator_on(1, june(10))?.operator_id == 20
  expect control.operator_on(2, june(10)) is none
}

test "of two records for one day, the later entry wins" {
  both = [runs(1, 10, since: 5), runs(2, 20, since: 5)]
  expect Control(each(copy both, both.reversed()), []).operator_on(1, june(5))?.operator_id == 20
}

fn owned(id: Int, company_id: Int, parent_ids: [Int], since: Int) -> ParentRecord {
  ParentRecord { id, company_id, parent_ids, since: june(since) }
}

test "a parent of both partners in a joint venture is listed once" {
  control = Control(
    [runs(1, 10, since: 1)],
    [
      owned(2, 10, [20, 30], since: 1),
      owned(3, 20, [40], since: 1),
      owned(4, 30, [40], since: 1),
      owned(5, 10, [], since: 20),
    ],
  )

  expect control.controllers_on(1, june(19))
    == Controllers { operator_id: 10, parent_ids: [20, 30, 40] }
  expect control.controllers_on(1, june(20)) == Controllers { operator_id: 10, parent_ids: [] }
}

test "two companies may own each other in turn, but not at once" {
  in_turn = [owned(1, 10, [20], since: 1), owned(2, 10, [], since: 9), owned(3, 20, [10], since: 9)]
  expect not Control([], in_turn).ever_owns_itself(20)
  expect Control([], [owned(1, 10, [20], since: 9), owned(2, 20, [10], since: 1)])
    .ever_owns_itself(20)
  expect Control([], [owned(1, 10, [10], since: 1)]).ever_owns_itself(10)
}
