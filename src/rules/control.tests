fn june(day: Int) -> Date { Date.of(2026, 6, day) else panic("June has that day") }

fn runs(id: Int, operator_id: Int, since: Int) -> OperatorRecord {
  OperatorRecord { id, mine_id: 1, operator_id, since: june(since) }
}

test "a buyer runs the mine from the day of the sale, whatever order the records are in" {
  sale = [runs(1, 20, since: 10), runs(2, 10, since: 5)]
  control = Control(each(copy sale, sale.reversed()))
  expect control.operator_on(1, june(4)) is none
  expect control.operator_on(1, june(9))?.operator_id == 10
  expect control.operator_on(1, june(10))?.operator_id == 20
  expect control.operator_on(2, june(10)) is none
}

test "of two records for one day, the later entry wins" {
  both = [runs(1, 10, since: 5), runs(2, 20, since: 5)]
  expect Control(each(copy both, both.reversed())).operator_on(1, june(5))?.operator_id == 20
}
