// Who controlled a mine on a given day.
import json { Json }
import sql { Row }
import time { Date }
import ./dated { Dated }

// From the start of the day `since`, this company runs the mine.
pub data OperatorRecord is Json, Row { id: Int, mine_id: Int, operator_id: Int, since: Date }

pub OperatorRecord is Dated {
  fn starts_on(self) -> Date { @since }
  fn entry_id(self) -> Int { @id }
}

// Each mine's records.
pub data Control { operators: Map<Int, List<OperatorRecord>> }

pub fn Control.new(operators: [OperatorRecord]) -> Control {
  Control { operators: operators.group_by(record => record.mine_id) }
}

pub fn Control.operator_on(self, mine_id: Int, day: Date) -> OperatorRecord? {
  dated.in_force(try @operators.get(mine_id), day)
}
