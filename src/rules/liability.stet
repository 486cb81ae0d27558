// Who answers for a citation. Its violation stays with whoever controlled the mine at the time, and
// its hazard goes with the mine.
import format { Flat }
import json { Json }
import sql { Row }
import time { Date }
import ./control { Control, Controllers, OperatorRecord, ParentRecord }
import ./finality { AppealStep, Status }

pub data Citation is Json, Row {
  id: Int,
  number: Text,
  visit_id: Int,
  mine_id: Int,
  description: Text,
  occurred_on: Date,
  issued_on: Date,
  appeal_by: Date,
}

pub data Fix is Json, Row { id: Int, citation_id: Int, day: Date }

// A citation, and how it stands.
pub data Case is Json {
  citation: Flat<Citation>,
  charged_to: Controllers,
  status: Status,
  appeal: List<AppealStep>,
  fix: Fix?,
  hazard_held_by: Controllers?,  // none once it has been fixed
}

// `appeal` and `fix` are what the citation had had by that day.
pub fn Citation.case_on(
  self,
  day: Date,
  control: Control,
  appeal: [AppealStep],
  fix: Fix?,
) -> Case {
  claim result.citation.value == self and result.appeal == appeal and result.fix == fix
  claim result.status == finality.status_on(@appeal_by, appeal, day)

  // The violation goes by the day that it occurred, whichever day is asked about.
  claim result.charged_to == control.controllers_on(@mine_id, @occurred_on)

  // The hazard goes by the day that's asked about.
  claim if result.hazard_held_by is some(holders) {
    [holders.operator_id] + holders.parent_ids == control.companies_over(@mine_id, day)
  }

  // Only a fix leaves a hazard with nobody. No sale or ruling does.
  claim if @occurred_on <= day { (result.hazard_held_by is none) == (fix is not none) }

  Case {
    citation: Flat(self),
    charged_to: control.controllers_on(@mine_id, @occurred_on)
      else panic("a cited mine had an operator"),
    status: finality.status_on(@appeal_by, appeal, day),
    appeal,
    fix,
    hazard_held_by: if fix is none { control.controllers_on(@mine_id, day) } else { none },
  }
}

// From a sale until the next, the buyer holds each hazard that's unfixed, whatever its appeal.
pub proof fn a_hazard_passes_to_the_buyer(
  operators: List<OperatorRecord>,
  parents: List<ParentRecord>,
  sale: OperatorRecord,
  cited: Citation,
  appeal: List<AppealStep>,
  day: Date,
) {
  require operators.has(sale), sale.mine_id == cited.mine_id, sale.since <= day
  require every other in operators {
    if other.mine_id == sale.mine_id and sale.since <= other.since <= day {
      other == sale or (other.since == sale.since and other.id < sale.id)
    }
  }

  claim if cited.case_on(day, Control(operators, parents), appeal, none) returns case {
    case.hazard_held_by?.operator_id == sale.operator_id
  }

  prove Control(operators, parents).operator_on(cited.mine_id, day) == sale
}
