// When a citation is a final violation.
import json { Json }
import sql { Row }
import time { Date }
import ./dated { Dated }

pub type Action = filed | upheld | cancelled
pub Action is Json
pub Action is Row

// An appeal's filing, or the ruling on it.
pub data AppealStep is Json, Row {
  id: Int,
  citation_id: Int,
  action: Action,
  day: Date,
  reason: Text,
}

pub AppealStep is Dated {
  fn starts_on(self) -> Date { @day }
  fn entry_id(self) -> Int { @id }
}

pub type Status = open_to_appeal | under_appeal | final | cancelled
pub Status is Json

spec fn is_last_by(step: AppealStep, steps: [AppealStep], day: Date) -> Bool {
  step.day <= day and every other in steps {
    other == step
      or other.day > day
      or other.day < step.day
      or (other.day == step.day and other.id < step.id)
  }
}

// `appeal_by` is the last day of the time to appeal.
pub fn status_on(appeal_by: Date, steps: [AppealStep], day: Date) -> Status {
  claim if every step in steps { step.day > day } {
    result == if day > appeal_by { :final } else { :open_to_appeal }
  }

  claim every step in steps {
    if is_last_by(step, steps, day) {
      (result == :under_appeal) == (step.action == :filed)
        and (result == :final) == (step.action == :upheld)
        and (result == :cancelled) == (step.action == :cancelled)
    }
  }

  // Once a company has appealed, only a ruling against it makes the citation final.
  claim every filing in steps {
    if result == :final and filing.action == :filed and filing.day <= day {
      any ruling in steps { ruling.action == :upheld and filing.day <= ruling.day <= day }
    }
  }

  last = dated.in_force(steps, day)
    else return if day > appeal_by { :final } else { :open_to_appeal }
  match last.action {
    :filed => :under_appeal
    :upheld => :final
    :cancelled => :cancelled
  }
}

pub type Refusal = already_under_appeal | not_under_appeal | out_of_order

// Filings and rulings alternate, in order of date. So a ruling can itself be appealed.
pub fn refusal(issued_on: Date, last: AppealStep?, action: Action, day: Date) -> Refusal? {
  is_open = last?.action == :filed
  if action == :filed and is_open { return :already_under_appeal }
  if action != :filed and not is_open { return :not_under_appeal }
  if day < (last?.day else issued_on) { return :out_of_order }
  none
}
