// When a citation is a final violation.
import json { Json }
import sql { Row }
import time { Date }
import ./dated { Dated }

pub type Action = filed | upheld | cancelled
pub Action is Json
pub Action is Row

// An appeal's filing, or the ruling on it.
pub data AppealStep is Json, Row {
  id: Int,
  citation_id: Int,
  action: Action,
  day: Date,
  reason: Text,
}

pub AppealStep is Dated {
  fn starts_on(self) -> Date { @day }
  fn entry_id(self) -> Int { @id }
}

pub type Status = open_to_appeal | under_appeal | final | cancelled
pub Status is Json

spec fn is_last_by(step: AppealStep, steps: [AppealStep], day: Date) -> Bool {
  step.day <= day and every other in steps {
    other == step
      or other.day > day
      or other.day < step.day
      or (other.day == step.day and other.id < step.id)
  }
}

// `appeal_by` is the last day of the time to appeal.
pub fn status_on(appeal_by: Date, steps: [AppealStep], day: Date) -> Status {
  claim if every step in steps { step.day > day } {
    result == if day > appeal_by { :final } else { :open_to_appeal }
  }

  claim every step in steps {
    if is_last_by(step, steps, day) {
      (result == :under_appeal) == (step.action == :filed)
        and (result == :final) == (step.action == :upheld)
        and (result == :cancelled) == (step.action == :cancelled)
    }
  }

  // Once a company has appealed, only a ruling against it makes the citation final.
  claim every filing in steps {
    if result == :final and filing.action == :filed and filing.day <= day {
      any ruling in steps { ruling.action == :upheld and filing.day <= ruling.day <= day }
    }
  }

  last = dated.in_force(steps, day)
    else return if day > appeal_by { :final } else { :open_to_appeal }
  match last.action {
    :filed => :under_appeal
    :upheld => :final
    :cancelled => :cancelled
  }
}

// The day on which a citation that's final on `day` last became so.
pub fn final_since(appeal_by: Date, steps: [AppealStep], day: Date) -> Date? {
  claim (result is not none) == (status_on(appeal_by, steps, day) == :final)
  claim if result is some(since) { since <= day }

  claim if result is some(since) and every step in steps { step.day > day } {
    time.days_between(appeal_by, since) == 1
  }

  claim every step in steps {
    if is_last_by(step, steps, day) and step.action == :upheld { result == step.day }
  }

  last = dated.in_force(steps, day)
    else return if day > appeal_by { appeal_by.plus_days(1) } else { none }
  if last.action == :upheld { last.day } else { none }
}

pub type Refusal = already_under_appeal | not_under_appeal | out_of_order

// Filings and rulings alternate, in order of date. So a ruling can itself be appealed.
pub fn refusal(issued_on: Date, last: AppealStep?, action: Action, day: Date) -> Refusal? {
  claim (result is none)
    == if last is some(step) {
      step.day <= day and (step.action == :filed) != (action == :filed)
    } else {
      issued_on <= day and action == :filed
    }

  // The reason that's given is true.
  claim if result == :already_under_appeal { action == :filed and last?.action == :filed }
  claim if result == :not_under_appeal { action != :filed and last?.action != :filed }
  claim if result == :out_of_order { day < (last?.day else issued_on) }

  is_open = last?.action == :filed
  if action == :filed and is_open { return :already_under_appeal }
  if action != :filed and not is_open { return :not_under_appeal }
  if day < (last?.day else issued_on) { return :out_of_order }
  none
}

// These steps are in order of both entry and date, and none is from before the citation.
spec fn are_in_order(issued_on: Date, steps: [AppealStep]) -> Bool {
  every at in 0..steps.size {
    issued_on <= steps[at].day and every earlier in 0..at {
      steps[earlier].id < steps[at].id and steps[earlier].day <= steps[at].day
    }
  }
}

// `refusal` looks only at the last step to be entered, whereas `status_on` goes by dates. They
// agree because a step that's accepted keeps the steps in order.
pub proof fn accepted_step_takes_effect(
  issued_on: Date,
  appeal_by: Date,
  before: [AppealStep],
  after: [AppealStep],
  step: AppealStep,
  day: Date,
) {
  require are_in_order(issued_on, before), every earlier in before { earlier.id < step.id }
  require refusal(issued_on, before.last(), step.action, step.day) is none
  require after == before + [step], step.day <= day
  claim are_in_order(issued_on, after)

  // Only a citation that's under appeal gets a ruling, and it can't be appealed twice at once.
  claim (status_on(appeal_by, before, day) == :under_appeal) == (step.action != :filed)

  // No appeal or ruling is accepted and then ignored.
  claim status_on(appeal_by, after, day) == match step.action {
    :filed => Status.under_appeal
    :upheld => :final
    :cancelled => :cancelled
  }
}
