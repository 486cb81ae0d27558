// Adds up each company's violations and inspection hours, and lists the repeat offenders.
import json { Json }
import sql { Row }
import time { Date }
import ./control { Control }
import ./finality { AppealStep, Status }
import ./thresholds { CountBy, Hours, Policy, Window }

pub data Visit is Json, Row { id: Int, mine_id: Int, day: Date, hours: Hours }

// The part of a citation that's needed to count it.
pub data Finding is Row { id: Int, mine_id: Int, occurred_on: Date, appeal_by: Date }

// All that a tally goes by. Citations are judged as they stood on the window's last day.
pub data Facts {
  window: Window,
  count_by: CountBy,
  control: Control,
  visits: List<Visit>,
  findings: List<Finding>,
  steps: Map<Int, List<AppealStep>>,  // by citation
}

fn Facts.status_of(self, finding: Finding) -> Status {
  claim result
    == finality.status_on(finding.appeal_by, @steps.get(finding.id) else [], @window.last_day)

  if @steps.get(finding.id) is some(steps) {
    return finality.status_on(finding.appeal_by, steps, @window.last_day)
  }

  finality.status_on(finding.appeal_by, [], @window.last_day)
}

fn Facts.final_since(self, finding: Finding) -> Date? {
  claim result
    == finality.final_since(finding.appeal_by, @steps.get(finding.id) else [], @window.last_day)

  if @steps.get(finding.id) is some(steps) {
    return finality.final_since(finding.appeal_by, steps, @window.last_day)
  }

  finality.final_since(finding.appeal_by, [], @window.last_day)
}

// Whether the citation bears on the window's figures. Its status says on which, if any.
fn Facts.is_current(self, finding: Finding) -> Bool {
  claim if @count_by == :violation_day {
    result == (@window.first_day <= finding.occurred_on <= @window.last_day)
  }

  claim if @count_by == :final_day {
    result
      == (@status_of(finding) == :under_appeal
        or (@final_since(finding) is some(day) and @window.first_day <= day <= @window.last_day))
  }

  match @count_by {
    :violation_day => @window.has(finding.occurred_on)
    :final_day => if @final_since(finding) is some(day) {
      @window.has(day)
    } else {
      @status_of(finding) == :under_appeal
    }
  }
}

// The companies whose figures the citation bears on.
fn Facts.companies_affected_by(self, finding: Finding) -> List<Int> {
  // Whichever day it's counted by, it's charged by the day that it occurred.
  claim every id: Int {
    result.has(id)
      == (@is_current(finding)
        and @control.companies_over(finding.mine_id, finding.occurred_on).has(id))
  }

  if not @is_current(finding) { return [] }
  @control.companies_over(finding.mine_id, finding.occurred_on)
}

// The companies that were over this mine on this day, if that's in the window.
pub fn Facts.companies_over_in_window(self, mine_id: Int, day: Date) -> List<Int> {
  claim every id: Int {
    result.has(id)
      == (@window.first_day <= day <= @window.last_day
        and @control.companies_over(mine_id, day).has(id))
  }

  if @window.has(day) { @control.companies_over(mine_id, day) } else { [] }
}

// A total for each company.
type Totals = Map<Int, Int>

fn total(totals: Totals, company_id: Int) -> Int { totals.get(company_id) else 0 }

fn add_to_each(edit totals: Totals, company_ids: [Int], amount: Int) {
  proved require every at in 0..company_ids.size { not company_ids[..at].has(company_ids[at]) }
  claim every id: Int {
    total(totals, id) == total(old totals, id) + if company_ids.has(id) { amount } else { 0 }
  }

  for id in company_ids { totals.get_or_insert(id, 0) += amount }
}

fn Facts.count_citations(self, status: Status) -> Totals {
  // A citation adds one to each company that controlled its mine that day, and nothing to any
  // other.
  claim every id: Int {
    total(result, id) == @findings.count(finding => {
      @status_of(finding) == status and @companies_affected_by(finding).has(id)
    })
  }

  var totals = Totals()
  for finding in @findings {
    if @status_of(finding) == status {
      add_to_each(edit totals, @companies_affected_by(finding), 1)
    }
  }

  totals
}

// In hundredths of an hour.
fn Facts.sum_hours(self) -> Totals {
  claim every id: Int {
    total(result, id)
      == @visits.sum(visit => if @companies_over_in_window(visit.mine_id, visit.day).has(id) {
        visit.hours.units
      } else {
        0
      })
  }

  var totals = Totals()
  for visit in @visits {
    add_to_each(edit totals, @companies_over_in_window(visit.mine_id, visit.day), visit.hours.units)
  }

  totals
}

pub data Standing is Json, Row { company_id: Int, violations: Int, under_appeal: Int, hours: Hours }

pub type Tally { violations: Totals, under_appeal: Totals, hours: Totals }

pub fn Facts.tally(self) -> Tally {
  claim every id: Int {
    result.standing(id).violations == @findings.count(finding => {
      @status_of(finding) == :final and @companies_affected_by(finding).has(id)
    })
  }

  claim every id: Int {
    result.standing(id).under_appeal == @findings.count(finding => {
      @status_of(finding) == :under_appeal and @companies_affected_by(finding).has(id)
    })
  }

  // However many ways it controls a mine, no company has more citations than were issued.
  claim every id: Int {
    result.standing(id).violations + result.standing(id).under_appeal <= @findings.size
  }

  claim every id: Int {
    result.standing(id).hours.units
      == @visits.sum(visit => if @companies_over_in_window(visit.mine_id, visit.day).has(id) {
        visit.hours.units
      } else {
        0
      })
  }

  Tally {
    violations: @count_citations(:final),
    under_appeal: @count_citations(:under_appeal),
    hours: @sum_hours(),
  }
}

// Stalling gains nothing. From its last ruling, a lost appeal counts for one whole window, whenever
// the violation occurred and whatever steps came before.
pub proof fn a_lost_appeal_counts_for_a_whole_window(
  facts: Facts,
  policy: Policy,
  finding: Finding,
  steps: List<AppealStep>,
  ruling: AppealStep,
  company_id: Int,
) {
  require facts.count_by == :final_day, facts.window == policy.window_ending(facts.window.last_day)
  require facts.findings.has(finding), facts.steps.get(finding.id) == steps
  require facts.control.companies_over(finding.mine_id, finding.occurred_on).has(company_id)
  require steps.has(ruling), ruling.action == :upheld, ruling.day <= facts.window.last_day
  require every step in steps {
    step == ruling or (step.day <= ruling.day and step.id < ruling.id)
  }

  spec days_since = time.days_between(ruling.day, facts.window.last_day)
  spec violations = facts.tally().standing(company_id).violations
  claim if days_since < policy.window_days { violations >= 1 }
  claim if facts.findings == [finding] {
    violations == if days_since < policy.window_days { 1 } else { 0 }
  }

  prove finality.final_since(finding.appeal_by, steps, facts.window.last_day) == ruling.day
  prove facts.final_since(finding) == ruling.day
  prove facts.status_of(finding) == :final
  prove facts.window.has(ruling.day) == (days_since < policy.window_days)
  prove facts.is_current(finding) == (days_since < policy.window_days)
  prove facts.companies_affected_by(finding).has(company_id) == (days_since < policy.window_days)
}

pub fn Tally.standing(self, company_id: Int) -> Standing {
  claim result.company_id == company_id

  Standing {
    company_id,
    violations: total(@violations, company_id),
    under_appeal: total(@under_appeal, company_id),
    hours: Hours.units(total(@hours, company_id)),
  }
}

fn Facts.is_evidence_for(self, finding: Finding, company_id: Int) -> Bool {
  claim (result and @is_current(finding)) == @companies_affected_by(finding).has(company_id)
  claim if result and @status_of(finding) == :under_appeal { @is_current(finding) }

  (@window.has(finding.occurred_on) or @is_current(finding))
    and @control.companies_over(finding.mine_id, finding.occurred_on).has(company_id)
}

// The visits and citations that a company's figures rest on, and its other citations that occurred
// in the window.
pub fn Facts.evidence_for(self, company_id: Int) -> (List<Visit>, List<Finding>) {
  claim every visit: Visit {
    result.0.has(visit)
      == (@visits.has(visit)
        and @companies_over_in_window(visit.mine_id, visit.day).has(company_id))
  }

  claim every finding: Finding {
    result.1.has(finding)
      == (@findings.has(finding)
        and (@companies_affected_by(finding).has(company_id)
          or @companies_over_in_window(finding.mine_id, finding.occurred_on).has(company_id)))
  }

  // Anyone who adds them up gets the company's figures.
  spec standing = @tally().standing(company_id)
  claim standing.hours.units == result.0.sum(visit => visit.hours.units)
  claim standing.violations
    == result.1.count(finding => @status_of(finding) == :final and @is_current(finding))
  claim standing.under_appeal == result.1.count(finding => @status_of(finding) == :under_appeal)

  // Each final citation that's shown counts, unless it was somehow final before it occurred.
  claim every finding in result.1 {
    if @final_since(finding) is some(day)
        and (@count_by == :violation_day or finding.occurred_on <= day) {
      @is_current(finding)
    }
  }

  proof evidence_adds_up(self, @findings, company_id)

  (
    @visits.filter(visit => @companies_over_in_window(visit.mine_id, visit.day).has(company_id)),
    @findings.filter(finding => @is_evidence_for(finding, company_id)),
  )
}

// Picking a company's evidence leaves out no citation that's in its figures.
proof fn evidence_adds_up(facts: Facts, findings: [Finding], company_id: Int) {
  spec shown = findings.filter(finding => facts.is_evidence_for(finding, company_id))
  claim shown.count(finding => facts.status_of(finding) == :final and facts.is_current(finding))
    == findings.count(
      finding => facts.status_of(finding) == :final
        and facts.companies_affected_by(finding).has(company_id)
    )
  claim shown.count(finding => facts.status_of(finding) == :under_appeal) == findings.count(
    finding => facts.status_of(finding) == :under_appeal
      and facts.companies_affected_by(finding).has(company_id)
  )

  if findings.size > 0 {
    evidence_adds_up(facts, findings[..findings.size - 1], company_id)
  }
}

pub fn Standing.meets(self, policy: Policy) -> Bool {
  // Citations under appeal play no part. The rate and the hours are each in hundredths.
  claim result
    == (@violations >= policy.min_violations
      and @violations * 100 * 100 * 100 >= policy.min_per_100_hours.units * @hours.units)

  policy.is_met_by(@violations, @hours)
}

// The companies that are due for closer inspection, with the most violations first.
pub fn Tally.repeat_offenders(self, policy: Policy) -> List<Standing> {
  claim every listed in result {
    listed == @standing(listed.company_id) and policy.is_met_by(listed.violations, listed.hours)
  }

  claim every id: Int {
    if policy.is_met_by(@standing(id).violations, @standing(id).hours) { result.has(@standing(id)) }
  }

  // No company is listed twice.
  claim every at in 0..result.size {
    every earlier in 0..at { result[earlier].company_id != result[at].company_id }
  }

  // Of two with as many violations, the one that was registered first comes first.
  claim every at in 0..result.size {
    every earlier in 0..at {
      result[earlier].violations > result[at].violations
        or (result[earlier].violations == result[at].violations
          and result[earlier].company_id < result[at].company_id)
    }
  }

  var listed = List<Standing>()
  for id, _ in @violations {
    standing = @standing(id)
    if standing.meets(policy) { listed.push(standing) }
  }

  listed.sorted_by(standing => (-standing.violations, standing.company_id))
}
