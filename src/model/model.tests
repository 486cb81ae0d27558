// A slow, plain model of the service, for a small world. It's written from the rules in README.md
// and NOTES.md, and calls none of the server's code. Its days are days of March 2027.
import json { Json }
import time { Date }
import /src/rules/finality { Action, Status }
import /src/rules/thresholds { CountBy, Hours }
import ./replies {
  Case, Controllers, Evidence, Inspection, Order, Record, Release, Share, Standing, Watchlist,
  Window,
}

pub const last_day = 11  // No record starts later.

pub data Thresholds is Json {
  window_days: Int,
  min_violations: Int,
  min_per_100_hours: Int,
  appeal_days: Int,
  count_by: CountBy,
}

pub data Cited { number: Text, mine: Int, occurred: Int, appeal_by: Int }

pub type Event =
  | policy(Thresholds)
  | operator(mine: Int, company: Int)
  | parents(company: Int, parents: List<Int>)
  | visit(mine: Int, hours: Int)
  | citation(Cited)
  | step(citation: Int, action: Action)
  | fix(Int)
  | decision(listed: List<Int>)
  | order(decision: Int, hours: Int, due_by: Int)
  | release(decision: Int, company: Int)

pub data Noted { id: Int, day: Int, event: Event }

pub data Model {
  companies: List<Int>,
  mines: List<Int>,
  today: Int = 1,
  history: List<Noted> = [],  // the records that stand, in order of entry
  withdrawn: List<Noted> = [],
}

// What had happened by the end of that day, in the order that it happened.
fn Model.until(self, day: Int) -> List<Noted> {
  @history.filter(noted => noted.day <= day).sorted_by(noted => noted.day)
}

// The entry and the thresholds that are in force.
pub fn Model.policy(self, day: Int) -> (Int, Thresholds)? {
  var found: (Int, Thresholds)? = none
  for noted in @until(day) {
    if noted.event is :policy(policy) { found = (noted.id, policy) }
  }

  found
}

fn Model.operator(self, mine: Int, day: Int) -> Int? {
  @until(day)
    .filter_map(noted => if noted.event is :operator(at, company) and at == mine {
      some(company)
    } else {
      none
    })
    .last()
}

// Whether `owner` is above `company`, by a path of at most `depth` steps.
fn Model.owns(self, owner: Int, company: Int, day: Int, depth: Int = 4) -> Bool {
  var direct = List<Int>()
  for noted in @until(day) {
    if noted.event is :parents(child, parents) and child == company { direct = parents }
  }

  depth > 0 and direct.any(parent => parent == owner or @owns(owner, parent, day, depth - 1))
}

pub fn Model.controls(self, company: Int, mine: Int, day: Int) -> Bool {
  @operator(mine, day) is some(operator) and (operator == company or @owns(company, operator, day))
}

// Filings and rulings alternate in order of date, and there's at most one fix.
fn Model.is_followed_up_in_order(self, citation: Noted, cited: Cited) -> Bool {
  var is_open = false, since = citation.day
  for noted in @history {
    if noted.event is :step(id, action) and id == citation.id {
      if noted.day < since or is_open == (action == :filed) { return false }
      is_open = not is_open
      since = noted.day
    }
  }

  fixes = @history.filter(noted => noted.event == :fix(citation.id))
  fixes.size <= 1 and fixes.all(fix => fix.day >= cited.occurred)
}

pub fn numbers_in(entries: [Noted]) -> List<Text> {
  entries.filter_map(noted => if noted.event is :citation(cited) {
    some(cited.number)
  } else {
    none
  })
}

pub fn Model.is_sound(self) -> Bool {
  for day in 1..=last_day {
    if @companies.any(company => @owns(company, company, day)) { return false }
  }

  numbers = numbers_in(@history)
  if Set.of(numbers).size != numbers.size { return false }

  @history.all(noted => match noted.event {
    // One inspector enters all of the model's visits, so no two may be alike.
    :visit(mine, _) => @operator(mine, noted.day) is not none
      and @history.count(other => other.day == noted.day and other.event == noted.event) == 1
    :citation(cited) =>
      @operator(cited.mine, cited.occurred) is not none and @is_followed_up_in_order(noted, cited)
    :step(citation, _) | :fix(citation) => @history.any(other => other.id == citation)
    else => true
  })
}

fn Model.status(self, id: Int, cited: Cited, day: Int) -> Status {
  var status: Status = if day > cited.appeal_by { :final } else { :open_to_appeal }
  for noted in @until(day) {
    if noted.event == :step(id, :filed) { status = :under_appeal }
    if noted.event == :step(id, :upheld) { status = :final }
    if noted.event == :step(id, :cancelled) { status = :cancelled }
  }

  status
}

// The day of the latest ruling that upheld it or, if there's been none, the day after its deadline.
fn Model.final_day(self, id: Int, cited: Cited, day: Int) -> Int {
  @until(day).last_where(noted => noted.event == :step(id, :upheld))?.day else (cited.appeal_by + 1)
}

// Whether it's a violation in the window that ends on that day.
fn Model.counts(self, id: Int, cited: Cited, policy: Thresholds, day: Int) -> Bool {
  counted_from = match policy.count_by {
    :violation_day => cited.occurred
    :final_day => @final_day(id, cited, day)
  }

  @status(id, cited, day) == :final and day < counted_from + policy.window_days
}

// ## What the server should show

// A window may start before the 1st.
pub fn march(day: Int) -> Text {
  date = Date.of(2027, 3, 1)?.plus_days(day - 1) else panic("that's a date")
  date.text()
}

fn records(ids: [Int]) -> List<Record> { Set.of(ids).keys().sorted().map(id => Record { id }) }

pub fn Model.ids_until(self, day: Int, is_wanted: fn(Event) -> Bool) -> List<Int> {
  @until(day).filter(noted => is_wanted(noted.event)).map(noted => noted.id)
}

pub fn Model.controllers(self, mine: Int, day: Int) -> Controllers? {
  operator_id = try @operator(mine, day)
  Controllers {
    operator_id,
    parent_ids: Set.of(@companies.filter(owner => @owns(owner, operator_id, day))),
  }
}

// The citations that had been issued by that day, in order of entry.
pub fn Model.cases(self, day: Int, is_wanted: fn(Int, Cited) -> Bool) -> List<Case> {
  var cases = List<Case>()
  for noted in @history {
    :citation(cited) = noted.event else continue
    if noted.day > day or not is_wanted(noted.id, cited) { continue }

    fixes = records(@ids_until(day, event => event == :fix(noted.id)))
    cases.push(Case {
      id: noted.id,
      appeal_by: march(cited.appeal_by),
      charged_to: @controllers(cited.mine, cited.occurred),
      status: @status(noted.id, cited, day),
      appeal: records(@ids_until(day, event => event is :step(id, _) and id == noted.id)),
      fix: fixes.first(),
      hazard_held_by: if fixes.is_empty() { @controllers(cited.mine, day) } else { none },
    })
  }

  cases
}

// This is none if no thresholds are in force.
pub fn Model.evidence(self, company: Int, on: Int) -> Evidence? {
  (policy_id, policy) = try @policy(on)
  first_day = on - policy.window_days + 1

  var visits = List<Int>(), hours = 0, operators = List<Int>(), parents = List<Int>()
  var shown_citations = List<Int>(), violations = 0
  for noted in @until(on) {
    (mine, day) = match noted.event {
      :visit(at, _) => (at, noted.day)
      :citation(cited) => (cited.mine, cited.occurred)
      else => continue
    }

    if not @controls(company, mine, day) { continue }
    if noted.event is :citation(cited) {
      counts = @counts(noted.id, cited, policy, on)
      is_pending = policy.count_by == :final_day and @status(noted.id, cited, on) == :under_appeal
      if not (counts or is_pending or day >= first_day) { continue }
      shown_citations.push(noted.id)
      if counts { violations += 1 }
    } else if day < first_day {
      continue
    }

    if noted.event is :visit(_, spent) {
      visits.push(noted.id)
      hours += spent
    }

    operators.extend(
      @ids_until(day, event => event is :operator(at, _) and at == mine).last_items(1)
    )
    for above in @companies.filter(other => @controls(other, mine, day)) {
      parents.extend(
        @ids_until(day, event => event is :parents(child, _) and child == above).last_items(1)
      )
    }
  }

  citations = @cases(on, (id, _) => shown_citations.has(id))
  under_appeal = citations.count(case => case.status == :under_appeal)
  Evidence {
    policy: Record { id: policy_id },
    window: Window { first_day: march(first_day), last_day: march(on) },
    standing: Standing {
      company_id: company,
      violations,
      under_appeal,
      hours: Hours.units(hours * 100),
    },
    is_repeat_offender: violations >= policy.min_violations
      and violations * 100 >= policy.min_per_100_hours * hours,
    citations,
    visits: records(visits),
    operator_records: records(operators),
    parent_records: records(parents),
  }
}

pub fn Model.watchlist(self, on: Int) -> Watchlist? {
  evidence = @companies.filter_map(company => @evidence(company, on))
  first = try evidence.first()
  listed = evidence.filter(shown => shown.is_repeat_offender).map(shown => shown.standing)
  Watchlist {
    policy: first.policy,
    window: first.window,
    companies: listed.sorted_by(standing => -standing.violations),
  }
}

pub fn Model.listed_today(self) -> List<Int> {
  @companies.filter(company => @evidence(company, @today)?.is_repeat_offender == true)
}

// ## Closer inspections

fn Model.has_hazard(self, company: Int, mine: Int, day: Int) -> Bool {
  so_far = @until(day)
  so_far.any(
    noted => noted.event is :citation(cited)
      and cited.mine == mine
      and @controls(company, mine, cited.occurred)
      and not so_far.any(other => other.event == :fix(noted.id) and other.day < day)
  )
}

pub fn Model.entry(self, id: Int) -> Noted {
  @history.first_where(noted => noted.id == id) else panic("that entry stands")
}

// The companies through which the decision's order covers the mine on that day.
fn Model.leading_to(self, decision: Int, mine: Int, day: Int) -> List<Int> {
  :decision(listed) = @entry(decision).event else panic("that's a decision")
  listed
    .filter(company => not @until(day).any(noted => noted.event == :release(decision, company)))
    .filter(company => @controls(company, mine, day) or @has_hazard(company, mine, day))
}

// As they'd be if there were no visits, with the earliest decision's first.
fn Model.unvisited_inspections(self, on: Int) -> List<Inspection> {
  var found = List<Inspection>()
  for noted in @history {
    :order(decision, hours, due_by) = noted.event else continue
    for mine in @mines {
      var companies = Set<Int>()
      for day in @entry(decision).day..=min(due_by, on) {
        companies.extend(@leading_to(decision, mine, day))
      }

      if companies.is_empty() { continue }
      has_lapsed = @leading_to(decision, mine, on).is_empty()
      found.push(Inspection {
        decision_id: decision,
        due_by: march(due_by),
        hours_due: Hours.units(hours * 100),
        hours_done: 0,
        mine: Record { id: mine },
        operator_id: @operator(mine, on),
        company_ids: companies.keys().sorted(),
        visits: [],
        status: if has_lapsed { "lapsed" } else if on > due_by { "overdue" } else { "open" },
        done_on: none,
      })
    }
  }

  found.sorted_by(inspection => inspection.decision_id)
}

pub fn Model.inspections(self, on: Int) -> List<Inspection> {
  var found = @unvisited_inspections(on)
  for visit in @until(on) {
    :visit(mine, spent) = visit.event else continue
    var left = Hours.units(spent * 100)
    for edit inspection in found {
      hours = min(left, inspection.hours_due - inspection.hours_done)
      if hours == 0 or inspection.mine.id != mine { continue }
      if visit.day <= @entry(inspection.decision_id).day { continue }
      if @leading_to(inspection.decision_id, mine, visit.day).is_empty() { continue }

      left -= hours
      inspection.hours_done += hours
      inspection.visits.push(Share { visit_id: visit.id, hours })
      if inspection.hours_done == inspection.hours_due {
        inspection.status = "done"
        inspection.done_on = march(visit.day)
      }
    }
  }

  found.sorted_by(item => (item.due_by[..], item.decision_id, item.mine.id))
}

pub fn Model.order_of(self, decision: Int) -> Order? {
  for noted in @history {
    if noted.event is :order(id, hours, due_by) and id == decision {
      return Order { id: noted.id, hours: Hours.units(hours * 100), due_by: march(due_by) }
    }
  }

  none
}

pub fn Model.releases_of(self, decision: Int, on: Int) -> List<Release> {
  var found = List<Release>()
  for noted in @history {
    :release(id, company_id) = noted.event else continue
    if id != decision or noted.day > on { continue }
    listed = @evidence(company_id, on)?.is_repeat_offender == true
    found.push(Release { id: noted.id, company_id, since: march(noted.day), listed })
  }

  found
}
