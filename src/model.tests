// Compares the server with a slow model, over random histories in a small world. The model is
// written from the rules in NOTES.md, and calls none of the server's code. Its days are days of
// March 2027, and they pass as the history is entered.
import format { Flat }
import json { Json }
import keys
import random { Rng }
import sim
import time { Date }
import server/scenarios { Reply, move_clock }
import ./office { Office, added, refusal, reinstate, with_office, withdraw }
import ./rules/finality { Action, Status }
import ./rules/thresholds { CountBy, Hours }

with scenarios, Keys, keys.KeyChecks = office.fake_keys()

const last_day = 11  // No record starts later.

data Thresholds is Json {
  window_days: Int,
  min_violations: Int,
  min_per_100_hours: Int,
  appeal_days: Int,
  count_by: CountBy,
}

data Cited { number: Text, mine: Int, occurred: Int, appeal_by: Int }

type Event =
  | policy(Thresholds)
  | operator(mine: Int, company: Int)
  | parents(company: Int, parents: List<Int>)
  | visit(mine: Int, hours: Int)
  | citation(Cited)
  | step(citation: Int, action: Action)
  | fix(Int)
  | decision(listed: List<Int>)
  | order(decision: Int, hours: Int, due_by: Int)
  | release(decision: Int, company: Int)

data Noted { id: Int, day: Int, event: Event }

data Model {
  companies: List<Int>,
  mines: List<Int>,
  today: Int = 1,
  history: List<Noted> = [],  // the records that stand, in order of entry
  withdrawn: List<Noted> = [],
}

// What had happened by the end of that day, in the order that it happened.
fn Model.until(self, day: Int) -> List<Noted> {
  @history.filter(noted => noted.day <= day).sorted_by(noted => noted.day)
}

// The entry and the thresholds that are in force.
fn Model.policy(self, day: Int) -> (Int, Thresholds)? {
  var found: (Int, Thresholds)? = none
  for noted in @until(day) {
    if noted.event is :policy(policy) { found = (noted.id, policy) }
  }

  found
}

fn Model.operator(self, mine: Int, day: Int) -> Int? {
  @until(day)
    .filter_map(noted => if noted.event is :operator(at, company) and at == mine {
      some(company)
    } else {
      none
    })
    .last()
}

// Whether `owner` is above `company`, by a path of at most `depth` steps.
fn Model.owns(self, owner: Int, company: Int, day: Int, depth: Int = 4) -> Bool {
  var direct = List<Int>()
  for noted in @until(day) {
    if noted.event is :parents(child, parents) and child == company { direct = parents }
  }

  depth > 0 and direct.any(parent => parent == owner or @owns(owner, parent, day, depth - 1))
}

fn Model.controls(self, company: Int, mine: Int, day: Int) -> Bool {
  @operator(mine, day) is some(operator) and (operator == company or @owns(company, operator, day))
}

// Filings and rulings alternate in order of date, and there's at most one fix.
fn Model.is_followed_up_in_order(self, citation: Noted, cited: Cited) -> Bool {
  var is_open = false, since = citation.day
  for noted in @history {
    if noted.event is :step(id, action) and id == citation.id {
      if noted.day < since or is_open == (action == :filed) { return false }
      is_open = not is_open
      since = noted.day
    }
  }

  fixes = @history.filter(noted => noted.event == :fix(citation.id))
  fixes.size <= 1 and fixes.all(fix => fix.day >= cited.occurred)
}

fn numbers_in(entries: [Noted]) -> List<Text> {
  entries.filter_map(noted => if noted.event is :citation(cited) {
    some(cited.number)
  } else {
    none
  })
}

fn Model.is_sound(self) -> Bool {
  for day in 1..=last_day {
    if @companies.any(company => @owns(company, company, day)) { return false }
  }

  numbers = numbers_in(@history)
  if Set.of(numbers).size != numbers.size { return false }

  @history.all(noted => match noted.event {
    // One inspector enters all of the model's visits, so no two may be alike.
    :visit(mine, _) => @operator(mine, noted.day) is not none
      and @history.count(other => other.day == noted.day and other.event == noted.event) == 1
    :citation(cited) =>
      @operator(cited.mine, cited.occurred) is not none and @is_followed_up_in_order(noted, cited)
    :step(citation, _) | :fix(citation) => @history.any(other => other.id == citation)
    else => true
  })
}

fn Model.status(self, id: Int, cited: Cited, day: Int) -> Status {
  var status: Status = if day > cited.appeal_by { :final } else { :open_to_appeal }
  for noted in @until(day) {
    if noted.event == :step(id, :filed) { status = :under_appeal }
    if noted.event == :step(id, :upheld) { status = :final }
    if noted.event == :step(id, :cancelled) { status = :cancelled }
  }

  status
}

// The day of the latest ruling that upheld it or, if there's been none, the day after its deadline.
fn Model.final_day(self, id: Int, cited: Cited, day: Int) -> Int {
  @until(day).last_where(noted => noted.event == :step(id, :upheld))?.day else (cited.appeal_by + 1)
}

// Whether it's a violation in the window that ends on that day.
fn Model.counts(self, id: Int, cited: Cited, policy: Thresholds, day: Int) -> Bool {
  counted_from = match policy.count_by {
    :violation_day => cited.occurred
    :final_day => @final_day(id, cited, day)
  }

  @status(id, cited, day) == :final and day < counted_from + policy.window_days
}

// ## What the server should show

// These are the parts of its replies that are compared. A record is known by its entry's id.
data Record is Json { id: Int }
data Window is Json { first_day: Text, last_day: Text }
data Controllers is Json { operator_id: Int, parent_ids: Set<Int> }
data Standing is Json { company_id: Int, violations: Int, under_appeal: Int, hours: Hours }
data Watchlist is Json { policy: Record, window: Window, companies: List<Standing> }
data Cases is Json { items: List<Case> }
data Records is Json { items: List<Record> }

data Case is Json {
  id: Int,
  appeal_by: Text,
  charged_to: Controllers?,
  status: Status,
  appeal: List<Record>,
  fix: Record?,
  hazard_held_by: Controllers?,
}

data Evidence is Json {
  policy: Record,
  window: Window,
  standing: Standing,
  is_repeat_offender: Bool,
  citations: List<Case>,
  visits: List<Record>,
  operator_records: List<Record>,
  parent_records: List<Record>,
}

// A window may start before the 1st.
fn march(day: Int) -> Text {
  date = Date.of(2027, 3, 1)?.plus_days(day - 1) else panic("that's a date")
  date.text()
}

fn records(ids: [Int]) -> List<Record> { Set.of(ids).keys().sorted().map(id => Record { id }) }

fn Model.ids_until(self, day: Int, is_wanted: fn(Event) -> Bool) -> List<Int> {
  @until(day).filter(noted => is_wanted(noted.event)).map(noted => noted.id)
}

fn Model.controllers(self, mine: Int, day: Int) -> Controllers? {
  operator_id = try @operator(mine, day)
  Controllers {
    operator_id,
    parent_ids: Set.of(@companies.filter(owner => @owns(owner, operator_id, day))),
  }
}

// The citations that had been issued by that day, in order of entry.
fn Model.cases(self, day: Int, is_wanted: fn(Int, Cited) -> Bool) -> List<Case> {
  var cases = List<Case>()
  for noted in @history {
    :citation(cited) = noted.event else continue
    if noted.day > day or not is_wanted(noted.id, cited) { continue }

    fixes = records(@ids_until(day, event => event == :fix(noted.id)))
    cases.push(Case {
      id: noted.id,
      appeal_by: march(cited.appeal_by),
      charged_to: @controllers(cited.mine, cited.occurred),
      status: @status(noted.id, cited, day),
      appeal: records(@ids_until(day, event => event is :step(id, _) and id == noted.id)),
      fix: fixes.first(),
      hazard_held_by: if fixes.is_empty() { @controllers(cited.mine, day) } else { none },
    })
  }

  cases
}

// This is none if no thresholds are in force.
fn Model.evidence(self, company: Int, on: Int) -> Evidence? {
  (policy_id, policy) = try @policy(on)
  first_day = on - policy.window_days + 1

  var visits = List<Int>(), hours = 0, operators = List<Int>(), parents = List<Int>()
  var shown_citations = List<Int>(), violations = 0
  for noted in @until(on) {
    (mine, day) = match noted.event {
      :visit(at, _) => (at, noted.day)
      :citation(cited) => (cited.mine, cited.occurred)
      else => continue
    }

    if not @controls(company, mine, day) { continue }
    if noted.event is :citation(cited) {
      counts = @counts(noted.id, cited, policy, on)
      is_pending = policy.count_by == :final_day and @status(noted.id, cited, on) == :under_appeal
      if not (counts or is_pending or day >= first_day) { continue }
      shown_citations.push(noted.id)
      if counts { violations += 1 }
    } else if day < first_day {
      continue
    }

    if noted.event is :visit(_, spent) {
      visits.push(noted.id)
      hours += spent
    }

    operators.extend(
      @ids_until(day, event => event is :operator(at, _) and at == mine).last_items(1)
    )
    for above in @companies.filter(other => @controls(other, mine, day)) {
      parents.extend(
        @ids_until(day, event => event is :parents(child, _) and child == above).last_items(1)
      )
    }
  }

  citations = @cases(on, (id, _) => shown_citations.has(id))
  under_appeal = citations.count(case => case.status == :under_appeal)
  Evidence {
    policy: Record { id: policy_id },
    window: Window { first_day: march(first_day), last_day: march(on) },
    standing: Standing {
      company_id: company,
      violations,
      under_appeal,
      hours: Hours.units(hours * 100),
    },
    is_repeat_offender: violations >= policy.min_violations
      and violations * 100 >= policy.min_per_100_hours * hours,
    citations,
    visits: records(visits),
    operator_records: records(operators),
    parent_records: records(parents),
  }
}

fn Model.watchlist(self, on: Int) -> Watchlist? {
  evidence = @companies.filter_map(company => @evidence(company, on))
  first = try evidence.first()
  listed = evidence.filter(shown => shown.is_repeat_offender).map(shown => shown.standing)
  Watchlist {
    policy: first.policy,
    window: first.window,
    companies: listed.sorted_by(standing => -standing.violations),
  }
}

fn Model.listed_today(self) -> List<Int> {
  @companies.filter(company => @evidence(company, @today)?.is_repeat_offender == true)
}

// ## Closer inspections

data Share is Json { visit_id: Int, hours: Hours }

data Inspection is Json {
  decision_id: Int,
  due_by: Text,
  hours_due: Hours,
  hours_done: Hours,
  mine: Record,
  operator_id: Int?,
  company_ids: List<Int>,
  visits: List<Share>,
  status: Text,
  done_on: Text?,
}

data Inspections is Json { items: List<Inspection>, next: Text? }

fn Model.has_hazard(self, company: Int, mine: Int, day: Int) -> Bool {
  so_far = @until(day)
  so_far.any(
    noted => noted.event is :citation(cited)
      and cited.mine == mine
      and @controls(company, mine, cited.occurred)
      and not so_far.any(other => other.event == :fix(noted.id) and other.day < day)
  )
}

fn Model.entry(self, id: Int) -> Noted {
  @history.first_where(noted => noted.id == id) else panic("that entry stands")
}

// The companies through which the decision's order covers the mine on that day.
fn Model.leading_to(self, decision: Int, mine: Int, day: Int) -> List<Int> {
  :decision(listed) = @entry(decision).event else panic("that's a decision")
  listed
    .filter(company => not @until(day).any(noted => noted.event == :release(decision, company)))
    .filter(company => @controls(company, mine, day) or @has_hazard(company, mine, day))
}

// As they'd be if there were no visits, with the earliest decision's first.
fn Model.unvisited_inspections(self, on: Int) -> List<Inspection> {
  var found = List<Inspection>()
  for noted in @history {
    :order(decision, hours, due_by) = noted.event else continue
    for mine in @mines {
      var companies = Set<Int>()
      for day in @entry(decision).day..=min(due_by, on) {
        companies.extend(@leading_to(decision, mine, day))
      }

      if companies.is_empty() { continue }
      has_lapsed = @leading_to(decision, mine, on).is_empty()
      found.push(Inspection {
        decision_id: decision,
        due_by: march(due_by),
        hours_due: Hours.units(hours * 100),
        hours_done: 0,
        mine: Record { id: mine },
        operator_id: @operator(mine, on),
        company_ids: companies.keys().sorted(),
        visits: [],
        status: if has_lapsed { "lapsed" } else if on > due_by { "overdue" } else { "open" },
        done_on: none,
      })
    }
  }

  found.sorted_by(inspection => inspection.decision_id)
}

fn Model.inspections(self, on: Int) -> List<Inspection> {
  var found = @unvisited_inspections(on)
  for visit in @until(on) {
    :visit(mine, spent) = visit.event else continue
    var left = Hours.units(spent * 100)
    for edit inspection in found {
      hours = min(left, inspection.hours_due - inspection.hours_done)
      if hours == 0 or inspection.mine.id != mine { continue }
      if visit.day <= @entry(inspection.decision_id).day { continue }
      if @leading_to(inspection.decision_id, mine, visit.day).is_empty() { continue }

      left -= hours
      inspection.hours_done += hours
      inspection.visits.push(Share { visit_id: visit.id, hours })
      if inspection.hours_done == inspection.hours_due {
        inspection.status = "done"
        inspection.done_on = march(visit.day)
      }
    }
  }

  found.sorted_by(item => (item.due_by[..], item.decision_id, item.mine.id))
}

data Order is Json { id: Int, hours: Hours, due_by: Text }
data Release is Json { id: Int, company_id: Int, since: Text, listed: Bool }
data Releases is Json { items: List<Release> }

fn Model.order_of(self, decision: Int) -> Order? {
  for noted in @history {
    if noted.event is :order(id, hours, due_by) and id == decision {
      return Order { id: noted.id, hours: Hours.units(hours * 100), due_by: march(due_by) }
    }
  }

  none
}

fn Model.releases_of(self, decision: Int, on: Int) -> List<Release> {
  var found = List<Release>()
  for noted in @history {
    :release(id, company_id) = noted.event else continue
    if id != decision or noted.day > on { continue }
    listed = @evidence(company_id, on)?.is_repeat_offender == true
    found.push(Release { id: noted.id, company_id, since: march(noted.day), listed })
  }

  found
}

// ## Driving the server

fn pick(edit rng: Rng, ids: [Int]) -> Int { ids[rng.below(ids.size)] }

// Makes a change that the server has to accept just if the history stays sound.
fn Model.expect_change(edit self, reply: Reply, change: fn(edit Model, Int)) {
  var next = copy self
  change(edit next, if reply.status() == 201 { reply.int_at("id") } else { 0 })
  expect reply.status() == if next.is_sound() { 201 } else { 409 }
  if reply.status() == 201 { self = next }
}

fn Model.note(edit self, reply: Reply, day: Int, event: Event) {
  @expect_change(reply, (next, id) => next.history.push(Noted { id, day, event }))
}

// Takes a citation through its appeals and its fix, as far as chance has it go.
fn Model.follow_up(edit self, staff: Office, edit rng: Rng, cited: Int, issued: Int) {
  var day = issued
  for step in 0..rng.below(5) {
    day = min(day + rng.below(3), @today)
    action = Action.all[if step % 2 == 0 { 0 } else { 1 + rng.below(2) }]
    @note(staff.appeal(cited, action, march(day)), day, :step(cited, action))
  }

  if rng.below(3) == 0 { @note(staff.fix(cited, march(day)), day, :fix(cited)) }
}

// Tries any step or a fix on an earlier citation, which the server may have to refuse.
fn Model.come_back(edit self, staff: Office, edit rng: Rng, day: Int) {
  citations = @history.filter(noted => noted.event is :citation(_))
  cited = (rng.choice(citations) else return).id
  if Action.all.get(rng.below(4)) is some(action) {
    @note(staff.appeal(cited, action, march(day)), day, :step(cited, action))
  } else {
    @note(staff.fix(cited, march(day)), day, :fix(cited))
  }
}

data NewPolicy is Json { since: Text, policy: Flat<Thresholds> }

fn Model.set_policy(edit self, staff: Office, edit rng: Rng, day: Int) {
  policy = Thresholds {
    window_days: 2 + rng.below(7),
    min_violations: 1 + rng.below(2),
    min_per_100_hours: 5 * rng.below(4),
    appeal_days: rng.below(3),
    count_by: if rng.below(3) == 0 { :violation_day } else { :final_day },
  }

  body = json.encode(NewPolicy { since: march(day), policy: Flat(policy) })
  @note(staff.supervisor.post("/policies", body), day, :policy(policy))
}

fn Model.inspect(edit self, staff: Office, edit rng: Rng, mine: Int, day: Int) {
  hours = 1 + rng.below(12)
  visit = staff.visit(mine, march(day), Hours.units(hours * 100))
  @note(visit, day, :visit(mine, hours))
  if visit.status() != 201 { return }

  for at in 0..rng.below(3) {
    occurred = max(day - rng.below(2), 1)
    var number = "V{added(visit)}-{at}"
    if rng.below(4) == 0 and rng.choice(numbers_in(@withdrawn)) is some(used) { number = used }
    cited = staff.cite(added(visit), number, march(occurred))
    (_, policy) = @policy(day) else {
      expect cited.status() == 409
      return
    }

    appeal_by = day + policy.appeal_days
    @note(cited, day, :citation(Cited { number, mine, occurred, appeal_by }))
    if cited.status() == 201 { @follow_up(staff, edit rng, added(cited), day) }
  }
}

fn Model.withdraw_one(edit self, staff: Office, edit rng: Rng) {
  @withdraw(staff, copy (rng.choice(@history) else return))
}

fn Model.withdraw(edit self, staff: Office, noted: Noted) {
  reply = match noted.event {
    :operator(_, _) | :parents(_, _) => withdraw(staff.registrar, noted.id)
    :visit(_, _) | :fix(_) => withdraw(staff.inspector, noted.id)
    :policy(_) | :order(_, _, _) | :release(_, _) => withdraw(staff.supervisor, noted.id)
    :citation(_) | :step(_, _) => withdraw(staff.officer, noted.id)
    :decision(_) => {
      expect refusal(withdraw(staff.supervisor, noted.id)) == "409 permanent"
      return
    }
  }

  @expect_change(reply, (next, _) => {
    next.history.retain(other => other.id != noted.id)
    next.withdrawn.push(noted)
  })
}

// Withdraws a citation, after its appeal steps and its fix.
fn Model.withdraw_citation(edit self, staff: Office, edit rng: Rng) {
  cited = copy (rng.choice(@history.filter(noted => noted.event is :citation(_))) else return)
  expect refusal(reinstate(staff.officer, cited.id)) == "409 not_withdrawn"
  for noted in @history.reversed() {
    if noted.event is :step(id, _) | :fix(id) and id == cited.id { @withdraw(staff, noted) }
  }

  @withdraw(staff, cited)
}

// Tries about half of the withdrawn records. A citation goes back to its place, as if it had never
// left.
fn Model.reinstate_some(edit self, staff: Office, edit rng: Rng) {
  for noted in copy @withdrawn {
    if rng.below(2) == 0 { continue }
    reply = reinstate(staff.officer, noted.id)
    if noted.event is not :citation(_) {
      expect reply.status() == 404
      continue
    }

    @expect_change(reply, (next, _) => {
      next.withdrawn.retain(other => other.id != noted.id)
      next.history.push(noted)
      next.history.sort_by(other => other.id)
    })

    if reply.status() != 201 { continue }
    if rng.below(3) == 0 {
      @withdraw(staff, noted)
    } else {
      @follow_up(staff, edit rng, noted.id, noted.day)
    }
  }
}

fn Model.step(edit self, staff: Office, edit rng: Rng) {
  (company, mine) = (pick(edit rng, @companies), pick(edit rng, @mines))
  day = 1 + rng.below(@today)
  since = 1 + rng.below(@today + 2)  // Control and thresholds may start in the future.
  match rng.below(15) {
    0..=1 => @note(staff.sell(mine, company, march(since)), since, :operator(mine, company))
    2..=4 => {
      var parents = List<Int>()
      for _ in 0..rng.below(3) { parents.push(pick(edit rng, @companies)) }
      @note(staff.set_parents(company, parents, march(since)), since, :parents(company, parents))
    }
    5..=8 => @inspect(staff, edit rng, mine, day)
    9 => @set_policy(staff, edit rng, since)
    10..=11 => @come_back(staff, edit rng, day)
    else => @withdraw_one(staff, edit rng)
  }

  match rng.below(10) {
    0 => @withdraw_citation(staff, edit rng)
    1 => @reinstate_some(staff, edit rng)
    else => {}
  }
}

// A decision needs thresholds, and all of them may have been withdrawn.
fn Model.decide(edit self, staff: Office, edit rng: Rng) -> Int {
  if @policy(@today) is none {
    expect refusal(staff.decide()) == "409 no_policy"
    @set_policy(staff, edit rng, 1)
  }

  reply = staff.decide()
  @note(reply, @today, :decision(@listed_today()))
  added(reply)
}

// This is none if the server refuses with that code.
fn shown<T: Json + Owned>(staff: Office, path: Str, unless: Str) -> T? {
  reply = staff.get(path)
  if reply.status() == 200 { return json.decode<T>(reply.body) }
  expect refusal(reply) == "409 {unless}"
  none
}

fn shown_cases(staff: Office, path: Str) -> List<Case> {
  json.decode<Cases>(staff.get(path).body).items
}

fn shown_ids(staff: Office, path: Str) -> List<Int> {
  json.decode<Records>(staff.get(path).body).items.map(record => record.id)
}

// A list of what has happened stops at the day that's asked about. One of control or thresholds
// also has those that were still to start.
fn Model.expect_lists(self, staff: Office, query: Str, day: Int) {
  expect shown_ids(staff, "/decisions{query}") == @ids_until(day, event => event is :decision(_))
  expect shown_ids(staff, "/policies{query}") == @ids_until(last_day, event => event is :policy(_))
  for mine in @mines {
    expect shown_ids(staff, "/mines/{mine}/visits{query}")
      == @ids_until(day, event => event is :visit(at, _) and at == mine)
    expect shown_ids(staff, "/mines/{mine}/operators{query}")
      == @ids_until(last_day, event => event is :operator(at, _) and at == mine)
  }

  for company in @companies {
    expect shown_ids(staff, "/companies/{company}/parents{query}")
      == @ids_until(last_day, event => event is :parents(child, _) and child == company)
  }
}

fn unfixed(cases: [Case]) -> List<Case> { cases.filter(case => case.fix is none) }

fn Model.expect_agreement(self, staff: Office, query: Str, day: Int) {
  @expect_lists(staff, query, day)
  expect shown<Watchlist>(staff, "/repeat-offenders{query}", unless: "no_policy") == @watchlist(day)
  for company in @companies {
    expect shown<Evidence>(staff, "/companies/{company}/evidence{query}", unless: "no_policy")
      == @evidence(company, day)
    expect shown_cases(staff, "/companies/{company}/hazards{query}")
      == unfixed(@cases(day, (_, cited) => @controls(company, cited.mine, day)))
  }

  for mine in @mines {
    cases = @cases(day, (_, cited) => cited.mine == mine)
    expect shown_cases(staff, "/mines/{mine}/citations{query}") == cases
    expect shown_cases(staff, "/mines/{mine}/hazards{query}") == unfixed(cases)
    expect shown<Controllers>(staff, "/mines/{mine}/control{query}", unless: "no_operator")
      == @controllers(mine, day)
  }
}

// Call this on the model as it was when the decision was made.
fn Model.expect_decision(self, staff: Office, id: Int) {
  expect json.decode<Watchlist>(staff.get("/decisions/{id}").body) == @watchlist(@today)
  for company in @companies {
    expect json.decode<Evidence>(staff.get("/decisions/{id}/evidence/{company}").body)
      == @evidence(company, @today)
  }
}

fn registered(staff: Office) -> Model {
  Model {
    companies: ["A", "B", "C", "D"].map(number => staff.company(number)),
    mines: ["M", "N"].map(number => added(staff.registrar.post("/mines", office.listing(number)))),
  }
}

test "the server agrees with a plain model, now and as of earlier entries" (seed: sim.Seed) {
  set_time_limit(120s)
  with_office(staff => {
    var rng = random.new(seed), model = registered(staff)
    model.set_policy(staff, edit rng, 1)
    for mine in copy model.mines {
      (company, day) = (pick(edit rng, model.companies), 1 + rng.below(3))
      model.note(staff.sell(mine, company, march(day)), day, :operator(mine, company))
    }

    var snapshots = List<(Int, Model)>()
    for today in [6, 9] {
      move_clock(24h * (today - model.today))
      model.today = today
      for _ in 0..22 { model.step(staff, edit rng) }
      decision = model.decide(staff, edit rng)
      snapshots.push((decision, copy model))
    }

    for _ in 0..4 { model.withdraw_one(staff, edit rng) }
    model.reinstate_some(staff, edit rng)
    model.expect_agreement(staff, "", model.today)

    for (decision, snapshot) in snapshots {
      snapshot.expect_decision(staff, decision)
      for day in [snapshot.today - rng.below(3), snapshot.today - 3 - rng.below(3)] {
        snapshot.expect_agreement(staff, "?as_of={decision}&on={march(day)}", day)
      }
    }
  })
}

// Tries an order or a release for any decision, which the server may have to refuse.
fn Model.follow_through(edit self, staff: Office, edit rng: Rng) {
  decision = @entry(pick(edit rng, @ids_until(@today, event => event is :decision(_))))
  if rng.below(2) == 0 {
    @order(staff, edit rng, decision)
  } else {
    @release(staff, edit rng, decision)
  }
}

fn Model.order(edit self, staff: Office, edit rng: Rng, decision: Noted) {
  (hours, due_by) = (1 + rng.below(12), decision.day + rng.below(5))
  reply = staff.order(decision.id, Hours.units(hours * 100), march(due_by))
  if due_by <= decision.day {
    expect refusal(reply) == "409 out_of_order"
  } else if @history.any(noted => noted.event is :order(id, _, _) and id == decision.id) {
    expect refusal(reply) == "409 already_ordered"
  } else {
    @note(reply, decision.day, :order(decision.id, hours, due_by))
  }
}

fn Model.release(edit self, staff: Office, edit rng: Rng, decision: Noted) {
  company = pick(edit rng, @companies)
  reply = staff.release(decision.id, company)
  if not (decision.event is :decision(listed) and listed.has(company)) {
    expect refusal(reply) == "409 not_listed"
  } else if @history.any(noted => noted.event == :release(decision.id, company)) {
    expect refusal(reply) == "409 already_released"
  } else if @policy(@today) is none {
    expect refusal(reply) == "409 no_policy"
  } else if @listed_today().has(company) {
    expect refusal(reply) == "409 still_listed"
  } else {
    @note(reply, @today, :release(decision.id, company))
  }
}

// Goes through all of the pages.
fn shown_inspections(staff: Office, query: Str) -> List<Inspection> {
  var found = List<Inspection>(), after = ""
  loop {
    page = json.decode<Inspections>(staff.get("/inspections?{query}&limit=3&after={after}").body)
    found.extend(page.items)
    after = page.next else return found
  }
}

fn Model.expect_inspections(self, staff: Office, as_of: Int) {
  for day in 2..=@today {
    expect shown_inspections(staff, "as_of={as_of}&on={march(day)}") == @inspections(day)
  }

  for company in @companies {
    expect shown_inspections(staff, "as_of={as_of}&company_id={company}")
      == @inspections(@today).filter(inspection => inspection.company_ids.has(company))
  }
}

// Every order and release that stands can be found from its decision.
fn Model.expect_orders_and_releases(self, staff: Office, as_of: Int) {
  for day in 2..=@today {
    query = "?as_of={as_of}&on={march(day)}"
    list = shown<Watchlist>(staff, "/repeat-offenders{query}", unless: "no_policy")
    listed = (list?.companies else []).map(standing => standing.company_id)
    for decision in @ids_until(@today, event => event is :decision(_)) {
      releases =
        json.decode<Releases>(staff.get("/decisions/{decision}/releases{query}").body).items
      expect releases == @releases_of(decision, day)
      expect releases.all(release => release.listed == listed.has(release.company_id))

      reply = staff.get("/decisions/{decision}/order{query}")
      if @order_of(decision) is some(order) {
        expect json.decode<Order>(reply.body) == order
      } else {
        expect reply.status() == 404
      }
    }
  }
}

test "closer inspections agree with the model, on each day and as of earlier entries" (
  seed: sim.Seed,
) {
  set_time_limit(120s)
  with_office(staff => {
    var rng = random.new(seed), model = registered(staff)

    // Early citations give the first decisions someone to list.
    model.set_policy(staff, edit rng, 1)
    for mine in copy model.mines {
      company = pick(edit rng, model.companies)
      model.note(staff.sell(mine, company, march(1)), 1, :operator(mine, company))
      for _ in 0..2 { model.inspect(staff, edit rng, mine, 1) }
    }

    var snapshots = List<(Int, Model)>()
    for today in [3, 4, 6, 8, 9] {
      move_clock(24h * (today - model.today))
      model.today = today
      _ = model.decide(staff, edit rng)
      for mine in copy model.mines { model.inspect(staff, edit rng, mine, today - rng.below(2)) }
      for _ in 0..6 {
        model.step(staff, edit rng)
        model.follow_through(staff, edit rng)
      }

      if today is 6 | 9 { snapshots.push((model.decide(staff, edit rng), copy model)) }
    }

    model.expect_agreement(staff, "", model.today)
    for (as_of, snapshot) in snapshots {
      snapshot.expect_inspections(staff, as_of)
      snapshot.expect_orders_and_releases(staff, as_of)
    }
  })
}
