// Enters random histories in both the server and the model, and expects the server to refuse just
// what the model would. Days pass as a history is entered.
import format { Flat }
import json { Json }
import random { Rng }
import server/scenarios { Reply, move_clock }
import /src/office { Office, added, refusal, reinstate, withdraw }
import /src/rules/finality { Action }
import /src/rules/thresholds { Hours }
import ./model { Cited, Event, Model, Noted, Thresholds, march, numbers_in }

// The model as it ends up, and as it was at some decisions, each with that decision's id.
pub data History { model: Model, snapshots: List<(Int, Model)> }

// Sales, visits, citations, appeals, fixes and their corrections, with two decisions.
pub fn enter_records(staff: Office, edit rng: Rng) -> History {
  var model = registered(staff)
  model.set_policy(staff, edit rng, 1)
  for mine in copy model.mines {
    (company, day) = (pick(edit rng, model.companies), 1 + rng.below(3))
    model.note(staff.sell(mine, company, march(day)), day, :operator(mine, company))
  }

  var snapshots = List<(Int, Model)>()
  for today in [6, 9] {
    move_clock(24h * (today - model.today))
    model.today = today
    for _ in 0..22 { model.step(staff, edit rng) }
    decision = model.decide(staff, edit rng)
    snapshots.push((decision, copy model))
  }

  for _ in 0..4 { model.withdraw_one(staff, edit rng) }
  model.reinstate_some(staff, edit rng)
  History { model, snapshots }
}

// The same kinds of record, with more decisions, and their orders and releases.
pub fn enter_records_and_orders(staff: Office, edit rng: Rng) -> History {
  var model = registered(staff)

  // Early citations give the first decisions someone to list.
  model.set_policy(staff, edit rng, 1)
  for mine in copy model.mines {
    company = pick(edit rng, model.companies)
    model.note(staff.sell(mine, company, march(1)), 1, :operator(mine, company))
    for _ in 0..2 { model.inspect(staff, edit rng, mine, 1) }
  }

  var snapshots = List<(Int, Model)>()
  for today in [3, 4, 6, 8, 9] {
    move_clock(24h * (today - model.today))
    model.today = today
    _ = model.decide(staff, edit rng)
    for mine in copy model.mines { model.inspect(staff, edit rng, mine, today - rng.below(2)) }
    for _ in 0..6 {
      model.step(staff, edit rng)
      model.follow_through(staff, edit rng)
    }

    if today is 6 | 9 { snapshots.push((model.decide(staff, edit rng), copy model)) }
  }

  History { model, snapshots }
}

fn registered(staff: Office) -> Model {
  Model {
    companies: ["A", "B", "C", "D"].map(number => staff.company(number)),
    mines: ["M", "N"].map(
      number => added(staff.registrar.post("/mines", office.registration(number)))
    ),
  }
}

// ## Steps

fn pick(edit rng: Rng, ids: [Int]) -> Int { ids[rng.below(ids.size)] }

// Makes a change that the server has to accept just if the history stays sound.
fn Model.expect_change(edit self, reply: Reply, change: fn(edit Model, Int)) {
  var next = copy self
  change(edit next, if reply.status() == 201 { reply.int_at("id") } else { 0 })
  expect reply.status() == if next.is_sound() { 201 } else { 409 }
  if reply.status() == 201 { self = next }
}

fn Model.note(edit self, reply: Reply, day: Int, event: Event) {
  @expect_change(reply, (next, id) => next.history.push(Noted { id, day, event }))
}

// Takes a citation through its appeals and its fix, as far as chance has it go.
fn Model.follow_up(edit self, staff: Office, edit rng: Rng, cited: Int, issued: Int) {
  var day = issued
  for step in 0..rng.below(5) {
    day = min(day + rng.below(3), @today)
    action = Action.all[if step % 2 == 0 { 0 } else { 1 + rng.below(2) }]
    @note(staff.appeal(cited, action, march(day)), day, :step(cited, action))
  }

  if rng.below(3) == 0 { @note(staff.fix(cited, march(day)), day, :fix(cited)) }
}

// Tries any step or a fix on an earlier citation, which the server may have to refuse.
fn Model.come_back(edit self, staff: Office, edit rng: Rng, day: Int) {
  citations = @history.filter(noted => noted.event is :citation(_))
  cited = (rng.choice(citations) else return).id
  if Action.all.get(rng.below(4)) is some(action) {
    @note(staff.appeal(cited, action, march(day)), day, :step(cited, action))
  } else {
    @note(staff.fix(cited, march(day)), day, :fix(cited))
  }
}

data NewPolicy is Json { since: Text, policy: Flat<Thresholds> }

fn Model.set_policy(edit self, staff: Office, edit rng: Rng, day: Int) {
  policy = Thresholds {
    window_days: 2 + rng.below(7),
    min_violations: 1 + rng.below(2),
    min_per_100_hours: 5 * rng.below(4),
    appeal_days: rng.below(3),
    count_by: if rng.below(3) == 0 { :violation_day } else { :final_day },
  }

  body = json.encode(NewPolicy { since: march(day), policy: Flat(policy) })
  @note(staff.supervisor.post("/policies", body), day, :policy(policy))
}

fn Model.inspect(edit self, staff: Office, edit rng: Rng, mine: Int, day: Int) {
  hours = 1 + rng.below(12)
  visit = staff.visit(mine, march(day), Hours.units(hours * 100))
  @note(visit, day, :visit(mine, hours))
  if visit.status() != 201 { return }

  for at in 0..rng.below(3) {
    occurred = max(day - rng.below(2), 1)
    var number = "V{added(visit)}-{at}"
    if rng.below(4) == 0 and rng.choice(numbers_in(@withdrawn)) is some(used) { number = used }
    cited = staff.cite(added(visit), number, march(occurred))
    (_, policy) = @policy(day) else {
      expect cited.status() == 409
      return
    }

    appeal_by = day + policy.appeal_days
    @note(cited, day, :citation(Cited { number, mine, occurred, appeal_by }))
    if cited.status() == 201 { @follow_up(staff, edit rng, added(cited), day) }
  }
}

fn Model.withdraw_one(edit self, staff: Office, edit rng: Rng) {
  @withdraw(staff, copy (rng.choice(@history) else return))
}

fn Model.withdraw(edit self, staff: Office, noted: Noted) {
  reply = match noted.event {
    :operator(_, _) | :parents(_, _) => withdraw(staff.registrar, noted.id)
    :visit(_, _) | :fix(_) => withdraw(staff.inspector, noted.id)
    :policy(_) | :order(_, _, _) | :release(_, _) => withdraw(staff.supervisor, noted.id)
    :citation(_) | :step(_, _) => withdraw(staff.officer, noted.id)
    :decision(_) => {
      expect refusal(withdraw(staff.supervisor, noted.id)) == "409 permanent"
      return
    }
  }

  @expect_change(reply, (next, _) => {
    next.history.retain(other => other.id != noted.id)
    next.withdrawn.push(noted)
  })
}

// Withdraws a citation, after its appeal steps and its fix.
fn Model.withdraw_citation(edit self, staff: Office, edit rng: Rng) {
  cited = copy (rng.choice(@history.filter(noted => noted.event is :citation(_))) else return)
  expect refusal(reinstate(staff.officer, cited.id)) == "409 not_withdrawn"
  for noted in @history.reversed() {
    if noted.event is :step(id, _) | :fix(id) and id == cited.id { @withdraw(staff, noted) }
  }

  @withdraw(staff, cited)
}

// Tries about half of the withdrawn records. A citation goes back to its place, as if it had never
// left.
fn Model.reinstate_some(edit self, staff: Office, edit rng: Rng) {
  for noted in copy @withdrawn {
    if rng.below(2) == 0 { continue }
    reply = reinstate(staff.officer, noted.id)
    if noted.event is not :citation(_) {
      expect reply.status() == 404
      continue
    }

    @expect_change(reply, (next, _) => {
      next.withdrawn.retain(other => other.id != noted.id)
      next.history.push(noted)
      next.history.sort_by(other => other.id)
    })

    if reply.status() != 201 { continue }
    if rng.below(3) == 0 {
      @withdraw(staff, noted)
    } else {
      @follow_up(staff, edit rng, noted.id, noted.day)
    }
  }
}

fn Model.step(edit self, staff: Office, edit rng: Rng) {
  (company, mine) = (pick(edit rng, @companies), pick(edit rng, @mines))
  day = 1 + rng.below(@today)
  since = 1 + rng.below(@today + 2)  // Control and thresholds may start in the future.
  match rng.below(15) {
    0..=1 => @note(staff.sell(mine, company, march(since)), since, :operator(mine, company))
    2..=4 => {
      var parents = List<Int>()
      for _ in 0..rng.below(3) { parents.push(pick(edit rng, @companies)) }
      @note(staff.set_parents(company, parents, march(since)), since, :parents(company, parents))
    }
    5..=8 => @inspect(staff, edit rng, mine, day)
    9 => @set_policy(staff, edit rng, since)
    10..=11 => @come_back(staff, edit rng, day)
    else => @withdraw_one(staff, edit rng)
  }

  match rng.below(10) {
    0 => @withdraw_citation(staff, edit rng)
    1 => @reinstate_some(staff, edit rng)
    else => {}
  }
}

// A decision needs thresholds, and all of them may have been withdrawn.
fn Model.decide(edit self, staff: Office, edit rng: Rng) -> Int {
  if @policy(@today) is none {
    expect refusal(staff.decide()) == "409 no_policy"
    @set_policy(staff, edit rng, 1)
  }

  reply = staff.decide()
  @note(reply, @today, :decision(@listed_today()))
  added(reply)
}

// Tries an order or a release for any decision, which the server may have to refuse.
fn Model.follow_through(edit self, staff: Office, edit rng: Rng) {
  decision = @entry(pick(edit rng, @ids_until(@today, event => event is :decision(_))))
  if rng.below(2) == 0 {
    @order(staff, edit rng, decision)
  } else {
    @release(staff, edit rng, decision)
  }
}

fn Model.order(edit self, staff: Office, edit rng: Rng, decision: Noted) {
  (hours, due_by) = (1 + rng.below(12), decision.day + rng.below(5))
  reply = staff.order(decision.id, Hours.units(hours * 100), march(due_by))
  if due_by <= decision.day {
    expect refusal(reply) == "409 out_of_order"
  } else if @history.any(noted => noted.event is :order(id, _, _) and id == decision.id) {
    expect refusal(reply) == "409 already_ordered"
  } else {
    @note(reply, decision.day, :order(decision.id, hours, due_by))
  }
}

fn Model.release(edit self, staff: Office, edit rng: Rng, decision: Noted) {
  company = pick(edit rng, @companies)
  reply = staff.release(decision.id, company)
  if not (decision.event is :decision(listed) and listed.has(company)) {
    expect refusal(reply) == "409 not_listed"
  } else if @history.any(noted => noted.event == :release(decision.id, company)) {
    expect refusal(reply) == "409 already_released"
  } else if @policy(@today) is none {
    expect refusal(reply) == "409 no_policy"
  } else if @listed_today().has(company) {
    expect refusal(reply) == "409 still_listed"
  } else {
    @note(reply, @today, :release(decision.id, company))
  }
}
