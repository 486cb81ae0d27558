// Compares the server with a slow model, over random histories in a small world. The model is
// written from the rules in NOTES.md, and calls none of the server's code. Its days are days of
// February 2027, and the server's today is 1 March.
import format { Flat }
import json { Json }
import keys
import random { Rng }
import sim
import server/scenarios { Reply }
import ./office { Office, added, refusal, with_office, withdraw }
import ./rules/finality { Action, Status }
import ./rules/thresholds

with scenarios, Keys, keys.KeyChecks = office.fake_keys()

const last_day = 9

data Thresholds is Json {
  window_days: Int,
  min_violations: Int,
  min_per_100_hours: Int,
  appeal_days: Int,
}

data Cited { mine: Int, occurred: Int, appeal_by: Int }

type Event =
  | policy(Thresholds)
  | operator(mine: Int, company: Int)
  | parents(company: Int, parents: List<Int>)
  | visit(mine: Int, hours: Int)
  | citation(Cited)
  | step(citation: Int, action: Action)
  | fix(Int)

data Noted { id: Int, day: Int, event: Event }

// `history` has the entries that haven't been withdrawn.
data Model { companies: List<Int>, mines: List<Int>, history: List<Noted> = [] }

// What had happened by the end of that day, in the order that it happened.
fn Model.until(self, day: Int) -> List<Noted> {
  @history.filter(noted => noted.day <= day).sorted_by(noted => noted.day)
}

fn Model.policy(self, day: Int) -> Thresholds? {
  var found: Thresholds? = none
  for noted in @until(day) {
    if noted.event is :policy(policy) { found = policy }
  }

  found
}

fn Model.operator(self, mine: Int, day: Int) -> Int? {
  @until(day)
    .filter_map(noted => if noted.event is :operator(at, company) and at == mine {
      some(company)
    } else {
      none
    })
    .last()
}

// Whether `owner` is above `company`, by a path of at most `depth` steps.
fn Model.owns(self, owner: Int, company: Int, day: Int, depth: Int = 4) -> Bool {
  var direct = List<Int>()
  for noted in @until(day) {
    if noted.event is :parents(child, parents) and child == company { direct = parents }
  }

  depth > 0 and direct.any(parent => parent == owner or @owns(owner, parent, day, depth - 1))
}

fn Model.controls(self, company: Int, mine: Int, day: Int) -> Bool {
  @operator(mine, day) is some(operator) and (operator == company or @owns(company, operator, day))
}

// Filings and rulings alternate in order of date, and there's at most one fix.
fn Model.is_followed_up_in_order(self, citation: Noted, cited: Cited) -> Bool {
  var is_open = false, since = citation.day
  for noted in @history {
    if noted.event is :step(id, action) and id == citation.id {
      if noted.day < since or is_open == (action == :filed) { return false }
      is_open = not is_open
      since = noted.day
    }
  }

  fixes = @history.filter(noted => noted.event == :fix(citation.id))
  fixes.size <= 1 and fixes.all(fix => fix.day >= cited.occurred)
}

fn Model.is_sound(self) -> Bool {
  for day in 1..=last_day {
    if @companies.any(company => @owns(company, company, day)) { return false }
  }

  @history.all(noted => match noted.event {
    :visit(mine, _) => @operator(mine, noted.day) is not none
    :citation(cited) =>
      @operator(cited.mine, cited.occurred) is not none and @is_followed_up_in_order(noted, cited)
    else => true
  })
}

fn Model.status(self, id: Int, cited: Cited, day: Int) -> Status {
  var status: Status = if day > cited.appeal_by { :final } else { :open_to_appeal }
  for noted in @until(day) {
    if noted.event == :step(id, :filed) { status = :under_appeal }
    if noted.event == :step(id, :upheld) { status = :final }
    if noted.event == :step(id, :cancelled) { status = :cancelled }
  }

  status
}

data Figures { violations: Int = 0, hours: Int = 0, hazards: Int = 0 }

fn Model.figures(self, company: Int, today: Int, window_days: Int) -> Figures {
  var figures = Figures {}
  known = @until(today)
  for noted in known {
    if noted.event is :visit(mine, hours)
        and today - noted.day < window_days
        and @controls(company, mine, noted.day) {
      figures.hours += hours
    }

    :citation(cited) = noted.event else continue
    (mine, occurred) = (cited.mine, cited.occurred)
    if today - occurred < window_days
        and @controls(company, mine, occurred)
        and @status(noted.id, cited, today) == :final {
      figures.violations += 1
    }

    if @controls(company, mine, today) and not known.any(other => other.event == :fix(noted.id)) {
      figures.hazards += 1
    }
  }

  figures
}

// ## Driving the server

fn february(day: Int) -> Text { "2027-02-{day.zero_pad(2)}" }

fn pick(edit rng: Rng, ids: [Int]) -> Int { ids[rng.below(ids.size)] }

// Makes a change that the server has to accept just if the history stays sound.
fn Model.expect_change(edit self, reply: Reply, change: fn(edit Model, Int)) {
  var next = copy self
  change(edit next, if reply.status() == 201 { reply.int_at("id") } else { 0 })
  expect reply.status() == if next.is_sound() { 201 } else { 409 }
  if reply.status() == 201 { self = next }
}

fn Model.note(edit self, reply: Reply, day: Int, event: Event) {
  @expect_change(reply, (next, id) => next.history.push(Noted { id, day, event }))
}

// Takes a citation through its appeals and its fix, as far as chance has it go.
fn Model.follow_up(edit self, staff: Office, edit rng: Rng, cited: Int, issued: Int) {
  var day = issued
  for step in 0..rng.below(5) {
    day = min(day + rng.below(3), last_day)
    action = Action.all[if step % 2 == 0 { 0 } else { 1 + rng.below(2) }]
    @note(staff.appeal(cited, action, february(day)), day, :step(cited, action))
  }

  if rng.below(3) == 0 { @note(staff.fix(cited, february(day)), day, :fix(cited)) }
}

// Tries any step or a fix on an earlier citation, which the server may have to refuse.
fn Model.come_back(edit self, staff: Office, edit rng: Rng, day: Int) {
  citations = @history.filter(noted => noted.event is :citation(_))
  cited = (rng.choice(citations) else return).id
  if Action.all.get(rng.below(4)) is some(action) {
    @note(staff.appeal(cited, action, february(day)), day, :step(cited, action))
  } else {
    @note(staff.fix(cited, february(day)), day, :fix(cited))
  }
}

data NewPolicy is Json { since: Text, policy: Flat<Thresholds> }

fn Model.set_policy(edit self, staff: Office, edit rng: Rng, day: Int) {
  policy = Thresholds {
    window_days: 2 + rng.below(7),
    min_violations: 1 + rng.below(2),
    min_per_100_hours: 5 * rng.below(4),
    appeal_days: rng.below(3),
  }

  body = json.encode(NewPolicy { since: february(day), policy: Flat(policy) })
  @note(staff.supervisor.post("/policies", body), day, :policy(policy))
}

fn Model.inspect(edit self, staff: Office, edit rng: Rng, mine: Int, day: Int) {
  hours = 1 + rng.below(12)
  visit = staff.visit(mine, february(day), thresholds.Hours.units(hours * 100))
  @note(visit, day, :visit(mine, hours))
  if visit.status() != 201 { return }

  for at in 0..rng.below(3) {
    occurred = max(day - rng.below(2), 1)
    cited = staff.cite(added(visit), "V{added(visit)}-{at}", february(occurred))
    policy = @policy(day) else {
      expect cited.status() == 409
      return
    }

    @note(cited, day, :citation(Cited { mine, occurred, appeal_by: day + policy.appeal_days }))
    if cited.status() == 201 { @follow_up(staff, edit rng, added(cited), day) }
  }
}

fn Model.withdraw_one(edit self, staff: Office, edit rng: Rng) {
  noted = copy (rng.choice(@history) else return)
  reply = match noted.event {
    :operator(_, _) | :parents(_, _) => withdraw(staff.registrar, noted.id)
    :visit(_, _) | :fix(_) => withdraw(staff.inspector, noted.id)
    :policy(_) => withdraw(staff.supervisor, noted.id)
    :step(_, _) => withdraw(staff.officer, noted.id)
    :citation(_) => {
      expect refusal(withdraw(staff.inspector, noted.id)) == "409 permanent"
      return
    }
  }

  @expect_change(reply, (next, _) => next.history.retain(other => other.id != noted.id))
}

fn Model.step(edit self, staff: Office, edit rng: Rng) {
  (company, mine) = (pick(edit rng, @companies), pick(edit rng, @mines))
  day = 1 + rng.below(last_day)
  match rng.below(15) {
    0..=1 => @note(staff.sell(mine, company, february(day)), day, :operator(mine, company))
    2..=4 => {
      var parents = List<Int>()
      for _ in 0..rng.below(3) { parents.push(pick(edit rng, @companies)) }
      @note(staff.set_parents(company, parents, february(day)), day, :parents(company, parents))
    }
    5..=8 => @inspect(staff, edit rng, mine, day)
    9 => @set_policy(staff, edit rng, day)
    10..=11 => @come_back(staff, edit rng, day)
    else => @withdraw_one(staff, edit rng)
  }
}

// A decision needs thresholds, and all of them may have been withdrawn.
fn Model.decide(edit self, staff: Office, edit rng: Rng, today: Int) -> Int {
  if @policy(today) is none {
    expect refusal(staff.decide()) == "409 no_policy"
    @set_policy(staff, edit rng, 1)
  }

  added(staff.decide())
}

fn Model.expect_agreement(self, staff: Office, as_of: Int, day: Int) {
  query = "?as_of={as_of}&on={february(day)}"
  policy = @policy(day) else {
    expect refusal(staff.get("/repeat-offenders{query}")) == "409 no_policy"
    return
  }

  var offenders = List<Int>()
  for company in @companies {
    figures = @figures(company, day, policy.window_days)
    evidence = staff.get("/companies/{company}/evidence{query}")
    expect evidence.int_at("standing.violations") == figures.violations
    expect evidence.json_at("standing.hours") == "{figures.hours}.00"
    expect evidence.body.count(`"status":"final"`) == figures.violations
    expect staff.get("/companies/{company}/hazards{query}").int_at("items.size") == figures.hazards

    if figures.violations >= policy.min_violations
        and figures.violations * 100 >= policy.min_per_100_hours * figures.hours {
      offenders.push(company)
    }
  }

  watchlist = json.parse(staff.get("/repeat-offenders{query}").body)
  expect watchlist.at("companies").items().map(item => item.at("company_id").int()).sorted()
    == offenders
}

test "the server agrees with a plain model, now and as of earlier entries" (seed: sim.Seed) {
  set_time_limit(120s)
  with_office(staff => {
    var rng = random.new(seed)
    var model = Model {
      companies: ["A", "B", "C", "D"].map(number => staff.company(number)),
      mines: ["M", "N"].map(
        number => added(staff.registrar.post("/mines", office.listing(number)))
      ),
    }

    model.set_policy(staff, edit rng, 1)
    for mine in copy model.mines {
      (company, day) = (pick(edit rng, model.companies), 1 + rng.below(3))
      model.note(staff.sell(mine, company, february(day)), day, :operator(mine, company))
    }

    var snapshots = List<(Int, Model)>()
    for _ in 0..2 {
      for _ in 0..22 { model.step(staff, edit rng) }
      decision = model.decide(staff, edit rng, last_day)
      snapshots.push((decision, copy model))
    }

    for (as_of, snapshot) in snapshots {
      for day in [3 + rng.below(4), 7 + rng.below(3)] {
        snapshot.expect_agreement(staff, as_of, day)
      }
    }
  })
}
