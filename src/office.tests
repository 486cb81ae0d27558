// Helpers for the tests that run the real server beside an empty database. Their clock starts on
// 2027-03-01.
import json
import keys { FakeKeys }
import server/db { Schema }
import server/scenarios { Reply, TestClient, as_user }
import server/test_db
import ./access { Role }
import ./database
import ./main
import ./rules/finality { Action }
import ./rules/thresholds { CountBy, Hours }

const admin_token: Str = "the admin's token for tests"

// The test database accepts any client, so its password is empty.
pub fn fake_keys() -> FakeKeys {
  FakeKeys.with_keys([("DATABASE_URL", "".bytes), ("ADMIN_TOKEN", admin_token.bytes)])
}

pub fn with_server(settings: [Str] = [], scene: fn()) {
  test_db.run(main.main, database.Migrations.steps, settings: settings, scene)
}

pub fn with_token(name: Str, token: Str) -> TestClient {
  as_user(name).with_header("authorization", "Bearer {token}")
}

pub fn admin() -> TestClient { with_token("admin", admin_token) }

pub fn hire(name: Str, role: Role) -> TestClient {
  id = admin()
    .post("/accounts", json.object().put("name", name).put("role", role).finish())
    .int_at("id")
  with_token(name, admin().post("/accounts/{id}/token", "").text_at("token"))
}

pub fn account_of(name: Str) -> Int {
  accounts = admin().get("/accounts")
  for at in 0..accounts.int_at("items.size") {
    if accounts.text_at("items.{at}.name") == name { return accounts.int_at("items.{at}.id") }
  }

  panic("someone of that name was hired")
}

// One person in each role that writes records.
pub data Office {
  inspector: TestClient,
  registrar: TestClient,
  officer: TestClient,
  supervisor: TestClient,
}

pub fn hire_all() -> Office {
  Office {
    inspector: hire("ida", :inspector),
    registrar: hire("reg", :registrar),
    officer: hire("abe", :appeals_officer),
    supervisor: hire("sue", :supervisor),
  }
}

// One account's changes take turns anyway, so a race needs several.
pub fn Office.with_new_supervisor(self, name: Str) -> Office {
  Office { ..self, supervisor: hire(name, :supervisor) }
}

pub fn Office.with_new_inspector(self, name: Str) -> Office {
  Office { ..self, inspector: hire(name, :inspector) }
}

pub fn with_office(scene: fn(Office)) { with_server(() => scene(hire_all())) }

// The id of what a request added.
pub fn added(reply: Reply) -> Int {
  expect reply.status() == 201
  reply.int_at("id")
}

// A refusal's status and code, such as "409 number_taken".
pub fn refusal(reply: Reply) -> Text { "{reply.status()} {reply.text_at("code")}" }

pub fn registration(number: Str) -> Text {
  json.object().put("number", number).put("name", "Name of {number}").finish()
}

pub fn Office.get(self, path: Str) -> Reply { @inspector.get(path) }

// The ids of the companies on the list, in its order.
pub fn Office.listed(self, query: Str = "") -> List<Int> {
  list = @get("/repeat-offenders{query}")
  List.filled_by(list.int_at("companies.size"), at => list.int_at("companies.{at}.company_id"))
}

pub fn Office.company(self, number: Str) -> Int {
  added(@registrar.post("/companies", registration(number)))
}

// A mine that this company has run since 2020.
pub fn Office.mine(self, number: Str, operator_id: Int) -> Int {
  id = added(@registrar.post("/mines", registration(number)))
  _ = added(@sell(id, operator_id, "2020-01-01"))
  id
}

pub fn Office.sell(self, mine_id: Int, buyer_id: Int, since: Str) -> Reply {
  body = json.object().put("operator_id", buyer_id).put("since", since).finish()
  @registrar.post("/mines/{mine_id}/operators", body)
}

pub fn Office.set_parents(
  self,
  company_id: Int,
  parent_ids: [Int],
  since: Str = "2020-01-01",
) -> Reply {
  body = json.object().put("parent_ids", parent_ids).put("since", since).finish()
  @registrar.post("/companies/{company_id}/parents", body)
}

// By default, two violations in 365 days at 10 or more per 100 hours, with 30 days to appeal.
pub fn Office.set_policy(
  self,
  since: Str = "2020-01-01",
  min_violations: Int = 2,
  window_days: Int = 365,
  appeal_days: Int = 30,
  min_per_100_hours: Int = 10,
  count_by: CountBy? = none,
) -> Reply {
  var body = json.object()
    .put("since", since)
    .put("window_days", window_days)
    .put("min_violations", min_violations)
    .put("min_per_100_hours", min_per_100_hours)
    .put("appeal_days", appeal_days)
  if count_by is some(way) { body = body.put("count_by", way) }
  @supervisor.post("/policies", body.finish())
}

pub fn Office.visit(self, mine_id: Int, day: Str, hours: Hours = 8) -> Reply {
  @inspector.post(
    "/mines/{mine_id}/visits",
    json.object().put("day", day).put("hours", hours).finish(),
  )
}

pub fn Office.cite(self, visit_id: Int, number: Str, occurred_on: Str? = none) -> Reply {
  var body = json.object().put("number", number).put("description", "Loose roof")
  if occurred_on is some(day) { body = body.put("occurred_on", day) }
  @inspector.post("/visits/{visit_id}/citations", body.finish())
}

// A visit with one citation, whose id this returns.
pub fn Office.violation(self, mine_id: Int, day: Str, hours: Hours = 8) -> Int {
  visit_id = added(@visit(mine_id, day, hours))
  added(@cite(visit_id, "V{visit_id}"))
}

pub fn Office.appeal(self, citation_id: Int, action: Action, day: Str) -> Reply {
  body = json.object().put("action", action).put("day", day).put("reason", "As argued").finish()
  @officer.post("/citations/{citation_id}/appeal", body)
}

pub fn Office.fix(self, citation_id: Int, day: Str) -> Reply {
  @inspector.post("/citations/{citation_id}/fix", json.object().put("day", day).finish())
}

pub fn Office.decide(self) -> Reply {
  @supervisor.post("/decisions", `{"reason":"Quarterly review"}`)
}

pub fn Office.order(
  self,
  decision_id: Int,
  hours: Hours = 10,
  due_by: Str = "2027-03-31",
) -> Reply {
  body = json.object().put("hours", hours).put("due_by", due_by).finish()
  @supervisor.post("/decisions/{decision_id}/order", body)
}

pub fn Office.release(self, decision_id: Int, company_id: Int) -> Reply {
  body = json.object().put("company_id", company_id).put("reason", "Off the list").finish()
  @supervisor.post("/decisions/{decision_id}/releases", body)
}

pub fn withdraw(client: TestClient, entry_id: Int) -> Reply {
  client.post("/entries/{entry_id}/withdrawal", `{"reason":"Entered in error"}`)
}

pub fn reinstate(client: TestClient, citation_id: Int) -> Reply {
  client.post("/citations/{citation_id}/reinstatement", `{"reason":"Wrong digit"}`)
}
