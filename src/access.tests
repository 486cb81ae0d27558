import tasks
import server/access_test { Customer }
import server/db
import server/request_search
import server/scenarios { TestClient, anonymous, wait }
import server/test_db
import ./office { Office, added, admin, registration, with_office, with_server, withdraw }

with scenarios, Keys, keys.KeyChecks = office.fake_keys()

// `writes` has the author, the path and the body of a request for each kind of record.
data Requests { writes: List<(TestClient, Text, Text)>, reads: List<Text> }

// Enters the records that they need.
fn valid_requests(staff: Office) -> Requests {
  _ = added(staff.set_policy())
  acme = staff.company("ACME")
  mine = staff.mine("PIT", acme)
  visit = added(staff.visit(mine, "2026-06-01"))
  cited = added(staff.cite(visit, "C1"))
  _ = added(staff.cite(visit, "C0"))
  withdrawn = added(staff.cite(visit, "C3"))
  _ = added(withdraw(staff.officer, withdrawn))
  decision = added(staff.decide())
  ordered = added(staff.decide())
  _ = added(staff.order(ordered))
  _ = added(staff.set_policy(min_violations: 9))  // so that the company can be released
  policy = `{"since":"2026-01-01","window_days":9,"min_violations":1,"min_per_100_hours":1,"appeal_days":9}`

  writes: List<(TestClient, Text, Text)> = [
    (staff.registrar, "/companies", registration("NEW")),
    (staff.registrar, "/mines", registration("NEW")),
    (
      staff.registrar,
      "/mines/{mine}/operators",
      json.object().put("operator_id", acme).put("since", "2026-01-01").finish(),
    ),
    (staff.registrar, "/companies/{acme}/parents", `{"parent_ids":[],"since":"2026-01-01"}`),
    (staff.inspector, "/mines/{mine}/visits", `{"day":"2026-06-01","hours":1}`),
    (staff.inspector, "/visits/{visit}/citations", `{"number":"C2","description":"Dust"}`),
    (staff.inspector, "/citations/{cited}/fix", `{"day":"2026-06-01"}`),
    (
      staff.officer,
      "/citations/{cited}/appeal",
      `{"action":"filed","day":"2026-06-01","reason":"No"}`,
    ),
    (staff.officer, "/citations/{withdrawn}/reinstatement", `{"reason":"Wrong digit"}`),
    (staff.supervisor, "/policies", policy),
    (staff.supervisor, "/decisions", `{"reason":"Review"}`),
    (staff.supervisor, "/decisions/{decision}/order", `{"hours":10,"due_by":"2027-03-31"}`),
    (
      staff.supervisor,
      "/decisions/{decision}/releases",
      json.object().put("company_id", acme).put("reason", "Clean").finish(),
    ),
  ]

  Requests {
    writes,
    reads: [
      "/entries",
      "/repeat-offenders",
      "/citations/{cited}",
      "/companies/{acme}/evidence",
      "/inspections",
      "/decisions/{ordered}/order",
      "/decisions/{decision}/releases",
    ],
  }
}

test "each kind of record can be entered and withdrawn by just one role" {
  with_office(staff => {
    Requests { writes, reads } = valid_requests(staff)
    everyone = [staff.registrar, staff.inspector, staff.officer, staff.supervisor, admin()]
    for (author, path, body) in writes {
      others = everyone.filter(client => client.name != author.name)
      expect anonymous().post(path, body).status() == 401
      for other in others { expect other.post(path, body).status() == 403 }
      id = added(author.post(path, body))
      withdrawer = if path.ends_with("/citations") { staff.officer.name } else { author.name }
      for other in everyone.filter(client => client.name != withdrawer) {
        expect withdraw(other, id).status() == 403
      }
    }

    for path in reads {
      expect anonymous().get(path).status() == 401
      for client in everyone { expect client.get(path).status() == 200 }
    }
  })
}

test "no request gets through once its token has ended, even if it was begun earlier" {
  with_office(staff => {
    Requests { writes, reads } = valid_requests(staff)
    ann = office.hire("ann", :admin)
    var calls = writes.map(((author, path, body)) => author.new_request("POST", path, body))
    calls.extend(reads.map(path => staff.inspector.new_request("GET", path, `{}`)))
    calls.extend([
      staff.supervisor.new_request("POST", "/entries/1/withdrawal", `{"reason":"Spite"}`),
      ann.new_request("GET", "/accounts", `{}`),
      ann.new_request("POST", "/accounts", `{"name":"Friend","role":"admin"}`),
      ann.new_request("POST", "/accounts/2/token", `{}`),
      ann.new_request("DELETE", "/accounts/2/token", `{}`),
    ])

    (ending, ended) = each(("DELETE", 204), ("POST", 201))
    for call in calls {
      token_path = "/accounts/{office.account_of(call.client)}/token"
      client = office.with_token(call.client, admin().post(token_path, "").text_at("token"))
      (reply, _) = tasks.all(
        () => client.with_slow_body(2s).call(call.method, call.path, call.body),
        () => {
          wait(1s)
          expect admin().call(ending, token_path, "").status() == ended
        },
      )

      expect reply.status() == 401
    }
  })
}

test "nothing is entered under a token after its revocation has been answered" {
  with_server(() => {
    reg = office.hire("reg", :registrar)
    (statuses, entered) = simulate(
      only: [],
      () => tasks.all(
        () => tasks.map_index(3, i => reg.post("/companies", registration("C{i}")).status()),
        () => {
          expect admin().delete("/accounts/2/token").status() == 204
          admin().get("/entries").int_at("items.size")
        },
      ),
    )

    expect statuses.count(status => status == 201) == entered
    expect statuses.count(status => status == 401) == 3 - entered
  })
}

// Enters one of each kind of record.
fn fill(staff: Office, prefix: Str) {
  _ = added(staff.set_policy(min_violations: 1))
  (operator, parent) = (staff.company("{prefix}-OP"), staff.company("{prefix}-PARENT"))
  _ = staff.company("{prefix}-UNLISTED")
  _ = added(staff.set_parents(operator, [parent]))
  mine = staff.mine("{prefix}-PIT", operator)
  cited = staff.violation(mine, "2026-06-01")
  _ = added(staff.appeal(cited, :filed, "2026-06-02"))
  _ = added(staff.appeal(cited, :upheld, "2026-06-03"))
  _ = added(withdraw(staff.inspector, added(staff.fix(cited, "2026-06-03"))))
  decision = added(staff.decide())
  _ = staff.get("/decisions/{decision}/evidence/{parent}")
  _ = added(staff.order(decision))
  lenient = added(staff.set_policy(min_violations: 9))
  _ = added(staff.release(decision, parent))
  _ = added(withdraw(staff.supervisor, lenient))

  // This ends up withdrawn, so that the search below has one to reinstate.
  doubtful = staff.violation(mine, "2026-06-02")
  _ = added(withdraw(staff.officer, doubtful))
  _ = added(office.reinstate(staff.officer, doubtful))
  _ = added(withdraw(staff.officer, doubtful))
}

const record_tables: [Literal] = [
  "entry", "company", "mine", "operator_record", "parent_record", "policy", "visit", "citation",
  "appeal_step", "fix", "decision", "listing", "unlisted", "order_record", "release_record",
]

test "the database itself refuses to change or delete a record" {
  with_office(staff => {
    fill(staff, "A")
    with db.Pool = db.new_pool(), db.Db = test_db.of_scene() {
      for table in record_tables {
        (name, column) =
          (Sql.name(table), Sql.name(if table is "listing" | "unlisted" { "hours" } else { "id" }))
        expect db.one<Int>(db.unchecked("select count(*) from {name}")) is some(count) and count > 0
        expect db.execute(db.unchecked("update {name} set {column} = {column}")) fails
        expect db.execute(db.unchecked("delete from {name}")) fails
      }
    }
  })
}

fn set_up(name: Str) -> Customer {
  staff = office.hire_all()
  fill(staff, name.upper_ascii())
  Customer { people: [admin(), staff.registrar, staff.inspector, staff.officer, staff.supervisor] }
}

test "no request makes the server panic or answer 500" (seed: request_search.Seed) {
  set_time_limit(5m)
  request_search.run(scene => with_server(scene), seed, set_up, requests: 300)
}
