import keys
import server/scenarios { Reply, anonymous, fill_in_path, served_routes }
import ./office { added, admin, refusal }
import ./scenes { with_cited_mine }

with scenarios, Keys, keys.KeyChecks = office.fake_keys()

// Such as "400 unknown_name asof".
fn refusal_of_name(reply: Reply) -> Text { "{refusal(reply)} {reply.text_at("field")}" }

test "a name that its route doesn't take is refused, once the caller is known" {
  with_cited_mine((staff, _) => {
    for (path, name) in [
      ("/repeat-offenders?asof=3", "asof"),
      ("/repeat-offenders?as_of=3&ON=2020-01-01", "ON"),
      ("/repeat-offenders?limit=1", "limit"),
      ("/repeat-offenders?as_of=&zed&asof=3", "zed"),
      ("/inspections?state=overdue", "state"),
      ("/companies?status=open", "status"),
      ("/accounts?on=2026-01-01", "on"),
    ] {
      expect refusal_of_name(admin().get(path)) == "400 unknown_name {name}"
      expect anonymous().get(path).status() == 401
    }

    entries = staff.get("/entries").body
    expect refusal_of_name(staff.supervisor.post("/decisions?on=2026-12-31", `{"reason":"Review"}`))
      == "400 unknown_name on"
    expect staff.get("/entries").body == entries

    expect staff.get("/accounts?on=2026-01-01").status() == 403
    expect staff.get("/nowhere?asof=3").status() == 404
    expect anonymous().get("/healthz?asof=3&on=").status() == 200
  })
}

test "an empty value is refused" {
  with_cited_mine((staff, _) => {
    for (path, name) in [
      ("/repeat-offenders?as_of=", "as_of"),
      ("/repeat-offenders?on", "on"),
      ("/repeat-offenders?as_of=&as_of=3", "as_of"),
      ("/repeat-offenders?as_of=3&as_of=", "as_of"),
      ("/companies?limit=&limit=1", "limit"),
      ("/companies?number=", "number"),
      ("/inspections?status=", "status"),
    ] {
      reply = staff.get(path)
      expect reply.status() == 400
      expect reply.text_at("field") == name
    }
  })
}

test "an empty query or `after`, an escaped name and an `on` that changes nothing are allowed" {
  with_cited_mine((staff, _) => {
    for (path, plain) in [
      ("/companies?", "/companies"),
      ("/companies?after=&limit=1", "/companies?limit=1"),
      ("/companies?&%6Cimit=1&", "/companies?limit=1"),
      ("/entries?on=2020-01-01", "/entries"),
    ] {
      expect staff.get(path).status() == 200
      expect staff.get(path).body == staff.get(plain).body
    }

    expect admin().call("HEAD", "/companies?limit=1", "").status() == 200
  })
}

const names: List<Text> = [
  "on", "as_of", "after", "limit", "number", "status", "decision_id", "mine_id", "company_id",
]

// The names that a route should take, going by NOTES.md and by what the route replies.
fn names_for(method: Str, pattern: Str, path: Str) -> List<Text> {
  if method != "GET" { return [] }

  var taken = List<Text>()
  if pattern != "/accounts" { taken.extend(["on", "as_of"]) }
  if admin().get(path).body.starts_with(`{"items":`) { taken.extend(["after", "limit"]) }
  if pattern is "/companies" | "/mines" { taken.push("number") }
  if pattern == "/inspections" {
    taken.extend(["status", "decision_id", "mine_id", "company_id"])
  }

  taken
}

// The routes come from the server, so this covers any that's added later.
test "every route reads each name that it takes, and refuses any other" {
  set_time_limit(120s)
  with_cited_mine((staff, ids) => {
    decision = added(staff.decide())
    _ = added(staff.order(decision))
    values = [ids.a, ids.m, ids.citation, decision].map(id => "{id}")
    routes = served_routes().filter(((_, pattern)) => pattern != "/healthz")
    expect routes.size >= 40

    for (method, pattern) in routes {
      path = fill_in_path(pattern, values)
          .first_where(filled => method != "GET" or admin().get(filled).status() == 200)
        else panic("one of those ids fits {pattern}")
      taken = names_for(method, pattern, path)

      for name in names.flat_map(known => [known, known.upper_ascii(), "{known}s"]) {
        // No name can have the value "?", so a route that reads it has to refuse it.
        for value in ["?", ""] {
          reply = admin().call(method, "{path}?{name}={value}", "")
          if not taken.has(name) {
            expect refusal_of_name(reply) == "400 unknown_name {name}"
          } else if name == "after" and value == "" {
            expect reply.body == admin().get(path).body
          } else {
            expect reply.status() == 400 and not reply.contains("unknown_name")
            if name != "after" { expect reply.text_at("field") == name }
          }
        }
      }
    }
  })
}
