import keys
import server/scenarios { Reply, anonymous }
import ./office { admin, refusal, with_offender }

with scenarios, Keys, keys.KeyChecks = office.fake_keys()

// Such as "400 unknown_name asof".
fn refusal_of_name(reply: Reply) -> Text { "{refusal(reply)} {reply.text_at("field")}" }

test "a name that its route doesn't take is refused, once the caller is known" {
  with_offender((staff, _) => {
    for (path, name) in [
      ("/repeat-offenders?asof=3", "asof"),
      ("/repeat-offenders?as_of=3&ON=2020-01-01", "ON"),
      ("/repeat-offenders?limit=1", "limit"),
      ("/repeat-offenders?as_of=&zed&asof=3", "zed"),
      ("/inspections?state=overdue", "state"),
      ("/companies?status=open", "status"),
      ("/accounts?on=2026-01-01", "on"),
    ] {
      expect refusal_of_name(admin().get(path)) == "400 unknown_name {name}"
      expect anonymous().get(path).status() == 401
    }

    entries = staff.get("/entries").body
    expect refusal_of_name(staff.supervisor.post("/decisions?on=2026-12-31", `{"reason":"Review"}`))
      == "400 unknown_name on"
    expect staff.get("/entries").body == entries

    expect staff.get("/accounts?on=2026-01-01").status() == 403
    expect staff.get("/nowhere?asof=3").status() == 404
    expect anonymous().get("/healthz?asof=3&on=").status() == 200
  })
}

test "an empty value is refused" {
  with_offender((staff, _) => {
    for (path, name) in [
      ("/repeat-offenders?as_of=", "as_of"),
      ("/repeat-offenders?on", "on"),
      ("/repeat-offenders?as_of=&as_of=3", "as_of"),
      ("/repeat-offenders?as_of=3&as_of=", "as_of"),
      ("/companies?number=", "number"),
      ("/inspections?status=", "status"),
    ] {
      reply = staff.get(path)
      expect reply.status() == 400
      expect reply.text_at("field") == name
    }
  })
}

test "an empty query or `after`, an escaped name and an `on` that changes nothing are allowed" {
  with_offender((staff, _) => {
    _ = staff.company("B")
    for (path, plain) in [
      ("/companies?", "/companies"),
      ("/companies?after=&limit=1", "/companies?limit=1"),
      ("/companies?&%6Cimit=1&", "/companies?limit=1"),
      ("/entries?on=2020-01-01", "/entries"),
    ] {
      expect staff.get(path).status() == 200
      expect staff.get(path).body == staff.get(plain).body
    }

    expect admin().call("HEAD", "/companies?limit=1", "").status() == 200
  })
}
