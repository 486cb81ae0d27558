import keys
import server/scenarios
import ./office { added, registration, refusal, with_office }
import ./scenes { with_cited_mine }

with scenarios, Keys, keys.KeyChecks = office.fake_keys()

test "a company is registered once, under one spelling of its number" {
  with_office(staff => {
    (acme, _) = (staff.company("ACME-1"), staff.company("BOLT"))
    expect staff.get("/companies/{acme}").text_at("name") == "Name of ACME-1"
    expect staff.get("/companies?number=ACME-1").int_at("items.size") == 1
    expect staff.get("/companies/99").status() == 404
    expect refusal(staff.registrar.post("/companies", registration("ACME-1"))) == "409 number_taken"
    expect staff.registrar.post("/companies", registration("acme-1")).status() == 400
    expect staff.inspector.post("/companies", registration("COAL")).status() == 403
  })
}

test "a mine is registered once" {
  with_office(staff => {
    pit = staff.mine("46-01437", staff.company("ACME"))
    expect staff.get("/mines/{pit}").text_at("number") == "46-01437"
    expect staff.get("/mines?number=46-01437").int_at("items.0.id") == pit
    expect staff.get("/mines?number=46-0").int_at("items.size") == 0
    expect refusal(staff.registrar.post("/mines", registration("46-01437"))) == "409 number_taken"
  })
}

test "each register has its own numbers" {
  with_cited_mine((staff, _) => {
    company = added(staff.registrar.post("/companies", registration("9001")))
    mine = added(staff.registrar.post("/mines", registration("9001")))

    for (path, noun, id, other_id) in [
      ("/companies", "company", company, mine),
      ("/mines", "mine", mine, company),
    ] {
      found = staff.get("{path}?number=9001&on=2000-01-01")
      expect found.int_at("items.size") == 1 and found.int_at("items.0.id") == id

      second = staff.registrar.post(path, registration("9001"))
      expect refusal(second) == "409 number_taken"
      expect second.text_at("error") == "another {noun} has that number"

      missing = staff.get("{path}/{other_id}")
      expect missing.status() == 404
      expect missing.text_at("error") == "there's no {noun} {other_id}"
    }
  })
}
