import keys
import server/scenarios
import ./office { listing, refusal, with_office }

with scenarios, Keys, keys.KeyChecks = office.fake_keys()

test "a company is registered once, under one spelling of its number" {
  with_office(staff => {
    (acme, _) = (staff.company("ACME-1"), staff.company("BOLT"))
    expect staff.get("/companies/{acme}").text_at("name") == "Name of ACME-1"
    expect staff.get("/companies?number=ACME-1").int_at("items.size") == 1
    expect staff.get("/companies/99").status() == 404
    expect refusal(staff.registrar.post("/companies", listing("ACME-1"))) == "409 number_taken"
    expect staff.registrar.post("/companies", listing("acme-1")).status() == 400
    expect staff.inspector.post("/companies", listing("COAL")).status() == 403
  })
}

test "a mine is registered once" {
  with_office(staff => {
    pit = staff.mine("46-01437", staff.company("ACME"))
    expect staff.get("/mines/{pit}").text_at("number") == "46-01437"
    expect staff.get("/mines?number=46-01437").int_at("items.0.id") == pit
    expect staff.get("/mines?number=46-0").int_at("items.size") == 0
    expect refusal(staff.registrar.post("/mines", listing("46-01437"))) == "409 number_taken"
  })
}
