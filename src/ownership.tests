import keys
import server/scenarios
import ./office { added, refusal, with_office }

with scenarios, Keys, keys.KeyChecks = office.fake_keys()

test "a mine's operator depends on the day, and on what had been entered" {
  with_office(staff => {
    (seller, buyer) = (staff.company("SELLER"), staff.company("BUYER"))
    mine = staff.mine("PIT", seller)
    sale = added(staff.sell(mine, buyer, "2026-06-01"))

    expect staff.get("/mines/{mine}/control").int_at("operator_id") == buyer
    expect staff.get("/mines/{mine}/control?on=2026-05-31").int_at("operator_id") == seller
    expect staff.get("/mines/{mine}/control?as_of={sale - 1}").int_at("operator_id") == seller
    expect refusal(staff.get("/mines/{mine}/control?on=2019-12-31")) == "409 no_operator"
    expect staff.get("/mines/{mine}/operators").int_at("items.size") == 2
  })
}

test "an operator's record needs a real mine and a real company" {
  with_office(staff => {
    company = staff.company("ACME")
    mine = staff.mine("PIT", company)
    expect staff.sell(mine, mine, "2026-06-01").status() == 404
    expect staff.sell(company, company, "2026-06-01").status() == 404
  })
}
