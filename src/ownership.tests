import keys
import tasks
import server/scenarios
import ./office { added, refusal, with_office }
import ./scenes { with_cited_mine }

with scenarios, Keys, keys.KeyChecks = office.fake_keys()

test "a mine's operator depends on the day, and on what had been entered" {
  with_office(staff => {
    (seller, buyer) = (staff.company("SELLER"), staff.company("BUYER"))
    mine = staff.mine("PIT", seller)
    sale = added(staff.sell(mine, buyer, "2026-06-01"))

    expect staff.get("/mines/{mine}/control").int_at("operator_id") == buyer
    expect staff.get("/mines/{mine}/control?on=2026-05-31").int_at("operator_id") == seller
    expect staff.get("/mines/{mine}/control?as_of={sale - 1}").int_at("operator_id") == seller
    expect refusal(staff.get("/mines/{mine}/control?on=2019-12-31")) == "409 no_operator"
    expect staff.get("/mines/{mine}/operators").int_at("items.size") == 2
  })
}

test "an operator's record needs a real mine and a real company" {
  with_office(staff => {
    company = staff.company("ACME")
    mine = staff.mine("PIT", company)
    expect staff.sell(mine, mine, "2026-06-01").status() == 404
    expect staff.sell(company, company, "2026-06-01").status() == 404
  })
}

test "a mine's controllers include the parents of its operator's parents" {
  with_office(staff => {
    (operator, holding, top) = (staff.company("OP"), staff.company("HOLD"), staff.company("TOP"))
    mine = staff.mine("PIT", operator)
    _ = added(staff.set_parents(operator, [holding, holding]))
    _ = added(staff.set_parents(holding, [top], "2026-06-01"))

    expect staff.get("/mines/{mine}/control").json_at("parent_ids") == "[{holding},{top}]"
    expect staff.get("/mines/{mine}/control?on=2026-05-31").json_at("parent_ids") == "[{holding}]"
    expect staff.get("/companies/{operator}/parents").json_at("items.0.parent_ids") == "[{holding}]"
    expect staff.set_parents(operator, [mine]).status() == 404
    expect refusal(staff.set_parents(top, [operator])) == "409 ownership_loop"
  })
}

test "parents are counted as they're sent, and recorded once each" {
  with_cited_mine((staff, ids) => {
    expect staff.set_parents(ids.a, List.filled(101, ids.b)).status() == 400
    _ = added(staff.set_parents(ids.a, List.filled(100, ids.b)))

    history = staff.get("/companies/{ids.a}/parents")
    expect history.int_at("items.size") == 1
    expect history.json_at("items.0.parent_ids") == "[{ids.b}]"
  })
}

test "when two companies are made each other's parent at once, one is refused" {
  with_office(staff => {
    pair = [staff.company("A"), staff.company("B")]
    statuses = tasks.map_index(2, i => staff.set_parents(pair[i], [pair[1 - i]]).status())
    expect statuses.sorted() == [201, 409]
  })
}
