import keys
import tasks
import server/scenarios
import ./office { added, refusal, with_office }
import ./rules/thresholds
import ./scenes { with_cited_mine }

with scenarios, Keys, keys.KeyChecks = office.fake_keys()

test "an unfixed hazard passes to the buyer and its parent, though the violation doesn't" {
  with_office(staff => {
    _ = added(staff.set_policy())
    (seller, buyer, parent) =
      (staff.company("SELLER"), staff.company("BUYER"), staff.company("PARENT"))
    _ = added(staff.set_parents(buyer, [parent]))
    mine = staff.mine("PIT", seller)
    (fixed, unfixed) = (staff.violation(mine, "2026-05-01"), staff.violation(mine, "2026-05-02"))
    _ = added(staff.fix(fixed, "2026-05-10"))
    _ = added(staff.sell(mine, buyer, "2026-06-01"))

    for path in ["/companies/{buyer}", "/companies/{parent}", "/mines/{mine}"] {
      hazards = staff.get("{path}/hazards")
      expect hazards.int_at("items.size") == 1 and hazards.int_at("items.0.id") == unfixed
      expect hazards.int_at("items.0.hazard_held_by.operator_id") == buyer
      expect hazards.int_at("items.0.charged_to.operator_id") == seller
    }

    expect staff.get("/companies/{seller}/hazards").int_at("items.size") == 0
    expect staff.get("/companies/{seller}/hazards?on=2026-05-09").int_at("items.size") == 2
    expect staff.get("/companies/{buyer}/hazards?on=2026-05-31").int_at("items.size") == 0
    expect not staff.get("/citations/{fixed}").contains("hazard_held_by")
  })
}

test "only a fix closes a hazard, and only once" {
  with_office(staff => {
    _ = added(staff.set_policy())
    mine = staff.mine("PIT", staff.company("ACME"))
    cited = staff.violation(mine, "2026-05-01")
    _ = added(staff.appeal(cited, :filed, "2026-05-02"))
    _ = added(staff.appeal(cited, :cancelled, "2026-05-03"))
    expect staff.get("/mines/{mine}/hazards").int_at("items.size") == 1

    expect refusal(staff.fix(cited, "2026-04-30")) == "409 out_of_order"
    expect refusal(staff.fix(cited, "2027-03-02")) == "400 future_date"
    _ = added(staff.fix(cited, "2026-05-04"))
    expect refusal(staff.fix(cited, "2026-05-05")) == "409 already_fixed"
    expect staff.get("/mines/{mine}/hazards").int_at("items.size") == 0
    expect staff.get("/citations/{cited}").text_at("fix.day") == "2026-05-04"
  })
}

test "a fix's refusals come in order" {
  with_cited_mine((staff, ids) => {
    _ = added(staff.fix(ids.citation, "2026-10-05"))
    expect staff.fix(ids.visit, "2099-01-01").status() == 404
    expect refusal(staff.fix(ids.citation, "2099-01-01")) == "400 future_date"
    expect refusal(staff.fix(ids.citation, "2026-09-30")) == "409 out_of_order"
    expect refusal(staff.fix(ids.citation, "2026-10-06")) == "409 already_fixed"
  })
}

test "a buyer that pages through its hazards sees each unfixed one once" {
  with_office(staff => {
    _ = added(staff.set_policy())
    (mine, buyer) = (staff.mine("PIT", staff.company("SELLER")), staff.company("BUYER"))
    cited = [1, 2, 3, 4].map(
      hours => staff.violation(mine, "2026-05-01", thresholds.Hours.units(hours * 100))
    )
    _ = added(staff.fix(cited[1], "2026-05-02"))
    _ = added(staff.sell(mine, buyer, "2026-06-01"))

    first = staff.get("/companies/{buyer}/hazards?limit=2")
    rest = staff.get("/companies/{buyer}/hazards?after={first.text_at("next")}")
    expect first.int_at("items.size") == 2 and rest.int_at("items.size") == 1
    expect [first.int_at("items.0.id"), first.int_at("items.1.id"), rest.int_at("items.0.id")]
      == [cited[0], cited[2], cited[3]]
  })
}

test "when two inspectors fix a hazard at once, only one fix stands" {
  with_office(staff => {
    _ = added(staff.set_policy())
    cited = staff.violation(staff.mine("PIT", staff.company("ACME")), "2026-05-01")
    days = ["2026-05-02", "2026-05-03"]
    statuses = tasks.map_index(2, i => staff.fix(cited, days[i]).status())
    expect statuses.sorted() == [201, 409]
    expect staff.get("/citations/{cited}").text_at("fix.day")
      == if statuses[0] == 201 { days[0] } else { days[1] }
  })
}
