import keys
import tasks
import server/scenarios
import ./office { added, refusal, with_office, withdraw }
import ./rules/control { Controllers }
import ./scenes { with_cited_mine }

with scenarios, Keys, keys.KeyChecks = office.fake_keys()

test "selling a mine or its operator leaves earlier violations where they were" {
  with_office(staff => {
    _ = added(staff.set_policy())
    (seller, buyer) = (staff.company("SELLER"), staff.company("BUYER"))
    (old_parent, new_parent) = (staff.company("OLD"), staff.company("NEW"))
    mine = staff.mine("PIT", seller)
    _ = added(staff.set_parents(seller, [old_parent]))
    before = staff.violation(mine, "2026-05-31")
    _ = added(staff.sell(mine, buyer, "2026-06-01"))
    _ = added(staff.set_parents(seller, [new_parent], "2026-06-01"))

    visit = added(staff.visit(mine, "2026-06-01"))
    found_late = added(staff.cite(visit, "LATE", occurred_on: "2026-05-20"))
    after = added(staff.cite(visit, "AFTER"))

    sellers = json.encode(Controllers { operator_id: seller, parent_ids: [old_parent] })
    expect staff.get("/citations/{before}").json_at("charged_to") == sellers
    expect staff.get("/citations/{found_late}").json_at("charged_to") == sellers
    expect staff.get("/citations/{after}").int_at("charged_to.operator_id") == buyer
    expect staff.get("/mines/{mine}/citations").int_at("items.size") == 3
    expect staff.get("/mines/{mine}/citations?on=2026-05-31").int_at("items.size") == 1
  })
}

test "a sale that's reported late gives the buyer the violations from after it" {
  with_office(staff => {
    _ = added(staff.set_policy())
    (seller, buyer) = (staff.company("SELLER"), staff.company("BUYER"))
    mine = staff.mine("PIT", seller)
    cited = staff.violation(mine, "2026-07-01")
    _ = added(staff.sell(mine, buyer, "2026-06-01"))

    expect staff.get("/citations/{cited}").int_at("charged_to.operator_id") == buyer
    expect staff.get("/citations/{cited}?as_of={cited}").int_at("charged_to.operator_id") == seller
  })
}

test "a citation is entered once, and keeps the deadline that it was issued with" {
  with_office(staff => {
    visit = added(staff.visit(staff.mine("PIT", staff.company("ACME")), "2026-06-01"))
    expect refusal(staff.cite(visit, "C1")) == "409 no_policy"

    _ = added(staff.set_policy(appeal_days: 30))
    cited = added(staff.cite(visit, "C1"))
    _ = added(staff.set_policy(appeal_days: 5))
    expect staff.get("/citations/{cited}").text_at("appeal_by") == "2026-07-01"

    expect refusal(staff.cite(visit, "C1")) == "409 number_taken"
    expect refusal(staff.cite(visit, "C2", occurred_on: "2026-06-02")) == "409 out_of_order"
    expect refusal(staff.cite(visit, "C2", occurred_on: "2019-12-31")) == "409 no_operator"
    expect staff.cite(cited, "C2").status() == 404
  })
}

test "a citation's refusals come in order" {
  with_cited_mine((staff, ids) => {
    _ = added(withdraw(staff.supervisor, staff.get("/policy").int_at("id")))
    expect refusal(staff.cite(ids.visit, "9001", occurred_on: "2026-10-02")) == "409 out_of_order"
    expect refusal(staff.cite(ids.visit, "9001", occurred_on: "2019-12-31")) == "409 no_operator"
    expect refusal(staff.cite(ids.visit, "9001")) == "409 no_policy"

    _ = added(staff.set_policy("2000-01-01", min_violations: 1))
    expect refusal(staff.cite(ids.visit, "9001")) == "409 number_taken"
  })
}

test "a deadline outlasts its thresholds" {
  with_cited_mine((staff, ids) => {
    mistake = added(staff.set_policy("2026-01-01", min_violations: 1, appeal_days: 3000))
    id = added(staff.cite(ids.visit, "9002"))
    _ = added(withdraw(staff.supervisor, mistake))

    cited = staff.get("/citations/{id}")
    expect cited.text_at("appeal_by") == "2034-12-18"
    expect cited.text_at("status") == "open_to_appeal"
    expect staff.get("/companies/{ids.a}/evidence").int_at("standing.violations") == 1
  })
}

test "a withdrawn citation's number is free for one new citation, each time" {
  with_office(staff => {
    _ = added(staff.set_policy())
    acme = staff.company("ACME")
    visits = ["M", "N", "O"].map(mine => added(staff.visit(staff.mine(mine, acme), "2026-11-21")))
    for visit in visits {
      cited = added(staff.cite(visit, "9001"))
      for again in visits {
        expect refusal(staff.cite(again, "9001")) == "409 number_taken"
      }

      _ = added(withdraw(staff.officer, cited))
    }
  })
}

test "no two standing citations share a number, when entries race each other and a withdrawal" {
  with_office(staff => {
    _ = added(staff.set_policy())
    mine = staff.mine("PIT", staff.company("ACME"))
    visit = added(staff.visit(mine, "2026-11-21"))

    // One inspector's requests take turns by their token, so this needs several.
    inspectors = ["ian", "ivy", "isa"].map(name => office.hire(name, :inspector))
    is_already_free = each(true, false)
    mistake = added(staff.cite(visit, "9001"))
    if is_already_free { _ = added(withdraw(staff.officer, mistake)) }

    body = `{"number":"9001","description":"Loose roof"}`
    (statuses, _) = simulate(
      only: [],
      () => tasks.all(
        () => tasks.map_index(
          3,
          i => inspectors[i].post("/visits/{visit}/citations", body).status(),
        ),
        () => if not is_already_free { _ = added(withdraw(staff.officer, mistake)) },
      ),
    )

    entered = statuses.count(status => status == 201)
    expect entered == 1 or (entered == 0 and not is_already_free)
    expect statuses.count(status => status == 409) == 3 - entered
    expect staff.get("/mines/{mine}/citations").int_at("items.size") == entered
  })
}
