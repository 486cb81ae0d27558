// Bringing back a citation that was withdrawn by mistake. Days are in 2027.
import json
import keys
import tasks
import server/scenarios { day, move_clock }
import ./office { Office, added, refusal, reinstate, withdraw }
import ./scenes { CitedMine, with_cited_mine, with_decision }

with scenarios, Keys, keys.KeyChecks = office.fake_keys()

// The citation was withdrawn on 03-01, by the entry whose id the scene is given. It's now 03-05.
fn with_withdrawn(scene: fn(Office, CitedMine, Int)) {
  with_cited_mine(visited_on: "2027-01-10", today: "2027-03-01", (staff, ids) => {
    withdrawal = added(withdraw(staff.officer, ids.citation))
    move_clock(day * 4)
    scene(staff, ids, withdrawal)
  })
}

fn violations(staff: Office, company_id: Int, query: Str = "") -> Int {
  staff.get("/companies/{company_id}/evidence?{query}").int_at("standing.violations")
}

test "a reinstated citation is back as it was, for every day" {
  with_cited_mine(visited_on: "2027-01-10", today: "2027-03-01", (staff, ids) => {
    path = "/citations/{ids.citation}"
    before = staff.get(path).body
    _ = added(withdraw(staff.officer, ids.citation))
    move_clock(day * 4)
    expect staff.listed() == [] and staff.get(path).status() == 404

    id = added(reinstate(staff.officer, ids.citation))
    expect staff.get(path).body == before
    for query in ["", "?on=2027-03-03"] {
      expect staff.get("/repeat-offenders{query}").json_at("companies")
        == `[{"company_id":2,"violations":1,"under_appeal":0,"hours":8.00}]`
    }

    expect staff.get("{path}?on=2027-02-09").text_at("status") == "open_to_appeal"

    entry = staff.get("/entries/{id}")
    expect entry.int_at("account_id") == office.account_of(staff.officer.name)
    expect entry.text_at("kind") == "citation" and entry.text_at("reason") == "Wrong digit"
    expect entry.int_at("reinstates") == ids.citation and not entry.contains("withdraws")
    expect not staff.get("/entries?as_of={id - 1}").contains("reinstates")
  })
}

test "only an appeals officer reinstates, and only a withdrawn citation" {
  with_withdrawn((staff, ids, withdrawal) => {
    for other in [staff.inspector, staff.registrar, staff.supervisor, office.admin()] {
      for id in [ids.citation, ids.visit, 99] { expect reinstate(other, id).status() == 403 }
    }

    path = "/citations/{ids.citation}/reinstatement"
    for reason in [" ", "x".repeat(5_001)] {
      expect staff.officer.post(path, json.object().put("reason", reason).finish()).status() == 400
    }

    for id in [ids.visit, withdrawal, withdrawal + 1, 0] {
      expect reinstate(staff.officer, id).status() == 404
    }

    expect staff.get("/entries").int_at("items.size") == withdrawal

    id = added(staff.officer.post(path, json.object().put("reason", "é".repeat(5_000)).finish()))
    expect refusal(reinstate(staff.officer, ids.citation)) == "409 not_withdrawn"
    expect refusal(withdraw(staff.officer, id)) == "409 permanent"
    expect reinstate(staff.officer, id).status() == 404

    never_withdrawn = added(staff.cite(ids.visit, "9002"))
    expect refusal(reinstate(staff.officer, never_withdrawn)) == "409 not_withdrawn"
    _ = added(withdraw(staff.inspector, ids.visit))
    expect reinstate(staff.officer, ids.visit).status() == 404
  })
}

test "a citation is withdrawn and reinstated twice, and `as_of` shows each turn" {
  with_withdrawn((staff, ids, withdrawal) => {
    back = added(reinstate(staff.officer, ids.citation))
    gone = added(withdraw(staff.officer, ids.citation))
    expect refusal(withdraw(staff.officer, ids.citation)) == "409 already_withdrawn"
    back_again = added(reinstate(staff.officer, ids.citation))

    expect [withdrawal, back, gone, back_again].map(id => violations(staff, ids.a, "as_of={id}"))
      == [0, 1, 0, 1]
    expect staff.get("/entries/{gone}").int_at("withdraws") == ids.citation
  })
}

test "a reinstated citation is appealed and fixed like any other" {
  with_withdrawn((staff, ids, _) => {
    _ = added(reinstate(staff.officer, ids.citation))
    _ = added(staff.appeal(ids.citation, :filed, "2027-03-05"))
    expect staff.get("/companies/{ids.a}/evidence").json_at("standing")
      == `{"company_id":2,"violations":0,"under_appeal":1,"hours":8.00}`

    expect staff.get("/mines/{ids.m}/hazards").int_at("items.size") == 1
    _ = added(staff.fix(ids.citation, "2027-03-05"))
    expect staff.get("/mines/{ids.m}/hazards").int_at("items.size") == 0
    expect refusal(withdraw(staff.officer, ids.citation)) == "409 citation_in_use"
  })
}

test "a reinstated citation brings a mine that was sold back under its order" {
  with_cited_mine(visited_on: "2027-01-10", today: "2027-02-20", (staff, ids) => {
    decision = added(staff.decide())
    expect staff.get("/decisions/{decision}").text_at("day") == "2027-02-20"
    _ = added(staff.order(decision))
    _ = added(staff.sell(ids.m, ids.b, "2027-02-25"))
    move_clock(day * 9)
    _ = added(withdraw(staff.officer, ids.citation))
    move_clock(day * 4)

    expect staff.get("/inspections").text_at("items.0.status") == "lapsed"
    _ = added(reinstate(staff.officer, ids.citation))
    expect staff.get("/inspections").text_at("items.0.status") == "open"

    cited = staff.get("/citations/{ids.citation}")
    expect cited.int_at("charged_to.operator_id") == ids.a
    expect cited.int_at("hazard_held_by.operator_id") == ids.b
    expect violations(staff, ids.b) == 0
  })
}

test "a citation is reinstated without its visit" {
  with_withdrawn((staff, ids, _) => {
    _ = added(withdraw(staff.inspector, ids.visit))
    _ = added(reinstate(staff.officer, ids.citation))
    expect staff.get("/repeat-offenders").json_at("companies")
      == `[{"company_id":2,"violations":1,"under_appeal":0,"hours":0.00}]`
    expect refusal(withdraw(staff.registrar, ids.operator_record)) == "409 no_operator"
  })
}

test "a citation isn't reinstated without an operator on the violation's day" {
  with_withdrawn((staff, ids, _) => {
    earlier = added(staff.cite(ids.visit, "9002", occurred_on: "2027-01-09"))
    _ = added(withdraw(staff.officer, earlier))
    _ = added(withdraw(staff.inspector, ids.visit))
    _ = added(withdraw(staff.registrar, ids.operator_record))
    expect refusal(reinstate(staff.officer, ids.citation)) == "409 no_operator"
    expect staff.get("/citations/{ids.citation}").status() == 404

    _ = added(staff.sell(ids.m, ids.b, "2027-01-10"))
    expect refusal(reinstate(staff.officer, earlier)) == "409 no_operator"
    _ = added(reinstate(staff.officer, ids.citation))
    expect violations(staff, ids.b) == 1
  })
}

test "a citation that has been typed in again is reinstated only once its copy is withdrawn" {
  with_withdrawn((staff, ids, _) => {
    retyped = added(staff.cite(ids.visit, "9001"))
    expect refusal(reinstate(staff.officer, ids.citation)) == "409 number_taken"
    expect staff.get("/citations/{ids.citation}").status() == 404 and violations(staff, ids.a) == 1

    _ = added(withdraw(staff.officer, retyped))
    _ = added(reinstate(staff.officer, ids.citation))
    expect refusal(staff.cite(ids.visit, "9001")) == "409 number_taken"
    expect refusal(reinstate(staff.officer, retyped)) == "409 number_taken"
    expect violations(staff, ids.a) == 1
  })
}

test "a citation that has lost both its operator and its number gets `no_operator`" {
  with_withdrawn((staff, ids, _) => {
    _ = added(staff.cite(added(staff.visit(staff.mine("N", ids.b), "2027-01-10")), "9001"))
    _ = added(withdraw(staff.inspector, ids.visit))
    _ = added(withdraw(staff.registrar, ids.operator_record))
    expect refusal(reinstate(staff.officer, ids.citation)) == "409 no_operator"
  })
}

test "reinstatements and a new citation race for one number, and only one gets in" {
  with_withdrawn((staff, ids, _) => {
    retyped = added(staff.cite(ids.visit, "9001"))
    _ = added(withdraw(staff.officer, retyped))
    officers = ["ann", "bob", "cat"].map(name => office.hire(name, :appeals_officer))
    wanted = [ids.citation, ids.citation, retyped]
    new_at = each(0..4)
    statuses = simulate(only: [], () => tasks.map_index(4, i => if i == new_at {
      staff.cite(ids.visit, "9001").status()
    } else {
      at = if i < new_at { i } else { i - 1 }
      reinstate(officers[at], wanted[at]).status()
    }))

    expect statuses.sorted() == [201, 409, 409, 409]
    expect staff.get("/mines/{ids.m}/citations").int_at("items.size") == 1
  })
}

test "a reinstatement and the withdrawal of its operator can't both get in" {
  with_withdrawn((staff, ids, _) => {
    _ = added(withdraw(staff.inspector, ids.visit))
    reinstate_at = each(0, 1)
    statuses = simulate(only: [], () => tasks.map_index(2, i => if i == reinstate_at {
      reinstate(staff.officer, ids.citation).status()
    } else {
      withdraw(staff.registrar, ids.operator_record).status()
    }))

    expect statuses.sorted() == [201, 409]
    expect staff.get("/citations/{ids.citation}").status()
      == if statuses[reinstate_at] == 201 { 200 } else { 404 }
  })
}

test "a reinstatement leaves alone the decisions and releases from while it was withdrawn" {
  with_decision((staff, ids) => {
    _ = added(staff.order(ids.d))
    _ = added(withdraw(staff.officer, ids.citation))
    for company in [ids.a, ids.p] { _ = added(staff.release(ids.d, company)) }
    decision = added(staff.decide())
    paths = ["/decisions/{decision}", "/decisions/{decision}/evidence/{ids.a}", "/inspections"]
    before = paths.map(path => staff.get(path).body)

    _ = added(reinstate(staff.officer, ids.citation))
    expect staff.get("/repeat-offenders").int_at("companies.size") == 2
    expect paths.map(path => staff.get(path).body) == before
  })
}
