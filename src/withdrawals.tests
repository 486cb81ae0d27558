import keys
import tasks
import server/scenarios { day, move_clock }
import ./access { Role }
import ./office { Office, added, refusal, reinstate, with_office, withdraw }
import ./scenes { CitedMine, with_cited_mine, with_decision }

with scenarios, Keys, keys.KeyChecks = office.fake_keys()

test "a withdrawn visit loses its hours but not its citations, and earlier reads still have it" {
  with_office(staff => {
    _ = added(staff.set_policy())
    acme = staff.company("ACME")
    visit = added(staff.visit(staff.mine("PIT", acme), "2026-06-01", hours: 80))
    cited = added(staff.cite(visit, "C1"))

    expect withdraw(staff.registrar, visit).status() == 403
    id = added(withdraw(staff.inspector, visit))
    now = staff.get("/companies/{acme}/evidence")
    expect now.int_at("visits.size") == 0 and now.int_at("standing.violations") == 1
    expect staff.get("/companies/{acme}/evidence?as_of={cited}").int_at("visits.size") == 1
    expect staff.get("/entries/{id}").int_at("withdraws") == visit

    expect refusal(withdraw(staff.inspector, visit)) == "409 already_withdrawn"
    expect refusal(withdraw(staff.inspector, id)) == "409 permanent"
    expect withdraw(staff.inspector, cited).status() == 403
    expect refusal(withdraw(staff.supervisor, added(staff.decide()))) == "409 permanent"
    expect withdraw(staff.inspector, 99).status() == 404
  })
}

test "companies and mines are permanent" {
  with_cited_mine((staff, ids) => {
    entries = staff.get("/entries").body
    for id in [ids.b, ids.m] {
      expect refusal(withdraw(staff.registrar, id)) == "409 permanent"
      expect withdraw(staff.inspector, id).status() == 403
    }

    expect withdraw(office.admin(), 999).status() == 404
    expect staff.get("/entries").body == entries
  })
}

test "no withdrawal leaves a visit or a violation without an operator" {
  with_office(staff => {
    _ = added(staff.set_policy())
    (seller, buyer) = (staff.company("SELLER"), staff.company("BUYER"))
    mine = staff.mine("PIT", seller)
    first = staff.get("/mines/{mine}/operators").int_at("items.0.id")
    sale = added(staff.sell(mine, buyer, "2026-06-01"))

    early = added(staff.visit(mine, "2026-05-31"))
    expect refusal(withdraw(staff.registrar, first)) == "409 no_operator"
    _ = added(withdraw(staff.inspector, early))
    _ = added(staff.cite(added(staff.visit(mine, "2026-06-01")), "C1", occurred_on: "2026-05-31"))
    expect refusal(withdraw(staff.registrar, first)) == "409 no_operator"

    _ = added(withdraw(staff.registrar, sale))
    expect staff.get("/mines/{mine}/control").int_at("operator_id") == seller
  })
}

test "a visit and the withdrawal of its operator can't both get in" {
  with_office(staff => {
    mine = staff.mine("PIT", staff.company("ACME"))
    record = staff.get("/mines/{mine}/operators").int_at("items.0.id")
    visit_at = each(0, 1)
    replies = tasks.map_index(2, i => if i == visit_at {
      staff.visit(mine, "2026-06-01")
    } else {
      withdraw(staff.registrar, record)
    })

    expect replies.map(reply => reply.status()).sorted() == [201, 409]
  })
}

test "a withdrawal can't bring back a loop of owners" {
  with_office(staff => {
    (a, b) = (staff.company("A"), staff.company("B"))
    _ = added(staff.set_parents(a, [b]))
    freed = added(staff.set_parents(a, [], "2026-01-01"))
    bought = added(staff.set_parents(b, [a], "2026-02-01"))
    expect refusal(withdraw(staff.registrar, freed)) == "409 ownership_loop"
    _ = added(withdraw(staff.registrar, bought))
    _ = added(withdraw(staff.registrar, freed))
  })
}

test "an appeal is withdrawn from its last step back, and a withdrawn fix reopens its hazard" {
  with_office(staff => {
    _ = added(staff.set_policy())
    mine = staff.mine("PIT", staff.company("ACME"))
    cited = staff.violation(mine, "2026-06-01")
    filing = added(staff.appeal(cited, :filed, "2026-06-02"))
    ruling = added(staff.appeal(cited, :cancelled, "2026-06-03"))
    expect refusal(withdraw(staff.officer, filing)) == "409 out_of_order"
    _ = added(withdraw(staff.officer, ruling))
    expect staff.get("/citations/{cited}").text_at("status") == "under_appeal"

    _ = added(withdraw(staff.inspector, added(staff.fix(cited, "2026-06-05"))))
    expect staff.get("/mines/{mine}/hazards").int_at("items.size") == 1
    _ = added(staff.fix(cited, "2026-06-06"))
  })
}

// A withdrawal reads the ledger before it takes the lock, so its checks mustn't go by that read.
test "a ruling and two withdrawals of its appeal race, and only one gets in" {
  with_office(staff => {
    _ = added(staff.set_policy())
    cited = staff.violation(staff.mine("PIT", staff.company("ACME")), "2026-06-01")
    filing = added(staff.appeal(cited, :filed, "2026-06-02"))
    ruling_at = each(0..3)
    statuses = simulate(only: [], () => tasks.map_index(3, i => if i == ruling_at {
      staff.appeal(cited, :cancelled, "2026-06-03").status()
    } else {
      withdraw(staff.officer, filing).status()
    }))

    expect statuses.sorted() == [201, 409, 409]
    expect staff.get("/citations/{cited}").int_at("appeal.size")
      == if statuses[ruling_at] == 201 { 2 } else { 0 }
  })
}

test "an appeals officer withdraws a citation that was entered on the wrong mine" {
  with_office(staff => {
    _ = added(staff.set_policy(min_violations: 1))
    acme = staff.company("ACME")
    mine = staff.mine("PIT", acme)
    cited = added(staff.cite(added(staff.visit(mine, "2026-11-21")), "9001"))
    decision = added(staff.decide())
    expect staff.get("/decisions/{decision}").int_at("companies.0.company_id") == acme
    earlier = ["/decisions/{decision}/evidence/{acme}", "/citations/{cited}?as_of={decision}"]
    before = earlier.map(path => staff.get(path).body)
    expect before.all(body => body.contains(`"number":"9001"`))

    expect withdraw(staff.inspector, cited).status() == 403
    expect withdraw(staff.supervisor, cited).status() == 403
    id = added(withdraw(staff.officer, cited))

    for query in ["", "?on=2027-01-01"] {
      expect staff.get("/repeat-offenders{query}").int_at("companies.size") == 0
      evidence = staff.get("/companies/{acme}/evidence{query}")
      expect evidence.int_at("citations.size") == 0 and evidence.json_at("standing.hours") == "8.00"
      for path in [
        "/companies/{acme}/hazards",
        "/mines/{mine}/hazards",
        "/mines/{mine}/citations",
      ] {
        expect staff.get("{path}{query}").int_at("items.size") == 0
      }

      expect staff.get("/citations/{cited}{query}").status() == 404
    }

    expect staff.appeal(cited, :filed, "2026-11-22").status() == 404
    expect staff.fix(cited, "2026-11-22").status() == 404
    expect refusal(withdraw(staff.officer, cited)) == "409 already_withdrawn"
    expect refusal(withdraw(staff.officer, id)) == "409 permanent"

    expect earlier.map(path => staff.get(path).body) == before
    expect staff.get("/entries/{cited}").text_at("kind") == "citation"
    expect staff.get("/entries/{id}").int_at("withdraws") == cited
  })
}

test "a citation is withdrawn only after its appeal and its fix, and then needs no operator" {
  with_office(staff => {
    _ = added(staff.set_policy())
    mine = staff.mine("PIT", staff.company("ACME"))
    record = staff.get("/mines/{mine}/operators").int_at("items.0.id")
    visit = added(staff.visit(mine, "2023-01-10"))
    cited = added(staff.cite(visit, "9001"))
    follow_ups = [
      (staff.officer, added(staff.appeal(cited, :filed, "2023-01-20"))),
      (staff.inspector, added(staff.fix(cited, "2023-01-20"))),
    ]

    first = each(0, 1)
    for at in [first, 1 - first] {
      expect refusal(withdraw(staff.officer, cited)) == "409 citation_in_use"
      _ = added(withdraw(follow_ups[at].0, follow_ups[at].1))
    }

    _ = added(withdraw(staff.officer, cited))
    expect refusal(withdraw(staff.registrar, record)) == "409 no_operator"
    _ = added(withdraw(staff.inspector, visit))
    _ = added(withdraw(staff.registrar, record))
  })
}

test "a citation's withdrawal races its appeal or its fix, and only one gets in" {
  with_office(staff => {
    _ = added(staff.set_policy())
    cited = staff.violation(staff.mine("PIT", staff.company("ACME")), "2026-06-01")
    is_fix = each(true, false)
    statuses = simulate(
      only: [],
      () => tasks.all(
        () => withdraw(staff.officer, cited).status(),
        () => if is_fix {
          staff.fix(cited, "2026-06-02").status()
        } else {
          staff.appeal(cited, :filed, "2026-06-02").status()
        },
      ),
    )

    expect statuses is (201, 404) | (409, 201)
    expect staff.get("/citations/{cited}").status() == if statuses.0 == 201 { 404 } else { 200 }
  })
}

test "several people withdraw one record at once, and only one gets in" {
  with_office(staff => {
    _ = added(staff.set_policy())
    visit = added(staff.visit(staff.mine("PIT", staff.company("ACME")), "2026-06-01"))
    cited = added(staff.cite(visit, "9001"))
    (record, role) = each((visit, Role.inspector), (cited, Role.appeals_officer))

    // One person's requests take turns by their token, so this needs several.
    people = ["ann", "bob", "cat"].map(name => office.hire(name, role))
    replies = simulate(only: [], () => tasks.map_index(3, i => withdraw(people[i], record)))
    expect replies.filter(reply => reply.status() != 201).map(reply => refusal(reply))
      == ["409 already_withdrawn", "409 already_withdrawn"]
    expect staff.get("/entries").int_at("items.size") == cited + 1
  })
}

// ## Reinstatements
// Most of these are the cases in the owner's request. Days are in 2027.

// The citation was withdrawn on 03-01, by the entry whose id the scene is given. It's now 03-05.
fn with_withdrawn(scene: fn(Office, CitedMine, Int)) {
  with_cited_mine(visited_on: "2027-01-10", today: "2027-03-01", (staff, ids) => {
    withdrawal = added(withdraw(staff.officer, ids.citation))
    move_clock(day * 4)
    scene(staff, ids, withdrawal)
  })
}

fn violations(staff: Office, company_id: Int, query: Str = "") -> Int {
  staff.get("/companies/{company_id}/evidence?{query}").int_at("standing.violations")
}

test "a reinstated citation is back as it was, for every day" {
  with_cited_mine(visited_on: "2027-01-10", today: "2027-03-01", (staff, ids) => {
    path = "/citations/{ids.citation}"
    before = staff.get(path).body
    _ = added(withdraw(staff.officer, ids.citation))
    move_clock(day * 4)
    expect staff.listed() == [] and staff.get(path).status() == 404

    id = added(reinstate(staff.officer, ids.citation))
    expect staff.get(path).body == before
    for query in ["", "?on=2027-03-03"] {
      expect staff.get("/repeat-offenders{query}").json_at("companies")
        == `[{"company_id":2,"violations":1,"under_appeal":0,"hours":8.00}]`
    }

    expect staff.get("{path}?on=2027-02-09").text_at("status") == "open_to_appeal"

    entry = staff.get("/entries/{id}")
    expect entry.int_at("account_id") == office.account_of(staff.officer.name)
    expect entry.text_at("kind") == "citation" and entry.text_at("reason") == "Wrong digit"
    expect entry.int_at("reinstates") == ids.citation and not entry.contains("withdraws")
    expect not staff.get("/entries?as_of={id - 1}").contains("reinstates")
  })
}

test "only an appeals officer reinstates, and only a withdrawn citation" {
  with_withdrawn((staff, ids, withdrawal) => {
    for other in [staff.inspector, staff.registrar, staff.supervisor, office.admin()] {
      for id in [ids.citation, ids.visit, 99] { expect reinstate(other, id).status() == 403 }
    }

    path = "/citations/{ids.citation}/reinstatement"
    for reason in [" ", "x".repeat(5_001)] {
      expect staff.officer.post(path, json.object().put("reason", reason).finish()).status() == 400
    }

    for id in [ids.visit, withdrawal, withdrawal + 1, 0] {
      expect reinstate(staff.officer, id).status() == 404
    }

    expect staff.get("/entries").int_at("items.size") == withdrawal

    id = added(staff.officer.post(path, json.object().put("reason", "é".repeat(5_000)).finish()))
    expect refusal(reinstate(staff.officer, ids.citation)) == "409 not_withdrawn"
    expect refusal(withdraw(staff.officer, id)) == "409 permanent"
    expect reinstate(staff.officer, id).status() == 404

    never_withdrawn = added(staff.cite(ids.visit, "9002"))
    expect refusal(reinstate(staff.officer, never_withdrawn)) == "409 not_withdrawn"
    _ = added(withdraw(staff.inspector, ids.visit))
    expect reinstate(staff.officer, ids.visit).status() == 404
  })
}

test "a citation is withdrawn and reinstated twice, and `as_of` shows each turn" {
  with_withdrawn((staff, ids, withdrawal) => {
    back = added(reinstate(staff.officer, ids.citation))
    gone = added(withdraw(staff.officer, ids.citation))
    expect refusal(withdraw(staff.officer, ids.citation)) == "409 already_withdrawn"
    back_again = added(reinstate(staff.officer, ids.citation))

    expect [withdrawal, back, gone, back_again].map(id => violations(staff, ids.a, "as_of={id}"))
      == [0, 1, 0, 1]
    expect staff.get("/entries/{gone}").int_at("withdraws") == ids.citation
  })
}

test "a reinstated citation is appealed and fixed like any other" {
  with_withdrawn((staff, ids, _) => {
    _ = added(reinstate(staff.officer, ids.citation))
    _ = added(staff.appeal(ids.citation, :filed, "2027-03-05"))
    expect staff.get("/companies/{ids.a}/evidence").json_at("standing")
      == `{"company_id":2,"violations":0,"under_appeal":1,"hours":8.00}`

    expect staff.get("/mines/{ids.m}/hazards").int_at("items.size") == 1
    _ = added(staff.fix(ids.citation, "2027-03-05"))
    expect staff.get("/mines/{ids.m}/hazards").int_at("items.size") == 0
    expect refusal(withdraw(staff.officer, ids.citation)) == "409 citation_in_use"
  })
}

test "a reinstated citation brings a mine that was sold back under its order" {
  with_cited_mine(visited_on: "2027-01-10", today: "2027-02-20", (staff, ids) => {
    decision = added(staff.decide())
    expect staff.get("/decisions/{decision}").text_at("day") == "2027-02-20"
    _ = added(staff.order(decision))
    _ = added(staff.sell(ids.m, ids.b, "2027-02-25"))
    move_clock(day * 9)
    _ = added(withdraw(staff.officer, ids.citation))
    move_clock(day * 4)

    expect staff.get("/inspections").text_at("items.0.status") == "lapsed"
    _ = added(reinstate(staff.officer, ids.citation))
    expect staff.get("/inspections").text_at("items.0.status") == "open"

    cited = staff.get("/citations/{ids.citation}")
    expect cited.int_at("charged_to.operator_id") == ids.a
    expect cited.int_at("hazard_held_by.operator_id") == ids.b
    expect violations(staff, ids.b) == 0
  })
}

test "a citation is reinstated without its visit" {
  with_withdrawn((staff, ids, _) => {
    _ = added(withdraw(staff.inspector, ids.visit))
    _ = added(reinstate(staff.officer, ids.citation))
    expect staff.get("/repeat-offenders").json_at("companies")
      == `[{"company_id":2,"violations":1,"under_appeal":0,"hours":0.00}]`
    expect refusal(withdraw(staff.registrar, ids.operator_record)) == "409 no_operator"
  })
}

test "a citation isn't reinstated without an operator on the violation's day" {
  with_withdrawn((staff, ids, _) => {
    earlier = added(staff.cite(ids.visit, "9002", occurred_on: "2027-01-09"))
    _ = added(withdraw(staff.officer, earlier))
    _ = added(withdraw(staff.inspector, ids.visit))
    _ = added(withdraw(staff.registrar, ids.operator_record))
    expect refusal(reinstate(staff.officer, ids.citation)) == "409 no_operator"
    expect staff.get("/citations/{ids.citation}").status() == 404

    _ = added(staff.sell(ids.m, ids.b, "2027-01-10"))
    expect refusal(reinstate(staff.officer, earlier)) == "409 no_operator"
    _ = added(reinstate(staff.officer, ids.citation))
    expect violations(staff, ids.b) == 1
  })
}

test "a citation that has been typed in again is reinstated only once its copy is withdrawn" {
  with_withdrawn((staff, ids, _) => {
    retyped = added(staff.cite(ids.visit, "9001"))
    expect refusal(reinstate(staff.officer, ids.citation)) == "409 number_taken"
    expect staff.get("/citations/{ids.citation}").status() == 404 and violations(staff, ids.a) == 1

    _ = added(withdraw(staff.officer, retyped))
    _ = added(reinstate(staff.officer, ids.citation))
    expect refusal(staff.cite(ids.visit, "9001")) == "409 number_taken"
    expect refusal(reinstate(staff.officer, retyped)) == "409 number_taken"
    expect violations(staff, ids.a) == 1
  })
}

test "a citation that has lost both its operator and its number gets `no_operator`" {
  with_withdrawn((staff, ids, _) => {
    _ = added(staff.cite(added(staff.visit(staff.mine("N", ids.b), "2027-01-10")), "9001"))
    _ = added(withdraw(staff.inspector, ids.visit))
    _ = added(withdraw(staff.registrar, ids.operator_record))
    expect refusal(reinstate(staff.officer, ids.citation)) == "409 no_operator"
  })
}

test "reinstatements and a new citation race for one number, and only one gets in" {
  with_withdrawn((staff, ids, _) => {
    retyped = added(staff.cite(ids.visit, "9001"))
    _ = added(withdraw(staff.officer, retyped))
    officers = ["ann", "bob", "cat"].map(name => office.hire(name, :appeals_officer))
    wanted = [ids.citation, ids.citation, retyped]
    new_at = each(0..4)
    statuses = simulate(only: [], () => tasks.map_index(4, i => if i == new_at {
      staff.cite(ids.visit, "9001").status()
    } else {
      at = if i < new_at { i } else { i - 1 }
      reinstate(officers[at], wanted[at]).status()
    }))

    expect statuses.sorted() == [201, 409, 409, 409]
    expect staff.get("/mines/{ids.m}/citations").int_at("items.size") == 1
  })
}

test "a reinstatement and the withdrawal of its operator can't both get in" {
  with_withdrawn((staff, ids, _) => {
    _ = added(withdraw(staff.inspector, ids.visit))
    reinstate_at = each(0, 1)
    statuses = simulate(only: [], () => tasks.map_index(2, i => if i == reinstate_at {
      reinstate(staff.officer, ids.citation).status()
    } else {
      withdraw(staff.registrar, ids.operator_record).status()
    }))

    expect statuses.sorted() == [201, 409]
    expect staff.get("/citations/{ids.citation}").status()
      == if statuses[reinstate_at] == 201 { 200 } else { 404 }
  })
}

test "a reinstatement leaves alone the decisions and releases from while it was withdrawn" {
  with_decision((staff, ids) => {
    _ = added(staff.order(ids.d))
    _ = added(withdraw(staff.officer, ids.citation))
    for company in [ids.a, ids.p] { _ = added(staff.release(ids.d, company)) }
    decision = added(staff.decide())
    paths = ["/decisions/{decision}", "/decisions/{decision}/evidence/{ids.a}", "/inspections"]
    before = paths.map(path => staff.get(path).body)

    _ = added(reinstate(staff.officer, ids.citation))
    expect staff.get("/repeat-offenders").int_at("companies.size") == 2
    expect paths.map(path => staff.get(path).body) == before
  })
}
