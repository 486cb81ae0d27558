import keys
import tasks
import server/scenarios
import ./access { Role }
import ./office { added, refusal, with_office, withdraw }
import ./scenes { with_cited_mine }

with scenarios, Keys, keys.KeyChecks = office.fake_keys()

test "a withdrawn visit loses its hours but not its citations, and earlier reads still have it" {
  with_office(staff => {
    _ = added(staff.set_policy())
    acme = staff.company("ACME")
    visit = added(staff.visit(staff.mine("PIT", acme), "2026-06-01", hours: 80))
    cited = added(staff.cite(visit, "C1"))

    expect withdraw(staff.registrar, visit).status() == 403
    id = added(withdraw(staff.inspector, visit))
    now = staff.get("/companies/{acme}/evidence")
    expect now.int_at("visits.size") == 0 and now.int_at("standing.violations") == 1
    expect staff.get("/companies/{acme}/evidence?as_of={cited}").int_at("visits.size") == 1
    expect staff.get("/entries/{id}").int_at("withdraws") == visit

    expect refusal(withdraw(staff.inspector, visit)) == "409 already_withdrawn"
    expect refusal(withdraw(staff.inspector, id)) == "409 permanent"
    expect withdraw(staff.inspector, cited).status() == 403
    expect refusal(withdraw(staff.supervisor, added(staff.decide()))) == "409 permanent"
    expect withdraw(staff.inspector, 99).status() == 404
  })
}

test "companies and mines are permanent" {
  with_cited_mine((staff, ids) => {
    entries = staff.get("/entries").body
    for id in [ids.b, ids.m] {
      expect refusal(withdraw(staff.registrar, id)) == "409 permanent"
      expect withdraw(staff.inspector, id).status() == 403
    }

    expect withdraw(office.admin(), 999).status() == 404
    expect staff.get("/entries").body == entries
  })
}

test "no withdrawal leaves a visit or a violation without an operator" {
  with_office(staff => {
    _ = added(staff.set_policy())
    (seller, buyer) = (staff.company("SELLER"), staff.company("BUYER"))
    mine = staff.mine("PIT", seller)
    first = staff.get("/mines/{mine}/operators").int_at("items.0.id")
    sale = added(staff.sell(mine, buyer, "2026-06-01"))

    early = added(staff.visit(mine, "2026-05-31"))
    expect refusal(withdraw(staff.registrar, first)) == "409 no_operator"
    _ = added(withdraw(staff.inspector, early))
    _ = added(staff.cite(added(staff.visit(mine, "2026-06-01")), "C1", occurred_on: "2026-05-31"))
    expect refusal(withdraw(staff.registrar, first)) == "409 no_operator"

    _ = added(withdraw(staff.registrar, sale))
    expect staff.get("/mines/{mine}/control").int_at("operator_id") == seller
  })
}

test "a visit and the withdrawal of its operator can't both get in" {
  with_office(staff => {
    mine = staff.mine("PIT", staff.company("ACME"))
    record = staff.get("/mines/{mine}/operators").int_at("items.0.id")
    visit_at = each(0, 1)
    replies = tasks.map_index(2, i => if i == visit_at {
      staff.visit(mine, "2026-06-01")
    } else {
      withdraw(staff.registrar, record)
    })

    expect replies.map(reply => reply.status()).sorted() == [201, 409]
  })
}

test "a withdrawal can't bring back a loop of owners" {
  with_office(staff => {
    (a, b) = (staff.company("A"), staff.company("B"))
    _ = added(staff.set_parents(a, [b]))
    freed = added(staff.set_parents(a, [], "2026-01-01"))
    bought = added(staff.set_parents(b, [a], "2026-02-01"))
    expect refusal(withdraw(staff.registrar, freed)) == "409 ownership_loop"
    _ = added(withdraw(staff.registrar, bought))
    _ = added(withdraw(staff.registrar, freed))
  })
}

test "an appeal is withdrawn from its last step back, and a withdrawn fix reopens its hazard" {
  with_office(staff => {
    _ = added(staff.set_policy())
    mine = staff.mine("PIT", staff.company("ACME"))
    cited = staff.violation(mine, "2026-06-01")
    filing = added(staff.appeal(cited, :filed, "2026-06-02"))
    ruling = added(staff.appeal(cited, :cancelled, "2026-06-03"))
    expect refusal(withdraw(staff.officer, filing)) == "409 out_of_order"
    _ = added(withdraw(staff.officer, ruling))
    expect staff.get("/citations/{cited}").text_at("status") == "under_appeal"

    _ = added(withdraw(staff.inspector, added(staff.fix(cited, "2026-06-05"))))
    expect staff.get("/mines/{mine}/hazards").int_at("items.size") == 1
    _ = added(staff.fix(cited, "2026-06-06"))
  })
}

// A withdrawal reads the ledger before it takes the lock, so its checks mustn't go by that read.
test "a ruling and two withdrawals of its appeal race, and only one gets in" {
  with_office(staff => {
    _ = added(staff.set_policy())
    cited = staff.violation(staff.mine("PIT", staff.company("ACME")), "2026-06-01")
    filing = added(staff.appeal(cited, :filed, "2026-06-02"))
    ruling_at = each(0..3)
    statuses = simulate(only: [], () => tasks.map_index(3, i => if i == ruling_at {
      staff.appeal(cited, :cancelled, "2026-06-03").status()
    } else {
      withdraw(staff.officer, filing).status()
    }))

    expect statuses.sorted() == [201, 409, 409]
    expect staff.get("/citations/{cited}").int_at("appeal.size")
      == if statuses[ruling_at] == 201 { 2 } else { 0 }
  })
}

test "an appeals officer withdraws a citation that was entered on the wrong mine" {
  with_office(staff => {
    _ = added(staff.set_policy(min_violations: 1))
    acme = staff.company("ACME")
    mine = staff.mine("PIT", acme)
    cited = added(staff.cite(added(staff.visit(mine, "2026-11-21")), "9001"))
    decision = added(staff.decide())
    expect staff.get("/decisions/{decision}").int_at("companies.0.company_id") == acme
    earlier = ["/decisions/{decision}/evidence/{acme}", "/citations/{cited}?as_of={decision}"]
    before = earlier.map(path => staff.get(path).body)
    expect before.all(body => body.contains(`"number":"9001"`))

    expect withdraw(staff.inspector, cited).status() == 403
    expect withdraw(staff.supervisor, cited).status() == 403
    id = added(withdraw(staff.officer, cited))

    for query in ["", "?on=2027-01-01"] {
      expect staff.get("/repeat-offenders{query}").int_at("companies.size") == 0
      evidence = staff.get("/companies/{acme}/evidence{query}")
      expect evidence.int_at("citations.size") == 0 and evidence.json_at("standing.hours") == "8.00"
      for path in [
        "/companies/{acme}/hazards",
        "/mines/{mine}/hazards",
        "/mines/{mine}/citations",
      ] {
        expect staff.get("{path}{query}").int_at("items.size") == 0
      }

      expect staff.get("/citations/{cited}{query}").status() == 404
    }

    expect staff.appeal(cited, :filed, "2026-11-22").status() == 404
    expect staff.fix(cited, "2026-11-22").status() == 404
    expect refusal(withdraw(staff.officer, cited)) == "409 already_withdrawn"
    expect refusal(withdraw(staff.officer, id)) == "409 permanent"

    expect earlier.map(path => staff.get(path).body) == before
    expect staff.get("/entries/{cited}").text_at("kind") == "citation"
    expect staff.get("/entries/{id}").int_at("withdraws") == cited
  })
}

test "a citation is withdrawn only after its appeal and its fix, and then needs no operator" {
  with_office(staff => {
    _ = added(staff.set_policy())
    mine = staff.mine("PIT", staff.company("ACME"))
    record = staff.get("/mines/{mine}/operators").int_at("items.0.id")
    visit = added(staff.visit(mine, "2023-01-10"))
    cited = added(staff.cite(visit, "9001"))
    follow_ups = [
      (staff.officer, added(staff.appeal(cited, :filed, "2023-01-20"))),
      (staff.inspector, added(staff.fix(cited, "2023-01-20"))),
    ]

    first = each(0, 1)
    for at in [first, 1 - first] {
      expect refusal(withdraw(staff.officer, cited)) == "409 citation_in_use"
      _ = added(withdraw(follow_ups[at].0, follow_ups[at].1))
    }

    _ = added(withdraw(staff.officer, cited))
    expect refusal(withdraw(staff.registrar, record)) == "409 no_operator"
    _ = added(withdraw(staff.inspector, visit))
    _ = added(withdraw(staff.registrar, record))
  })
}

test "a citation's withdrawal races its appeal or its fix, and only one gets in" {
  with_office(staff => {
    _ = added(staff.set_policy())
    cited = staff.violation(staff.mine("PIT", staff.company("ACME")), "2026-06-01")
    is_fix = each(true, false)
    statuses = simulate(
      only: [],
      () => tasks.all(
        () => withdraw(staff.officer, cited).status(),
        () => if is_fix {
          staff.fix(cited, "2026-06-02").status()
        } else {
          staff.appeal(cited, :filed, "2026-06-02").status()
        },
      ),
    )

    expect statuses is (201, 404) | (409, 201)
    expect staff.get("/citations/{cited}").status() == if statuses.0 == 201 { 404 } else { 200 }
  })
}

test "several people withdraw one record at once, and only one gets in" {
  with_office(staff => {
    _ = added(staff.set_policy())
    visit = added(staff.visit(staff.mine("PIT", staff.company("ACME")), "2026-06-01"))
    cited = added(staff.cite(visit, "9001"))
    (record, role) = each((visit, Role.inspector), (cited, Role.appeals_officer))

    // One person's requests take turns by their token, so this needs several.
    people = ["ann", "bob", "cat"].map(name => office.hire(name, role))
    replies = simulate(only: [], () => tasks.map_index(3, i => withdraw(people[i], record)))
    expect replies.filter(reply => reply.status() != 201).map(reply => refusal(reply))
      == ["409 already_withdrawn", "409 already_withdrawn"]
    expect staff.get("/entries").int_at("items.size") == cited + 1
  })
}
