import keys
import tasks
import server/scenarios { move_clock }
import ./office { added, refusal, withdraw }
import ./scenes { with_cited_mine, with_decision }

with scenarios, Keys, keys.KeyChecks = office.fake_keys()

test "a decision has one order at a time, which is due after the decision's day" {
  with_decision((staff, ids) => {
    first = added(staff.order(ids.d))
    expect staff.get("/entries/{first}").text_at("kind") == "order"
    expect refusal(staff.order(ids.d)) == "409 already_ordered"
    expect staff.order(first).status() == 404

    _ = added(withdraw(staff.supervisor, first))
    expect staff.order(ids.d, hours: 0).status() == 400
    expect staff.order(ids.d, hours: 10_000.01).status() == 400
    expect refusal(staff.order(ids.d, due_by: "2027-03-01")) == "409 out_of_order"
    _ = added(staff.order(ids.d, hours: 10_000, due_by: "2027-03-02"))
    _ = added(staff.order(added(staff.decide())))
  })
}

test "of several supervisors' orders that race, just one stands" {
  with_decision((staff, ids) => {
    offices = ["sam", "sid", "sol"].map(name => staff.with_new_supervisor(name))
    replies = simulate(only: [], () => tasks.map_index(3, i => offices[i].order(ids.d)))
    expect replies.filter(reply => reply.status() != 201).map(reply => refusal(reply))
      == ["409 already_ordered", "409 already_ordered"]
  })
}

test "a company is released once from each decision that listed it, if it's now off the list" {
  with_decision((staff, ids) => {
    other_decision = added(staff.decide())
    expect refusal(staff.release(ids.d, ids.a)) == "409 still_listed"
    expect refusal(staff.release(ids.d, ids.p)) == "409 still_listed"
    expect refusal(staff.release(ids.d, ids.b)) == "409 not_listed"
    expect refusal(staff.release(ids.d, 999)) == "409 not_listed"
    expect staff.release(999, ids.a).status() == 404

    _ = added(staff.appeal(ids.citation, :filed, "2027-03-01"))
    mistake = added(staff.release(ids.d, ids.a))
    expect staff.get("/entries/{mistake}").text_at("kind") == "release"
    expect refusal(staff.release(ids.d, ids.a)) == "409 already_released"
    _ = added(staff.release(other_decision, ids.a))
    _ = added(withdraw(staff.supervisor, mistake))
    _ = added(staff.release(ids.d, ids.a))

    // All three are now on the list, which is the last thing to be checked.
    _ = added(staff.appeal(ids.citation, :upheld, "2027-03-01"))
    _ = staff.violation(ids.k, "2027-01-10")
    expect refusal(staff.release(ids.d, ids.b)) == "409 not_listed"
    expect refusal(staff.release(ids.d, ids.a)) == "409 already_released"
    expect refusal(staff.release(ids.d, ids.p)) == "409 still_listed"
  })
}

test "no company is released while there are no thresholds to clear it" {
  with_decision((staff, ids) => {
    _ = added(withdraw(staff.supervisor, staff.get("/policy").int_at("id")))
    expect refusal(staff.release(ids.d, ids.a)) == "409 no_policy"
    expect refusal(staff.release(ids.d, ids.b)) == "409 not_listed"
  })
}

test "of several supervisors' releases that race, just one stands" {
  with_decision((staff, ids) => {
    _ = added(staff.appeal(ids.citation, :filed, "2027-03-01"))
    offices = ["sam", "sid", "sol"].map(name => staff.with_new_supervisor(name))
    replies = simulate(only: [], () => tasks.map_index(3, i => offices[i].release(ids.d, ids.a)))
    expect replies.filter(reply => reply.status() != 201).map(reply => refusal(reply))
      == ["409 already_released", "409 already_released"]
  })
}

test "orders and releases change no figures, no decision and no evidence" {
  with_decision((staff, ids) => {
    _ = added(staff.appeal(ids.citation, :filed, "2027-03-01"))
    last = staff.violation(ids.k, "2027-01-10")
    paths: List<Text> = [
      "/repeat-offenders",
      "/companies/{ids.a}/evidence",
      "/decisions",
      "/decisions/{ids.d}",
      "/decisions/{ids.d}/evidence/{ids.a}",
    ]
    before = paths.map(path => staff.get(path).body)

    _ = added(staff.order(ids.d))
    release = added(staff.release(ids.d, ids.a))
    expect paths.map(path => staff.get(path).body)
      == before.map(body => body.replace("\"as_of\":{last},", "\"as_of\":{release},"))
  })
}

test "a release shows that its company is listed again, so that a supervisor can withdraw it" {
  with_cited_mine(today: "2027-01-05", (staff, ids) => {
    decision = added(staff.decide())
    _ = added(staff.order(decision))

    move_clock(24h)
    _ = added(staff.appeal(ids.citation, :filed, "2027-01-06"))
    path = "/decisions/{decision}/releases"
    release = added(staff.supervisor.post(path, `{"company_id":2,"reason":"Appeal pending"}`))
    at_first = staff.get(path).body

    move_clock(24h * 2)
    _ = added(staff.appeal(ids.citation, :upheld, "2027-01-08"))
    expect staff.get(path).body
      == `{"items":[{"id":11,"company_id":2,"since":"2027-01-06","reason":"Appeal pending","listed":true}]}`
    expect staff.get("{path}?on=2027-01-07").json_at("items.0.listed") == "false"
    expect staff.get("{path}?as_of={release}").json_at("items.0.listed") == "false"
    expect staff.get("{path}?on=2027-01-05").int_at("items.size") == 0
    expect staff.get("/inspections").text_at("items.0.status") == "lapsed"

    _ = added(withdraw(staff.supervisor, staff.get(path).int_at("items.0.id")))
    expect staff.get(path).int_at("items.size") == 0
    expect staff.get("/inspections").text_at("items.0.status") == "open"
    expect staff.get("{path}?as_of={release}").body == at_first
  })
}

test "a decision's releases come in pages, and none is listed while there are no thresholds" {
  with_decision((staff, ids) => {
    lenient = added(staff.set_policy(min_violations: 9))
    releases = [ids.p, ids.a].map(company => added(staff.release(ids.d, company)))
    _ = added(withdraw(staff.supervisor, lenient))

    path = "/decisions/{ids.d}/releases"
    first = staff.get("{path}?limit=1")
    rest = staff.get("{path}?after={first.text_at("next")}")
    for at, page in [first, rest] {
      expect page.int_at("items.size") == 1 and page.int_at("items.0.id") == releases[at]
      expect page.json_at("items.0.listed") == "true"
    }

    _ = added(withdraw(staff.supervisor, staff.get("/policy").int_at("id")))
    for at in 0..2 {
      expect staff.get(path).json_at("items.{at}.listed") == "false"
    }
  })
}

test "a decision shows its standing order, whatever day is asked about" {
  with_cited_mine((staff, ids) => {
    decision = added(staff.decide())
    path = "/decisions/{decision}/order"
    expect staff.get(path).status() == 404
    expect staff.get("/decisions/{decision}/releases").body == `{"items":[]}`

    order = added(staff.order(decision))
    shown = `{"id":9,"hours":10.00,"due_by":"2027-03-31"}`
    expect staff.get(path).body == shown
    expect staff.get("{path}?on=2020-01-01").body == shown

    _ = added(withdraw(staff.supervisor, staff.get(path).int_at("id")))
    expect staff.get(path).status() == 404
    expect staff.get("{path}?as_of={order}").body == shown

    for part in ["order", "releases"] {
      expect staff.get("/decisions/{ids.m}/{part}").status() == 404
      expect staff.get("/decisions/{decision}/{part}?as_of={decision - 1}").status() == 404
    }
  })
}
