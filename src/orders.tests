import keys
import tasks
import server/scenarios
import ./office { added, refusal, with_listing, withdraw }

with scenarios, Keys, keys.KeyChecks = office.fake_keys()

test "a decision has one order at a time, which is due after the decision's day" {
  with_listing((staff, ids) => {
    first = added(staff.order(ids.d))
    expect staff.get("/entries/{first}").text_at("kind") == "order"
    expect refusal(staff.order(ids.d)) == "409 already_ordered"
    expect staff.order(first).status() == 404

    _ = added(withdraw(staff.supervisor, first))
    expect staff.order(ids.d, hours: 0).status() == 400
    expect staff.order(ids.d, hours: 10_000.01).status() == 400
    expect refusal(staff.order(ids.d, due_by: "2027-03-01")) == "409 out_of_order"
    _ = added(staff.order(ids.d, hours: 10_000, due_by: "2027-03-02"))
    _ = added(staff.order(added(staff.decide())))
  })
}

test "of several supervisors' orders that race, just one stands" {
  with_listing((staff, ids) => {
    offices = ["sam", "sid", "sol"].map(name => staff.with_new_supervisor(name))
    replies = simulate(only: [], () => tasks.map_index(3, i => offices[i].order(ids.d)))
    expect replies.filter(reply => reply.status() != 201).map(reply => refusal(reply))
      == ["409 already_ordered", "409 already_ordered"]
  })
}

test "a company is released once from each decision that listed it, if it's now off the list" {
  with_listing((staff, ids) => {
    other_decision = added(staff.decide())
    expect refusal(staff.release(ids.d, ids.a)) == "409 still_listed"
    expect refusal(staff.release(ids.d, ids.p)) == "409 still_listed"
    expect refusal(staff.release(ids.d, ids.b)) == "409 not_listed"
    expect refusal(staff.release(ids.d, 999)) == "409 not_listed"
    expect staff.release(999, ids.a).status() == 404

    _ = added(staff.appeal(ids.citation, :filed, "2027-03-01"))
    mistake = added(staff.release(ids.d, ids.a))
    expect staff.get("/entries/{mistake}").text_at("kind") == "release"
    expect refusal(staff.release(ids.d, ids.a)) == "409 already_released"
    _ = added(staff.release(other_decision, ids.a))
    _ = added(withdraw(staff.supervisor, mistake))
    _ = added(staff.release(ids.d, ids.a))

    // All three are now on the list, which is the last thing to be checked.
    _ = added(staff.appeal(ids.citation, :upheld, "2027-03-01"))
    _ = staff.violation(ids.k, "2027-01-10")
    expect refusal(staff.release(ids.d, ids.b)) == "409 not_listed"
    expect refusal(staff.release(ids.d, ids.a)) == "409 already_released"
    expect refusal(staff.release(ids.d, ids.p)) == "409 still_listed"
  })
}

test "no company is released while there are no thresholds to clear it" {
  with_listing((staff, ids) => {
    _ = added(withdraw(staff.supervisor, staff.get("/policy").int_at("id")))
    expect refusal(staff.release(ids.d, ids.a)) == "409 no_policy"
    expect refusal(staff.release(ids.d, ids.b)) == "409 not_listed"
  })
}

test "of several supervisors' releases that race, just one stands" {
  with_listing((staff, ids) => {
    _ = added(staff.appeal(ids.citation, :filed, "2027-03-01"))
    offices = ["sam", "sid", "sol"].map(name => staff.with_new_supervisor(name))
    replies = simulate(only: [], () => tasks.map_index(3, i => offices[i].release(ids.d, ids.a)))
    expect replies.filter(reply => reply.status() != 201).map(reply => refusal(reply))
      == ["409 already_released", "409 already_released"]
  })
}

test "orders and releases change no figures, no decision and no evidence" {
  with_listing((staff, ids) => {
    _ = added(staff.appeal(ids.citation, :filed, "2027-03-01"))
    last = staff.violation(ids.k, "2027-01-10")
    paths: List<Text> = [
      "/repeat-offenders",
      "/companies/{ids.a}/evidence",
      "/decisions",
      "/decisions/{ids.d}",
      "/decisions/{ids.d}/evidence/{ids.a}",
    ]
    before = paths.map(path => staff.get(path).body)

    _ = added(staff.order(ids.d))
    release = added(staff.release(ids.d, ids.a))
    expect paths.map(path => staff.get(path).body)
      == before.map(body => body.replace("\"as_of\":{last},", "\"as_of\":{release},"))
  })
}
