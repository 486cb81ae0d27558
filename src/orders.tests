import keys
import tasks
import server/scenarios
import ./office { added, refusal, with_listing, withdraw }

with scenarios, Keys, keys.KeyChecks = office.fake_keys()

test "a decision has one order at a time, which is due after the decision's day" {
  with_listing((staff, ids) => {
    first = added(staff.order(ids.d))
    expect staff.get("/entries/{first}").text_at("kind") == "order"
    expect refusal(staff.order(ids.d)) == "409 already_ordered"
    expect staff.order(first).status() == 404

    _ = added(withdraw(staff.supervisor, first))
    expect staff.order(ids.d, hours: 0).status() == 400
    expect staff.order(ids.d, hours: 10_000.01).status() == 400
    expect refusal(staff.order(ids.d, due_by: "2027-03-01")) == "409 out_of_order"
    _ = added(staff.order(ids.d, hours: 10_000, due_by: "2027-03-02"))
    _ = added(staff.order(added(staff.decide())))
  })
}

test "of several supervisors' orders that race, just one stands" {
  with_listing((staff, ids) => {
    offices = ["sam", "sid", "sol"].map(name => staff.with_new_supervisor(name))
    replies = simulate(only: [], () => tasks.map_index(3, i => offices[i].order(ids.d)))
    expect replies.filter(reply => reply.status() != 201).map(reply => refusal(reply))
      == ["409 already_ordered", "409 already_ordered"]
  })
}
