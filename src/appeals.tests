import keys
import tasks
import server/scenarios
import ./office { added, refusal }
import ./scenes { with_cited_mine }

with scenarios, Keys, keys.KeyChecks = office.fake_keys()

test "a citation's status follows its appeals" {
  with_cited_mine(visited_on: "2026-06-01", (staff, ids) => {
    id = ids.citation
    expect staff.get("/citations/{id}?on=2026-07-01").text_at("status") == "open_to_appeal"
    expect staff.get("/citations/{id}?on=2026-07-02").text_at("status") == "final"

    for (action, day, status) in [
      (Action.filed, "2026-06-20", "under_appeal"),
      (:upheld, "2026-09-01", "final"),
      (:filed, "2026-09-01", "under_appeal"),
      (:cancelled, "2026-12-01", "cancelled"),
    ] {
      _ = added(staff.appeal(id, action, day))
      expect staff.get("/citations/{id}").text_at("status") == status
    }

    earlier = staff.get("/citations/{id}?on=2026-08-01")
    expect earlier.text_at("status") == "under_appeal" and earlier.int_at("appeal.size") == 1
  })
}

test "filings and rulings alternate, in order of date" {
  with_cited_mine(visited_on: "2026-06-01", (staff, ids) => {
    id = ids.citation
    expect refusal(staff.appeal(id, :cancelled, "2026-06-20")) == "409 not_under_appeal"
    expect refusal(staff.appeal(id, :filed, "2026-05-31")) == "409 out_of_order"
    expect refusal(staff.appeal(id, :filed, "2027-01-09")) == "400 future_date"
    _ = added(staff.appeal(id, :filed, "2026-06-20"))
    expect refusal(staff.appeal(id, :filed, "2026-06-21")) == "409 already_under_appeal"
    expect refusal(staff.appeal(id, :upheld, "2026-06-19")) == "409 out_of_order"
  })
}

test "an appeal's refusals come in order" {
  with_cited_mine((staff, ids) => {
    _ = added(staff.fix(ids.citation, "2026-10-05"))
    expect refusal(staff.appeal(ids.citation, :upheld, "2026-09-30")) == "409 not_under_appeal"

    _ = added(staff.appeal(ids.citation, :filed, "2026-10-05"))
    expect staff.appeal(ids.visit, :filed, "2099-01-01").status() == 404
    expect refusal(staff.appeal(ids.citation, :filed, "2099-01-01")) == "400 future_date"
    expect refusal(staff.appeal(ids.citation, :filed, "2026-10-04")) == "409 already_under_appeal"
  })
}

test "when two officers rule at once, only one ruling stands" {
  with_cited_mine(visited_on: "2026-06-01", (staff, ids) => {
    id = ids.citation
    _ = added(staff.appeal(id, :filed, "2026-06-20"))
    rulings = [Action.upheld, :cancelled]
    statuses = tasks.map_index(2, i => staff.appeal(id, rulings[i], "2026-07-01").status())
    expect statuses.sorted() == [201, 409]
    expect staff.get("/citations/{id}").text_at("status")
      == if statuses[0] == 201 { "final" } else { "cancelled" }
  })
}
