import keys
import tasks
import server/scenarios { day, move_clock }
import ./office { added, hire, registration, refusal, with_office, with_server }

with scenarios, Keys, keys.KeyChecks = office.fake_keys()

test "a read as of an entry leaves out all later ones" {
  with_office(staff => {
    (first, second) = (staff.company("A"), staff.company("B"))
    expect staff.get("/companies").int_at("items.size") == 2
    expect staff.get("/companies?as_of={first}").int_at("items.size") == 1
    expect staff.get("/entries/{second}?as_of={first}").status() == 404
    expect refusal(staff.get("/companies?as_of={second + 1}")) == "400 unknown_entry"
    expect refusal(staff.get("/companies?on=2027-03-02")) == "400 future_date"
    expect staff.get("/companies?on=0000-01-01").status() == 400
  })
}

test "a read as of an entry is for that entry's day, unless it names another" {
  with_office(staff => {
    _ = added(staff.set_policy())
    cited = staff.violation(staff.mine("PIT", staff.company("ACME")), "2027-03-01")
    move_clock(day * 31)

    path = "/citations/{cited}?as_of={cited}"
    expect staff.get(path).text_at("status") == "open_to_appeal"
    expect staff.get("{path}&on=2027-04-01").text_at("status") == "final"
  })
}

test "an entry says who made it, and on which day in the inspectorate's time zone" {
  with_server(["TIME_ZONE=Pacific/Honolulu"], () => {
    reg = hire("reg", :registrar)
    entry = reg.get("/entries/{added(reg.post("/companies", registration("A")))}")
    expect entry.text_at("kind") == "company" and entry.int_at("account_id") == 2
    expect entry.text_at("recorded_on") == "2027-02-28"
  })
}

test "entries made at once are numbered in turn, and a refused one leaves no gap" {
  with_office(staff => {
    statuses =
      tasks.map_index(8, i => staff.registrar.post("/companies", registration("C{i % 4}")).status())
    expect statuses.sorted() == [201, 201, 201, 201, 409, 409, 409, 409]
    entries = staff.get("/entries")
    expect entries.int_at("items.size") == 4 and entries.int_at("items.3.id") == 4
  })
}
