import keys
import random
import sim
import tasks
import server/scenarios { move_clock }
import ./office { added, refusal, with_office, withdraw }
import ./rules/thresholds { Hours }
import ./scenes { with_cited_mine }

with scenarios, Keys, keys.KeyChecks = office.fake_keys()

test "a visit has some hours, on a past day when the mine had an operator" {
  with_office(staff => {
    mine = staff.mine("PIT", staff.company("ACME"))
    _ = added(staff.visit(mine, "2027-03-01", hours: 7.25))
    expect staff.get("/mines/{mine}/visits").json_at("items.0.hours") == "7.25"
    expect staff.get("/mines/{mine}/visits?on=2027-02-28").int_at("items.size") == 0

    expect refusal(staff.visit(mine, "2027-03-02")) == "400 future_date"
    expect refusal(staff.visit(mine, "2019-12-31")) == "409 no_operator"
    expect staff.visit(mine, "2027-03-01", hours: 0).status() == 400
    expect staff.visit(99, "2027-03-01").status() == 404
  })
}

test "visits are paged by day, and then id" {
  with_cited_mine((staff, ids) => {
    earlier = added(staff.visit(ids.m, "2026-09-01"))
    same_day = added(staff.visit(ids.m, "2026-10-01", hours: 2))

    path = "/mines/{ids.m}/visits?limit=1"
    first = staff.get(path)
    second = staff.get("{path}&after={first.text_at("next")}")
    last = staff.get("{path}&after={second.text_at("next")}")
    for (page, id) in [(first, earlier), (second, ids.visit), (last, same_day)] {
      expect page.int_at("items.size") == 1 and page.int_at("items.0.id") == id
    }

    expect not last.contains(`"next"`)
  })
}

test "a retry doesn't count a visit's hours twice, even if a reply is lost" {
  with_office(staff => {
    mine = staff.mine("PIT", staff.company("ACME"))
    ida = staff.inspector.with_header("idempotency-key", "first visit")
    body = `{"day":"2027-02-01","hours":8}`
    _ = simulate(only: [:lost_reply], () => ida.post("/mines/{mine}/visits", body))
    expect ida.post("/mines/{mine}/visits", body).status() == 201
    expect staff.get("/mines/{mine}/visits").int_at("items.size") == 1
  })
}

test "a visit that's sent again is refused, and leaves its company on the list" {
  with_cited_mine((staff, ids) => {
    entries = staff.get("/entries").body
    for body in [`{"day":"2026-10-01","hours":8}`, `{"day":"2026-10-01","hours":8.00}`] {
      expect refusal(staff.inspector.post("/mines/{ids.m}/visits", body)) == "409 already_entered"
    }

    expect staff.get("/entries").body == entries
    expect staff.get("/repeat-offenders").json_at("companies")
      == `[{"company_id":2,"violations":1,"under_appeal":0,"hours":8.00}]`

    _ = added(staff.visit(ids.m, "2026-10-01", hours: 7.5))
    _ = added(staff.visit(ids.m, "2026-10-02"))
    _ = added(staff.visit(staff.mine("N", ids.a), "2026-10-01"))
    _ = added(staff.with_new_inspector("ivy").visit(ids.m, "2026-10-01"))

    _ = added(withdraw(staff.inspector, ids.visit))
    _ = added(staff.visit(ids.m, "2026-10-01"))
  })
}

test "a copy of a visit is the last thing to be checked" {
  with_cited_mine((staff, ids) => {
    _ = added(staff.visit(ids.m, "2027-01-08"))
    move_clock(24h * -1)
    expect refusal(staff.visit(ids.m, "2027-01-08")) == "400 future_date"
  })
}

test "of 16 copies of a visit that race, just one is entered" {
  with_cited_mine((staff, ids) => {
    replies = tasks.map_index(16, _ => staff.visit(ids.m, "2026-11-02"))
    expect replies.filter(reply => reply.status() != 201).map(reply => refusal(reply))
      == List.filled(15, Text("409 already_entered"))
    expect staff.get("/mines/{ids.m}/visits").int_at("items.size") == 2
  })
}

test "a retry under a visit's key gets the first reply, and a copy under another key is refused" {
  with_cited_mine((staff, ids) => {
    (path, body) = ("/mines/{ids.m}/visits", `{"day":"2026-11-02","hours":8}`)
    ida = staff.inspector.with_header("idempotency-key", "first")
    id = added(ida.post(path, body))
    expect added(ida.post(path, body)) == id
    expect refusal(staff.inspector.with_header("idempotency-key", "second").post(path, body))
      == "409 already_entered"
  })
}

// Each part has few values, so that many of the stints that are drawn are alike, or nearly so.
data Stint { inspector: Int, mine_id: Int, day: Text, hours: Hours }

test "a company has each stint's hours once, however it's sent again, raced or withdrawn" (
  seed: sim.Seed,
) {
  set_time_limit(120s)
  with_office(staff => {
    _ = added(staff.set_policy())
    acme = staff.company("ACME")
    mines = ["M", "N"].map(number => staff.mine(number, acme))
    offices = [copy staff, staff.with_new_inspector("ivy")]

    var rng = random.new(seed), standing = Map<Stint, Int>()
    for _ in 0..8 {
      sent = List.filled_by(5, _ => Stint {
        inspector: rng.below(2),
        mine_id: mines[rng.below(2)],
        day: "2027-02-0{1 + rng.below(2)}",
        hours: Hours.units(800 + rng.below(2)),
      })

      replies = tasks.map(sent, stint => {
        offices[stint.inspector].visit(stint.mine_id, stint.day, stint.hours)
      })

      for at, reply in replies {
        if reply.status() == 201 {
          standing[sent[at]] = added(reply)
        } else {
          expect refusal(reply) == "409 already_entered"
        }
      }

      expect sent.all(stint => standing.has(stint))
      expect staff.get("/companies/{acme}/evidence").json_at("standing.hours")
        == Hours.units(standing.keys().sum(stint => stint.hours.units)).text()

      // Either inspector may have entered it.
      mistake = standing.swap_remove(sent[0]) else panic("that stint stands")
      _ = added(withdraw(staff.inspector, mistake))
    }
  })
}
