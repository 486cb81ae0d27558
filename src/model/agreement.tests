// Compares the server's replies with the model's, after random histories.
import json { Json }
import keys
import random
import sim
import server/scenarios
import /src/office { Office, refusal, with_office }
import ./driver { History }
import ./model { Model, last_day, march }
import ./replies {
  Case, Cases, Controllers, Evidence, Inspection, Inspections, Order, Records, Releases, Watchlist,
}

with scenarios, Keys, keys.KeyChecks = office.fake_keys()

// This is none if the server refuses with that code.
fn shown<T: Json + Owned>(staff: Office, path: Str, unless: Str) -> T? {
  reply = staff.get(path)
  if reply.status() == 200 { return json.decode<T>(reply.body) }
  expect refusal(reply) == "409 {unless}"
  none
}

fn shown_cases(staff: Office, path: Str) -> List<Case> {
  json.decode<Cases>(staff.get(path).body).items
}

fn shown_ids(staff: Office, path: Str) -> List<Int> {
  json.decode<Records>(staff.get(path).body).items.map(record => record.id)
}

// A list of what has happened stops at the day that's asked about. One of control or thresholds
// also has those that were still to start.
fn Model.expect_lists(self, staff: Office, query: Str, day: Int) {
  expect shown_ids(staff, "/decisions{query}") == @ids_until(day, event => event is :decision(_))
  expect shown_ids(staff, "/policies{query}") == @ids_until(last_day, event => event is :policy(_))
  for mine in @mines {
    expect shown_ids(staff, "/mines/{mine}/visits{query}")
      == @ids_until(day, event => event is :visit(at, _) and at == mine)
    expect shown_ids(staff, "/mines/{mine}/operators{query}")
      == @ids_until(last_day, event => event is :operator(at, _) and at == mine)
  }

  for company in @companies {
    expect shown_ids(staff, "/companies/{company}/parents{query}")
      == @ids_until(last_day, event => event is :parents(child, _) and child == company)
  }
}

fn unfixed(cases: [Case]) -> List<Case> { cases.filter(case => case.fix is none) }

fn Model.expect_agreement(self, staff: Office, query: Str, day: Int) {
  @expect_lists(staff, query, day)
  expect shown<Watchlist>(staff, "/repeat-offenders{query}", unless: "no_policy") == @watchlist(day)
  for company in @companies {
    expect shown<Evidence>(staff, "/companies/{company}/evidence{query}", unless: "no_policy")
      == @evidence(company, day)
    expect shown_cases(staff, "/companies/{company}/hazards{query}")
      == unfixed(@cases(day, (_, cited) => @controls(company, cited.mine, day)))
  }

  for mine in @mines {
    cases = @cases(day, (_, cited) => cited.mine == mine)
    expect shown_cases(staff, "/mines/{mine}/citations{query}") == cases
    expect shown_cases(staff, "/mines/{mine}/hazards{query}") == unfixed(cases)
    expect shown<Controllers>(staff, "/mines/{mine}/control{query}", unless: "no_operator")
      == @controllers(mine, day)
  }
}

// Call this on the model as it was when the decision was made.
fn Model.expect_decision(self, staff: Office, id: Int) {
  expect json.decode<Watchlist>(staff.get("/decisions/{id}").body) == @watchlist(@today)
  for company in @companies {
    expect json.decode<Evidence>(staff.get("/decisions/{id}/evidence/{company}").body)
      == @evidence(company, @today)
  }
}

test "the server agrees with a plain model, now and as of earlier entries" (seed: sim.Seed) {
  set_time_limit(120s)
  with_office(staff => {
    var rng = random.new(seed)
    History { model, snapshots } = driver.enter_records(staff, edit rng)
    model.expect_agreement(staff, "", model.today)

    for (decision, snapshot) in snapshots {
      snapshot.expect_decision(staff, decision)
      for day in [snapshot.today - rng.below(3), snapshot.today - 3 - rng.below(3)] {
        snapshot.expect_agreement(staff, "?as_of={decision}&on={march(day)}", day)
      }
    }
  })
}

// ## Closer inspections

// Goes through all of the pages.
fn shown_inspections(staff: Office, query: Str) -> List<Inspection> {
  var found = List<Inspection>(), after = ""
  loop {
    page = json.decode<Inspections>(staff.get("/inspections?{query}&limit=3&after={after}").body)
    found.extend(page.items)
    after = page.next else return found
  }
}

fn Model.expect_inspections(self, staff: Office, as_of: Int) {
  for day in 2..=@today {
    expect shown_inspections(staff, "as_of={as_of}&on={march(day)}") == @inspections(day)
  }

  for company in @companies {
    expect shown_inspections(staff, "as_of={as_of}&company_id={company}")
      == @inspections(@today).filter(inspection => inspection.company_ids.has(company))
  }
}

// Every order and release that stands can be found from its decision.
fn Model.expect_orders_and_releases(self, staff: Office, as_of: Int) {
  for day in 2..=@today {
    query = "?as_of={as_of}&on={march(day)}"
    list = shown<Watchlist>(staff, "/repeat-offenders{query}", unless: "no_policy")
    listed = (list?.companies else []).map(standing => standing.company_id)
    for decision in @ids_until(@today, event => event is :decision(_)) {
      releases =
        json.decode<Releases>(staff.get("/decisions/{decision}/releases{query}").body).items
      expect releases == @releases_of(decision, day)
      expect releases.all(release => release.listed == listed.has(release.company_id))

      reply = staff.get("/decisions/{decision}/order{query}")
      if @order_of(decision) is some(order) {
        expect json.decode<Order>(reply.body) == order
      } else {
        expect reply.status() == 404
      }
    }
  }
}

test "closer inspections agree with the model, on each day and as of earlier entries" (
  seed: sim.Seed,
) {
  set_time_limit(120s)
  with_office(staff => {
    var rng = random.new(seed)
    History { model, snapshots } = driver.enter_records_and_orders(staff, edit rng)
    model.expect_agreement(staff, "", model.today)
    for (as_of, snapshot) in snapshots {
      snapshot.expect_inspections(staff, as_of)
      snapshot.expect_orders_and_releases(staff, as_of)
    }
  })
}
