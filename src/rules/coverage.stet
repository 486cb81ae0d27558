// Which mines an order covers, and through which companies. This goes by spans of days, so an order
// that runs for years costs no more than a short one.
import sql { Row }
import time { Date }
import ./control { Control }
import ./thresholds { Hours, Window }

// The part of a citation that can keep its mine under an order. Its appeal plays no part.
pub data Hazard is Row { mine_id: Int, occurred_on: Date, issued_on: Date, fixed_on: Date? }

// On each of these days, the company is over some mine, or is charged with a hazard there.
pub data Tie { company_id: Int, days: Window }

pub spec fn is_tied(ties: [Tie], company_id: Int, day: Date) -> Bool {
  any tie in ties {
    tie.company_id == company_id and tie.days.first_day <= day <= tie.days.last_day
  }
}

// The company is charged with the citation, which had been issued by that day and wasn't fixed
// before it.
spec fn Hazard.binds(self, control: Control, company_id: Int, day: Date) -> Bool {
  control.companies_over(@mine_id, @occurred_on).has(company_id)
    and @issued_on <= day
    and not (@fixed_on is some(fixed) and fixed < day)
}

// The ties to this mine, for every day in the window. `hazards` are the mine's own.
pub fn ties_to(control: Control, mine_id: Int, hazards: [Hazard], window: Window) -> List<Tie> {
  claim every id: Int, day: Date {
    if window.has(day) and control.companies_over(mine_id, day) returns companies {
      is_tied(result, id, day)
        == (companies.has(id) or any hazard in hazards { hazard.binds(control, id, day) })
    }
  }

  var ties = ties_of_control(control, mine_id, window)
  spec by_control = ties
  for at, hazard in hazards {
    invariant every id: Int, day: Date {
      if window.has(day) {
        is_tied(ties, id, day)
          == (is_tied(by_control, id, day)
            or any done in hazards[..at] { done.binds(control, id, day) })
      }
    }

    days = Window { first_day: hazard.issued_on, last_day: hazard.fixed_on else window.last_day }
    tie_each(edit ties, control.companies_over(hazard.mine_id, hazard.occurred_on), days)
  }

  ties
}

// Goes back through the window, from one change of control to the one before.
fn ties_of_control(control: Control, mine_id: Int, window: Window) -> List<Tie> {
  claim every id: Int, day: Date {
    if window.has(day) and control.companies_over(mine_id, day) returns companies {
      is_tied(result, id, day) == companies.has(id)
    }
  }

  var ties = List<Tie>(), last_day = window.last_day
  loop {
    invariant every id: Int, day: Date {
      if window.has(day) and control.companies_over(mine_id, day) returns companies {
        is_tied(ties, id, day) == (day > last_day and companies.has(id))
      }
    }

    first_day = control.unchanged_since(mine_id, last_day) else return ties
    tie_each(edit ties, control.companies_over(mine_id, last_day), Window { first_day, last_day })
    if first_day <= window.first_day { return ties }
    last_day = first_day.plus_days(-1) else panic("the window has an earlier day")
    prove every day: Date { (day > last_day) == (day >= first_day) } by {
      prove (day.day_number() > last_day.day_number())
        == (day.day_number() >= first_day.day_number())
    }
  }
}

fn tie_each(edit ties: List<Tie>, company_ids: [Int], days: Window) {
  claim every id: Int, day: Date {
    is_tied(ties, id, day)
      == (is_tied(old ties, id, day) or (company_ids.has(id) and days.has(day)))
  }

  // A hazard may have been fixed before it was cited.
  if days.last_day < days.first_day { return }

  for company_id in company_ids { add_tie(edit ties, company_id, days) }
}

// Ties that overlap are joined, so a mine has few of them, however many hazards it has.
fn add_tie(edit ties: List<Tie>, company_id: Int, days: Window) {
  claim every id: Int, day: Date {
    is_tied(ties, id, day) == (is_tied(old ties, id, day) or (id == company_id and days.has(day)))
  }

  if ties.find_where(tie => tie.company_id == company_id and tie.days.overlaps(days)) is some(at) {
    ties[at].days = ties[at].days.joined(days)
  } else {
    ties.push(Tie { company_id, days })
  }
}

// An order, with what it needs of its decision.
pub data Order {
  decision_id: Int,
  decided_on: Date,
  due_by: Date,
  hours: Hours,  // for each mine
  listed: Set<Int>,
  released: Map<Int, Date>,  // from which day, by company
}

fn Order.applies_to(self, company_id: Int, day: Date) -> Bool {
  claim if day < @decided_on or not @listed.has(company_id) {
    not result
  } else if @released.get(company_id) is some(since) {
    result == (day < since)
  } else {
    result
  }

  @decided_on <= day
    and @listed.has(company_id)
    and not (@released.get(company_id) is some(since) and since <= day)
}

// Whether the order covers the mine that has these ties.
pub fn Order.covers(self, ties: [Tie], day: Date) -> Bool {
  claim result == any id: Int { is_tied(ties, id, day) and @applies_to(id, day) }

  ties.any(tie => tie.days.has(day) and @applies_to(tie.company_id, day))
}

// The companies through which it covers that mine on any day up to `last_day`, in ascending order.
pub fn Order.covering_companies(self, ties: [Tie], last_day: Date) -> List<Int> {
  claim every id: Int, day: Date {
    if day <= last_day and is_tied(ties, id, day) and @applies_to(id, day) { result.has(id) }
  }

  claim every id in result {
    any day: Date {
      day <= last_day and is_tied(ties, id, day) and @applies_to(id, day)
    }
  }

  claim every at in 1..result.size { result[at - 1] < result[at] }

  in_time = ties.filter(tie => @covers_by(tie, last_day))
  Set.of(in_time.map(tie => tie.company_id)).keys().sorted()
}

fn Order.covers_by(self, tie: Tie, last_day: Date) -> Bool {
  // An order never gains a company, so no later day is worth trying.
  day = max(tie.days.first_day, @decided_on)
  day <= last_day and tie.days.has(day) and @applies_to(tie.company_id, day)
}

// Whoever buys the mine or its operator afterward, an unfixed hazard keeps it under the order.
pub proof fn selling_a_hazard_avoids_nothing(
  order: Order,
  control: Control,
  hazards: List<Hazard>,
  hazard: Hazard,
  seller_id: Int,
  window: Window,
  day: Date,
) {
  require order.listed.has(seller_id), not order.released.has(seller_id), order.decided_on <= day
  require hazards.has(hazard), hazard.issued_on <= day, hazard.fixed_on is none, window.has(day)
  require control.companies_over(hazard.mine_id, hazard.occurred_on).has(seller_id)
  require control.companies_over(hazard.mine_id, day) returns _
  claim order.covers(ties_to(control, hazard.mine_id, hazards, window), day)
}
