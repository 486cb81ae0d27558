// The lemmas behind the claims about control.
part of control

// Nothing has changed since the last day on which a record started.
proof fn no_loop_between_starts(control: Control, company_id: Int, starts: [Date], day: Date) {
  require every _, filed in control.parents {
    every record in filed { starts.has(record.since) }
  }

  require starts.size <= Size.max_items()
  require every start in starts {
    control.owns_itself_on(company_id, start) returns _
      and not control.owns_itself_on(company_id, start)
  }

  claim not control.owns_itself_on(company_id, day)

  chain = control.chain_on(company_id, day)
  if starts.max_by(start => (start <= day, start)) is some(latest) and latest <= day {
    prove every id: Int {
      control.parents_on(id, latest) == control.parents_on(id, day)
    } by {
      if control.parents.get(id) is some(filed) {
        dated.only_a_start_changes_it(filed, latest, day)
      }
    }

    // That day had no loop, and its chain has all of this day's.
    prove not control.owns_itself_on(company_id, latest)
    chain_is_within(control, day, chain, control.chain_on(company_id, latest))
  } else {
    prove control.parents_on(company_id, day) is none
    chain_is_within(control, day, chain, [company_id])
  }
}

proof fn same_records_same_companies(one: Control, other: Control, mine_id: Int, day: Date) {
  require one.operator_on(mine_id, day) == other.operator_on(mine_id, day)
  require every id: Int { one.parents_on(id, day) == other.parents_on(id, day) }
  claim every id: Int {
    one.companies_over(mine_id, day).has(id) == other.companies_over(mine_id, day).has(id)
  }

  (ones, others) = (one.companies_over(mine_id, day), other.companies_over(mine_id, day))
  chain_is_within(one, day, ones, others)
  chain_is_within(other, day, others, ones)
}

// The records that put companies over the mine on `day` had all started by `earlier`.
proof fn same_companies_until_a_start(control: Control, mine_id: Int, earlier: Date, day: Date) {
  require control.operator_on(mine_id, day) is some(record) and record.since <= earlier <= day
  require every id in control.companies_over(mine_id, day) {
    if control.parents_on(id, day) is some(record) { record.since <= earlier }
  }

  claim every id: Int {
    control.companies_over(mine_id, earlier).has(id) == control.companies_over(mine_id, day).has(id)
  }

  (then, now) = (control.companies_over(mine_id, earlier), control.companies_over(mine_id, day))
  prove control.operator_on(mine_id, earlier) == control.operator_on(mine_id, day)

  prove every id in now {
    control.parents_on(id, earlier) == control.parents_on(id, day)
  } by {
    if control.parents.get(id) is some(filed) { dated.only_a_start_changes_it(filed, earlier, day) }
  }

  chain_is_within(control, earlier, then, now)
  chain_is_within(control, day, now, then)
}

// A group that has a chain's first company, and the parents of all its members, has the whole
// chain.
proof fn chain_is_within(control: Control, day: Date, chain: [Int], group: [Int]) {
  require if chain.first() is some(first) { group.has(first) }
  require every at in 1..chain.size {
    any below in 0..at { control.parent_ids_on(chain[below], day).has(chain[at]) }
  }

  require every id in group {
    every parent_id in control.parent_ids_on(id, day) { group.has(parent_id) }
  }

  claim every id in chain { group.has(id) }

  if chain.size > 1 {
    chain_is_within(control, day, chain[..chain.size - 1], group)
  }
}
