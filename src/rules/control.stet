// Who controlled a mine on a given day.
import json { Json }
import sql { Row }
import time { Date }
import ./dated { Dated }

part proofs/control

// From the start of the day `since`, this company runs the mine.
pub data OperatorRecord is Json, Row { id: Int, mine_id: Int, operator_id: Int, since: Date }

pub OperatorRecord is Dated {
  fn starts_on(self) -> Date { @since }
  fn entry_id(self) -> Int { @id }
}

// From the start of the day `since`, these are all of the company's direct parents. A joint venture
// has several, and an independent company has none.
pub data ParentRecord is Json, Row { id: Int, company_id: Int, parent_ids: List<Int>, since: Date }

pub ParentRecord is Dated {
  fn starts_on(self) -> Date { @since }
  fn entry_id(self) -> Int { @id }
}

// The records of each mine, and of each company.
pub data Control {
  operators: Map<Int, List<OperatorRecord>>,
  parents: Map<Int, List<ParentRecord>>,
}

pub fn Control.new(operators: [OperatorRecord], parents: [ParentRecord]) -> Control {
  // No record is lost, or filed under another mine or company.
  claim every record in operators {
    result.operators.get(record.mine_id) is some(filed) and filed.has(record)
  }

  claim every id, filed in result.operators {
    every record in filed { record.mine_id == id and operators.has(record) }
  }

  claim every record in parents {
    result.parents.get(record.company_id) is some(filed) and filed.has(record)
  }

  claim every id, filed in result.parents {
    every record in filed { record.company_id == id and parents.has(record) }
  }

  Control {
    operators: operators.group_by(record => record.mine_id),
    parents: parents.group_by(record => record.company_id),
  }
}

pub fn Control.operator_on(self, mine_id: Int, day: Date) -> OperatorRecord? {
  claim result
    == if @operators.get(mine_id) is some(filed) { dated.in_force(filed, day) } else { none }

  // A buyer never answers for a day before it took over.
  claim if result is some(record) { record.since <= day }

  dated.in_force(try @operators.get(mine_id), day)
}

pub fn Control.parents_on(self, company_id: Int, day: Date) -> ParentRecord? {
  claim result
    == if @parents.get(company_id) is some(filed) { dated.in_force(filed, day) } else { none }
  claim if result is some(record) { record.since <= day }

  dated.in_force(try @parents.get(company_id), day)
}

fn Control.parent_ids_on(self, company_id: Int, day: Date) -> List<Int> {
  if @parents_on(company_id, day) is some(record) { record.parent_ids } else { [] }
}

// The company, and then every company above it on that day.
pub fn Control.chain_on(self, company_id: Int, day: Date) -> List<Int> {
  claim result.size > 0 and result[0] == company_id

  // No parent is left out.
  claim every at in 0..result.size {
    every parent_id in @parent_ids_on(result[at], day) { result.has(parent_id) }
  }

  // Each of the others is there because it owns an earlier one.
  claim every at in 1..result.size {
    any below in 0..at { @parent_ids_on(result[below], day).has(result[at]) }
  }

  claim every at in 0..result.size { not result[..at].has(result[at]) }

  var chain: List<Int> = [company_id], next = 0
  while next < chain.size {
    parent_ids = @parent_ids_on(chain[next], day)
    for parent_id in parent_ids { chain.push_unique(parent_id) }
    next += 1
  }

  chain
}

// The mine's operator on that day, and then every company above it. Each is there once.
pub fn Control.companies_over(self, mine_id: Int, day: Date) -> List<Int> {
  claim result.first() == @operator_on(mine_id, day)?.operator_id
  claim every company_id in result {
    if @parents_on(company_id, day) is some(record) {
      every parent_id in record.parent_ids { result.has(parent_id) }
    }
  }

  claim every at in 1..result.size {
    any below in 0..at {
      @parents_on(result[below], day) is some(record) and record.parent_ids.has(result[at])
    }
  }

  claim every at in 0..result.size { not result[..at].has(result[at]) }

  if @operator_on(mine_id, day) is some(record) { @chain_on(record.operator_id, day) } else { [] }
}

// The same companies have been over the mine from the result to `day`. It's none if the mine has
// yet to have an operator.
pub fn Control.unchanged_since(self, mine_id: Int, day: Date) -> Date? {
  claim (result is none) == (@operator_on(mine_id, day) is none)
  claim if result is some(start) { start <= day }
  claim every earlier: Date, id: Int {
    if result is some(start)
        and start <= earlier <= day
        and @companies_over(mine_id, earlier) returns then {
      then.has(id) == @companies_over(mine_id, day).has(id)
    }
  }

  var since = (try @operator_on(mine_id, day)).since
  companies = @companies_over(mine_id, day)
  for company_id in companies {
    invariant @operator_on(mine_id, day) is some(record) and record.since <= since <= day

    if @parents_on(company_id, day) is some(record) { since = max(since, record.since) }
  }

  prove every earlier: Date, id: Int {
    if since <= earlier <= day and @companies_over(mine_id, earlier) returns then {
      then.has(id) == companies.has(id)
    }
  } by {
    if since <= earlier <= day { same_companies_until_a_start(self, mine_id, earlier, day) }
  }

  since
}

// The mines that the company runs on that day, itself or through its subsidiaries.
pub fn Control.mines_under(self, company_id: Int, day: Date) -> List<Int> {
  claim every mine_id: Int {
    result.has(mine_id) == @companies_over(mine_id, day).has(company_id)
  }

  @operators.keys().filter(mine_id => @companies_over(mine_id, day).has(company_id))
}

// However often a mine and the companies above it are sold afterward, the same companies answer
// for an earlier day.
pub proof fn later_sales_move_nothing(
  operators: List<OperatorRecord>,
  parents: List<ParentRecord>,
  more_operators: List<OperatorRecord>,
  more_parents: List<ParentRecord>,
  mine_id: Int,
  day: Date,
) {
  require dated.only_adds_later(operators, more_operators, day)
  require dated.only_adds_later(parents, more_parents, day)

  require Control(operators, parents) returns _, Control(more_operators, more_parents) returns _

  spec before = Control(operators, parents)
  spec after = Control(more_operators, more_parents)
  claim after.operator_on(mine_id, day) == before.operator_on(mine_id, day)
  claim every id: Int {
    after.companies_over(mine_id, day).has(id) == before.companies_over(mine_id, day).has(id)
  }

  same_records_same_companies(before, after, mine_id, day)
}

// The companies that answer for a mine on some day.
pub data Controllers is Json { operator_id: Int, parent_ids: List<Int> }

pub fn Control.controllers_on(self, mine_id: Int, day: Date) -> Controllers? {
  claim result?.operator_id == @operator_on(mine_id, day)?.operator_id

  // The companies that are shown are the ones whose figures it counts in.
  claim if result is some(found) {
    [found.operator_id] + found.parent_ids == @companies_over(mine_id, day)
  }

  companies = @companies_over(mine_id, day)
  Controllers { operator_id: try companies.first(), parent_ids: companies[1..] }
}

// The records that say who controlled each of these mines on its day, in order of entry.
pub fn Control.records_behind(
  self,
  occasions: [(Int, Date)],
) -> (List<OperatorRecord>, List<ParentRecord>) {
  // Each record that an occasion rests on is there.
  claim every (mine_id, day) in occasions {
    if @operator_on(mine_id, day) is some(record) { result.0.has(record) }
  }

  claim every (mine_id, day) in occasions {
    every company_id in @companies_over(mine_id, day) {
      if @parents_on(company_id, day) is some(record) { result.1.has(record) }
    }
  }

  // No other is.
  claim every record in result.0 {
    any (mine_id, day) in occasions { @operator_on(mine_id, day) == record }
  }

  claim every record in result.1 {
    any (mine_id, day) in occasions {
      any company_id in @companies_over(mine_id, day) { @parents_on(company_id, day) == record }
    }
  }

  claim result.0.all_distinct(record => record) and result.1.all_distinct(record => record)
  claim every at in 1..result.0.size { result.0[at - 1].id <= result.0[at].id }
  claim every at in 1..result.1.size { result.1[at - 1].id <= result.1[at].id }

  distinct = Set.of(occasions).keys()
  var operators = Set<OperatorRecord>(), parents = Set<ParentRecord>()
  for at, (mine_id, day) in distinct {
    invariant every done in distinct[..at] {
      if @operator_on(done.0, done.1) is some(record) { operators.has(record) }
    }

    invariant every done in distinct[..at] {
      every above in @companies_over(done.0, done.1) {
        if @parents_on(above, done.1) is some(record) { parents.has(record) }
      }
    }

    invariant every record in operators {
      any done in occasions { @operator_on(done.0, done.1) == record }
    }

    invariant every record in parents {
      any done in occasions {
        any above in @companies_over(done.0, done.1) { @parents_on(above, done.1) == record }
      }
    }

    if @operator_on(mine_id, day) is some(record) { operators.add(record) }
    parents.extend(
      @companies_over(mine_id, day).filter_map(company_id => @parents_on(company_id, day))
    )
  }

  prove every done in occasions {
    every above in @companies_over(done.0, done.1) {
      if @parents_on(above, done.1) is some(record) { parents.has(record) }
    }
  } by {
    prove distinct.has(done)
  }

  (dated.in_order_of_entry(operators), dated.in_order_of_entry(parents))
}

fn Control.owns_itself_on(self, company_id: Int, day: Date) -> Bool {
  claim result == any above in @chain_on(company_id, day) {
    @parents_on(above, day) is some(record) and record.parent_ids.has(company_id)
  }

  @chain_on(company_id, day).any(above => @parent_ids_on(above, day).has(company_id))
}

// The days on which some company's parents are set.
fn Control.start_days(self) -> List<Date> {
  claim every _, filed in @parents {
    every record in filed { result.has(record.since) }
  }

  var days = Set<Date>()
  for _, filed in @parents { days.extend(filed.map(record => record.since)) }
  days.keys()
}

// Whether any record names the company as a parent.
fn Control.is_ever_a_parent(self, company_id: Int) -> Bool {
  @parents.any((_, filed) => filed.any(record => record.parent_ids.has(company_id)))
}

// A loop can only close on a day when some record starts.
pub fn Control.ever_owns_itself(self, company_id: Int) -> Bool {
  claim every day: Date {
    if @owns_itself_on(company_id, day) { result }
  }

  claim if result {
    any day: Date { @owns_itself_on(company_id, day) }
  }

  // A company has seldom owned any of its owners, so most sales needn't go through the days.
  if not @is_ever_a_parent(company_id) { return false }

  days = @start_days()
  if days.any(day => @owns_itself_on(company_id, day)) { return true }

  prove every day: Date { not @owns_itself_on(company_id, day) } by {
    no_loop_between_starts(self, company_id, days, day)
  }

  false
}
