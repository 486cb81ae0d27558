// Every record is a numbered entry in one ledger, and is never changed. So what the inspectorate
// knew at any time is the entries up to some number, and every read says which number that is.
import error
import json { Json }
import settings
import sql { Row }
import time { Date }
import zone { Zone }
import server/db { Tx }
import server/http { SignedIn }
import server/row
import server/tables
import server/verbs
import ./access { Role, Sender, Writer }
import ./fields { Day }

// What an entry records, who may make one, and who may withdraw it. A kind that has no
// withdrawer is permanent.
pub table Kind | author: Role     | withdrawer: Role? {
  company      | :registrar       | none
  mine         | :registrar       | none
  operator     | :registrar       | :registrar
  parents      | :registrar       | :registrar
  policy       | :supervisor      | :supervisor
  visit        | :inspector       | :inspector
  citation     | :inspector       | :appeals_officer
  appeal_step  | :appeals_officer | :appeals_officer
  fix          | :inspector       | :inspector
  decision     | :supervisor      | none
  order        | :supervisor      | :supervisor
  release      | :supervisor      | :supervisor
}

pub Kind is Json
pub Kind is Row

// One row, which has the last entry's number.
type Counter {}
Counter is tables.Shared { name = "ledger" }

pub data Entry is Json, Row {
  id: Int,
  kind: Kind,
  account_id: Int,
  recorded_at: Moment,
  recorded_on: Date,
  withdraws: Int?,   // an earlier entry of the same kind, which was a mistake
  reinstates: Int?,  // a citation, which was withdrawn by mistake
  reason: Text?,     // for either of those
}

Entry is tables.Shared { name = "entry" }

// Whether it only withdraws or reinstates another entry, and so has no record of its own.
fn Entry.is_correction(self) -> Bool { @withdraws is not none or @reinstates is not none }

// ## Reading

// How things stood on the day `on`, going by the entries up to `as_of`.
pub check Viewpoint { pub as_of: Int, pub on: Date }

data Asked { as_of: Int? = none, on: Day? = none }
Asked is http.Query { null_is_none = false }

data Request { asked: Asked }

// Anyone who is signed in may read. By default they see today, and with `as_of` alone they see the
// day on which that entry was made.
pub Viewpoint is verbs.Caller<Sender> {
  checks = ["token"]
  may_write = false
  fn admit(take by: SignedIn<Sender>, given: Request, edit tx: Tx) -> Viewpoint {
    access.confirm_token(edit tx, by)
    Asked { as_of, on } = given.asked
    today = day_of(Clock.now())
    if on is some(day) and day > today {
      fail error.bad_request("`on` is in the future", code: "future_date")
    }

    if as_of is some(id) {
      then = viewpoint_of(edit tx, id)
        else fail error.bad_request("`as_of` isn't an entry", code: "unknown_entry")
      return Viewpoint { as_of: id, on: on else then.on }
    }

    Viewpoint { as_of: latest(edit tx).as_of, on: on else today }
  }
}

// Today, with every entry that has been committed.
fn latest(edit tx: Tx) -> Viewpoint {
  as_of = row.required(tx.one<Int>("select last_id from {Counter.rows()}"))
  Viewpoint { as_of, on: day_of(Clock.now()) }
}

// How things stood when this entry had just been made.
pub fn viewpoint_of(edit tx: Tx, entry_id: Int) -> Viewpoint? {
  Viewpoint { as_of: entry_id, on: (try find_entry(edit tx, entry_id)).recorded_on }
}

fn find_entry(edit tx: Tx, id: Int) -> Entry? { tx.find<Entry>(Entry.rows(), id) }

pub fn entries(view: Viewpoint) -> sql.Rows<Entry> {
  Entry.rows().where("id <= {view.as_of}").read_only()
}

fn day_of(moment: Moment) -> Date { settings.Given<Zone>.get().to_local(moment).date }

// ## What stands
// With many withdrawals, the usual ways to leave rows out take quadratic time. `not in` does once
// they outgrow work_mem, and `not exists` has Postgres expect no rows, and so join by nested loops.
// So these two say `exists (…) is false`.

// A record stands unless a withdrawal of it is in force. `id` is the rows' id column, with its
// table's name.
pub fn standing<T: sql.Named>(
  rows: sql.Rows<T>,
  kind: Kind,
  id: sql.Fragment<T>,
  view: Viewpoint,
) -> sql.Rows<T> {
  rows.where(
    "exists (select 1 from {withdrawals_in_force(view, kind)} where entry.withdraws = {id}) is false"
  )
}

// For looking up a record of this kind. A withdrawal is in force until a reinstatement undoes it,
// and only a citation has those, so other kinds are spared the search.
fn withdrawals_in_force(view: Viewpoint, kind: Kind) -> sql.Rows<Entry> {
  withdrawals = entries(view).where("withdraws is not null")
  if kind != :citation { return withdrawals }

  withdrawals.where("""
    exists (
      select 1 from {entries(view)} later where later.reinstates = entry.withdraws and later.id > entry.id
    ) is false
    """)
}

// ## Writing

// The entry that a transaction is making. `view` is today, with all that has been entered.
pub check Draft { pub id: Int, pub kind: Kind, pub view: Viewpoint }

// Every new record starts here.
pub fn begin(edit tx: Tx, caller: Writer, kind: Kind) -> Draft {
  claim if succeeds { result.kind == kind and caller.role == Int(kind.author) }

  // SPEC.md gives these jobs to these roles, so the table of kinds can't hand them to others.
  claim if succeeds and kind is :visit | :citation { caller.role == Int(Role.inspector) }
  claim if succeeds and kind is :operator | :parents { caller.role == Int(Role.registrar) }
  claim if succeeds and kind is :appeal_step { caller.role == Int(Role.appeals_officer) }

  caller.require_role(kind.author)
  view = add_entry(edit tx, caller, kind, none)
  Draft { id: view.as_of, kind, view }
}

// An entry that has no record of its own, and changes whether an earlier one stands. Making one
// gives no draft, so whoever may correct a kind of record doesn't get to add one.
type Correction =
  | withdrawal(mistake_id: Int, reason: Text)
  | reinstatement(citation_id: Int, reason: Text)

// Both viewpoints are today's. `before` has the mistake, and `after` has what's left without it.
pub data Withdrawn { mistake: Entry, before: Viewpoint, after: Viewpoint }

pub fn withdraw(edit tx: Tx, caller: Writer, id: Int, reason: Str) -> Withdrawn {
  claim if succeeds {
    any find_entry(_, sought) returned found { sought == id and found == result.mistake }
  }

  // Nobody erases a violation without an appeals officer.
  claim if succeeds and result.mistake.kind == :citation {
    caller.role == Int(Role.appeals_officer)
  }

  claim if succeeds and result.mistake.kind != :citation {
    caller.role == Int(result.mistake.kind.author)
  }

  mistake = find_entry(edit tx, id) else fail error.not_found("there's no entry {id}")

  // For a permanent kind too, any role but its author's gets 403.
  caller.require_role(mistake.kind.withdrawer else mistake.kind.author)
  if mistake.kind.withdrawer is none or mistake.is_correction() {
    fail error.conflict("that entry can't be withdrawn", code: "permanent")
  }

  after = add_entry(edit tx, caller, mistake.kind, :withdrawal(mistake.id, reason))
  before = after.without_last_entry()
  if is_withdrawn(edit tx, before, mistake) {
    fail error.conflict("that entry has already been withdrawn", code: "already_withdrawn")
  }

  Withdrawn { mistake, before, after }
}

// Returns today, with the citation back.
pub fn reinstate(edit tx: Tx, caller: Writer, id: Int, reason: Str) -> Viewpoint {
  caller.require_role(:appeals_officer)
  citation = find_entry(edit tx, id) else fail no_citation(id)
  if citation.kind != :citation or citation.is_correction() { fail no_citation(id) }

  after = add_entry(edit tx, caller, :citation, :reinstatement(citation.id, reason))
  if not is_withdrawn(edit tx, after.without_last_entry(), citation) {
    fail error.conflict("that citation is standing", code: "not_withdrawn")
  }

  after
}

fn no_citation(id: Int) -> error.Error { error.not_found("there's no citation {id}") }

fn Viewpoint.without_last_entry(self) -> Viewpoint { Viewpoint { as_of: @as_of - 1, on: @on } }

fn is_withdrawn(edit tx: Tx, view: Viewpoint, record: Entry) -> Bool {
  withdrawals = withdrawals_in_force(view, record.kind)
  tx.one<Int>("select id from {withdrawals} where withdraws = {record.id}") is not none
}

// The counter's row stays locked until the commit, so changes take turns, what each has checked
// stays true, and entries are committed in order.
fn add_entry(edit tx: Tx, caller: Writer, kind: Kind, correction: Correction?) -> Viewpoint {
  // Every entry is added here, so only an appeals officer brings a citation back.
  proved require columns_for(correction).1 is none or caller.role == Int(Role.appeals_officer)

  id = row.required(
    tx.execute_one<Int>("update {Counter.rows()} set last_id = last_id + 1 returning last_id")
  )
  now = Clock.now()
  today = day_of(now)
  (withdraws, reinstates, reason) = columns_for(correction)
  tx.execute("""
    insert into {Entry.rows()} (id, kind, account_id, recorded_at, recorded_on, withdraws, reinstates, reason)
    values ({id}, {kind}, {caller.account_id}, {now}, {today}, {withdraws}, {reinstates}, {reason})
    """)

  Viewpoint { as_of: id, on: today }
}

// An entry's `withdraws`, `reinstates` and `reason`.
fn columns_for(correction: Correction?) -> (Int?, Int?, Text?) {
  match correction {
    none => (none, none, none)
    some(:withdrawal(mistake_id, reason)) => (mistake_id, none, reason)
    some(:reinstatement(citation_id, reason)) => (none, citation_id, reason)
  }
}

// For a day on which something is said to have happened.
pub fn Draft.refuse_future(self, day: Date) {
  if day > @view.on {
    fail error.bad_request("that day is in the future", code: "future_date")
  }
}

// Fails with 409 if there are any of these rows. It's for the rules that allow just one standing
// record, which no unique index can check, since a withdrawn record keeps its row. Call it once the
// entry has been added, so that the ledger's lock keeps the answer true.
pub fn refuse_if_any<T: sql.Named>(
  edit tx: Tx,
  rivals: sql.Rows<T>,
  reason: error.Sentence,
  code: error.Sentence,
) {
  if tx.one<Int>("select id from {rivals} limit 1") is not none {
    fail error.conflict(reason, code)
  }
}
