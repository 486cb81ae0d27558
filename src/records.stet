// The only way to the tables of records. A read needs a viewpoint, and gets just the rows that had
// been entered by then. A write needs a draft of the right kind, which only the right role can
// begin.
import sql
import server/tables
import ./ledger { Draft, Viewpoint }

type Writable<T> = sql.Writable<T, sql.Everyone>

fn entered<T: sql.Named>(rows: Writable<T>, view: Viewpoint) -> sql.Rows<T> {
  rows.read_only().where("id <= {view.as_of}")
}

// For the kinds of record that can be withdrawn. `id` is that column, with its table's name.
fn unwithdrawn<T: sql.Named>(
  rows: Writable<T>,
  id: sql.Fragment<T>,
  view: Viewpoint,
) -> sql.Rows<T> {
  // With many withdrawals, the usual ways to say this take quadratic time. `not in` does once they
  // outgrow work_mem, and `not exists` has Postgres expect no rows, and so join by nested loops.
  entered(rows, view).where("""
    exists (
      select 1 from {ledger.entries(view)} where entry.withdraws is not null and entry.withdraws = {id}
    ) is false
    """)
}

pub type Companies {}
Companies is tables.Shared { name = "company" }

pub fn companies(view: Viewpoint) -> sql.Rows<Companies> { entered(Companies.rows(), view) }

pub fn new_company(draft: Draft) -> Writable<Companies> {
  proved require draft.kind == :company

  Companies.rows()
}

pub type Mines {}
Mines is tables.Shared { name = "mine" }

pub fn mines(view: Viewpoint) -> sql.Rows<Mines> { entered(Mines.rows(), view) }

pub fn new_mine(draft: Draft) -> Writable<Mines> {
  proved require draft.kind == :mine

  Mines.rows()
}

pub type Operators {}
Operators is tables.Shared { name = "operator_record" }

pub fn operators(view: Viewpoint) -> sql.Rows<Operators> {
  unwithdrawn(Operators.rows(), "operator_record.id", view)
}

pub fn new_operator(draft: Draft) -> Writable<Operators> {
  proved require draft.kind == :operator

  Operators.rows()
}

pub type Parents {}
Parents is tables.Shared { name = "parent_record" }

pub fn parents(view: Viewpoint) -> sql.Rows<Parents> {
  unwithdrawn(Parents.rows(), "parent_record.id", view)
}

pub fn new_parents(draft: Draft) -> Writable<Parents> {
  proved require draft.kind == :parents

  Parents.rows()
}

pub type Policies {}
Policies is tables.Shared { name = "policy" }

pub fn policies(view: Viewpoint) -> sql.Rows<Policies> {
  unwithdrawn(Policies.rows(), "policy.id", view)
}

pub fn new_policy(draft: Draft) -> Writable<Policies> {
  proved require draft.kind == :policy

  Policies.rows()
}

pub type Visits {}
Visits is tables.Shared { name = "visit" }

pub fn visits(view: Viewpoint) -> sql.Rows<Visits> { unwithdrawn(Visits.rows(), "visit.id", view) }

pub fn new_visit(draft: Draft) -> Writable<Visits> {
  proved require draft.kind == :visit

  Visits.rows()
}

pub type Citations {}
Citations is tables.Shared { name = "citation" }

// This is `unwithdrawn`, for the one kind of record that can be reinstated.
pub fn citations(view: Viewpoint) -> sql.Rows<Citations> {
  entered(Citations.rows(), view).where("""
    exists (select 1 from {ledger.withdrawals_in_force(view)} where entry.withdraws = citation.id) is false
    """)
}

pub fn new_citation(draft: Draft) -> Writable<Citations> {
  proved require draft.kind == :citation

  Citations.rows()
}

pub type AppealSteps {}
AppealSteps is tables.Shared { name = "appeal_step" }

pub fn appeal_steps(view: Viewpoint) -> sql.Rows<AppealSteps> {
  unwithdrawn(AppealSteps.rows(), "appeal_step.id", view)
}

// Only for narrowing a search. Whatever is counted or shown has to come from `appeal_steps`.
pub fn appeal_steps_with_withdrawn(view: Viewpoint) -> sql.Rows<AppealSteps> {
  entered(AppealSteps.rows(), view)
}

pub fn new_appeal_step(draft: Draft) -> Writable<AppealSteps> {
  proved require draft.kind == :appeal_step

  AppealSteps.rows()
}

pub type Fixes {}
Fixes is tables.Shared { name = "fix" }

pub fn fixes(view: Viewpoint) -> sql.Rows<Fixes> { unwithdrawn(Fixes.rows(), "fix.id", view) }

pub fn new_fix(draft: Draft) -> Writable<Fixes> {
  proved require draft.kind == :fix

  Fixes.rows()
}

pub type Decisions {}
Decisions is tables.Shared { name = "decision" }

pub fn decisions(view: Viewpoint) -> sql.Rows<Decisions> { entered(Decisions.rows(), view) }

pub fn new_decision(draft: Draft) -> Writable<Decisions> {
  proved require draft.kind == :decision

  Decisions.rows()
}

pub type Listings {}
Listings is tables.Shared { name = "listing" }

pub fn listings(view: Viewpoint) -> sql.Rows<Listings> {
  Listings.rows().read_only().where("decision_id <= {view.as_of}")
}

pub fn new_listing(draft: Draft) -> Writable<Listings> {
  proved require draft.kind == :decision

  Listings.rows()
}

// The figures of each company that a decision left off its list.
pub type Unlisted {}
Unlisted is tables.Shared { name = "unlisted" }

pub fn unlisted(view: Viewpoint) -> sql.Rows<Unlisted> {
  Unlisted.rows().read_only().where("decision_id <= {view.as_of}")
}

pub fn new_unlisted(draft: Draft) -> Writable<Unlisted> {
  proved require draft.kind == :decision

  Unlisted.rows()
}

pub type Orders {}
Orders is tables.Shared { name = "order_record" }

pub fn orders(view: Viewpoint) -> sql.Rows<Orders> {
  unwithdrawn(Orders.rows(), "order_record.id", view)
}

pub fn new_order(draft: Draft) -> Writable<Orders> {
  proved require draft.kind == :order

  Orders.rows()
}

pub type Releases {}
Releases is tables.Shared { name = "release_record" }

pub fn releases(view: Viewpoint) -> sql.Rows<Releases> {
  unwithdrawn(Releases.rows(), "release_record.id", view)
}

pub fn new_release(draft: Draft) -> Writable<Releases> {
  proved require draft.kind == :release

  Releases.rows()
}
