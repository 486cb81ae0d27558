// The only way to the tables of records. A read needs a viewpoint, and gets just the rows that had
// been entered by then, and still stood. A write needs a draft of the right kind, which only the
// right role can begin.
import sql
import server/tables
import ./ledger { Draft, Viewpoint, standing }

type Writable<T> = sql.Writable<T, sql.Everyone>

fn entered<T: sql.Named>(rows: Writable<T>, view: Viewpoint) -> sql.Rows<T> {
  rows.read_only().where("id <= {view.as_of}")
}

pub type Companies {}
Companies is tables.Shared { name = "company" }

pub fn companies(view: Viewpoint) -> sql.Rows<Companies> { entered(Companies.rows(), view) }

pub fn new_company(draft: Draft) -> Writable<Companies> {
  proved require draft.kind == :company

  Companies.rows()
}

pub type Mines {}
Mines is tables.Shared { name = "mine" }

pub fn mines(view: Viewpoint) -> sql.Rows<Mines> { entered(Mines.rows(), view) }

pub fn new_mine(draft: Draft) -> Writable<Mines> {
  proved require draft.kind == :mine

  Mines.rows()
}

pub type Operators {}
Operators is tables.Shared { name = "operator_record" }

pub fn operators(view: Viewpoint) -> sql.Rows<Operators> {
  standing(entered(Operators.rows(), view), :operator, "operator_record.id", view)
}

pub fn new_operator(draft: Draft) -> Writable<Operators> {
  proved require draft.kind == :operator

  Operators.rows()
}

pub type Parents {}
Parents is tables.Shared { name = "parent_record" }

pub fn parents(view: Viewpoint) -> sql.Rows<Parents> {
  standing(entered(Parents.rows(), view), :parents, "parent_record.id", view)
}

pub fn new_parents(draft: Draft) -> Writable<Parents> {
  proved require draft.kind == :parents

  Parents.rows()
}

pub type Policies {}
Policies is tables.Shared { name = "policy" }

pub fn policies(view: Viewpoint) -> sql.Rows<Policies> {
  standing(entered(Policies.rows(), view), :policy, "policy.id", view)
}

pub fn new_policy(draft: Draft) -> Writable<Policies> {
  proved require draft.kind == :policy

  Policies.rows()
}

pub type Visits {}
Visits is tables.Shared { name = "visit" }

pub fn visits(view: Viewpoint) -> sql.Rows<Visits> {
  standing(entered(Visits.rows(), view), :visit, "visit.id", view)
}

pub fn new_visit(draft: Draft) -> Writable<Visits> {
  proved require draft.kind == :visit

  Visits.rows()
}

pub type Citations {}
Citations is tables.Shared { name = "citation" }

pub fn citations(view: Viewpoint) -> sql.Rows<Citations> {
  standing(entered(Citations.rows(), view), :citation, "citation.id", view)
}

pub fn new_citation(draft: Draft) -> Writable<Citations> {
  proved require draft.kind == :citation

  Citations.rows()
}

pub type AppealSteps {}
AppealSteps is tables.Shared { name = "appeal_step" }

pub fn appeal_steps(view: Viewpoint) -> sql.Rows<AppealSteps> {
  standing(entered(AppealSteps.rows(), view), :appeal_step, "appeal_step.id", view)
}

// Only for narrowing a search. Whatever is counted or shown has to come from `appeal_steps`.
pub fn appeal_steps_with_withdrawn(view: Viewpoint) -> sql.Rows<AppealSteps> {
  entered(AppealSteps.rows(), view)
}

pub fn new_appeal_step(draft: Draft) -> Writable<AppealSteps> {
  proved require draft.kind == :appeal_step

  AppealSteps.rows()
}

pub type Fixes {}
Fixes is tables.Shared { name = "fix" }

pub fn fixes(view: Viewpoint) -> sql.Rows<Fixes> {
  standing(entered(Fixes.rows(), view), :fix, "fix.id", view)
}

pub fn new_fix(draft: Draft) -> Writable<Fixes> {
  proved require draft.kind == :fix

  Fixes.rows()
}

pub type Decisions {}
Decisions is tables.Shared { name = "decision" }

pub fn decisions(view: Viewpoint) -> sql.Rows<Decisions> { entered(Decisions.rows(), view) }

pub fn new_decision(draft: Draft) -> Writable<Decisions> {
  proved require draft.kind == :decision

  Decisions.rows()
}

// The figures of each company that a decision listed.
pub type Listings {}
Listings is tables.Shared { name = "listing" }

pub fn listings(view: Viewpoint) -> sql.Rows<Listings> {
  Listings.rows().read_only().where("decision_id <= {view.as_of}")
}

pub fn new_listing(draft: Draft) -> Writable<Listings> {
  proved require draft.kind == :decision

  Listings.rows()
}

// The figures of each company that a decision left off its list.
pub type Unlisted {}
Unlisted is tables.Shared { name = "unlisted" }

pub fn unlisted(view: Viewpoint) -> sql.Rows<Unlisted> {
  Unlisted.rows().read_only().where("decision_id <= {view.as_of}")
}

pub fn new_unlisted(draft: Draft) -> Writable<Unlisted> {
  proved require draft.kind == :decision

  Unlisted.rows()
}

pub type Orders {}
Orders is tables.Shared { name = "order_record" }

pub fn orders(view: Viewpoint) -> sql.Rows<Orders> {
  standing(entered(Orders.rows(), view), :order, "order_record.id", view)
}

pub fn new_order(draft: Draft) -> Writable<Orders> {
  proved require draft.kind == :order

  Orders.rows()
}

pub type Releases {}
Releases is tables.Shared { name = "release_record" }

pub fn releases(view: Viewpoint) -> sql.Rows<Releases> {
  standing(entered(Releases.rows(), view), :release, "release_record.id", view)
}

pub fn new_release(draft: Draft) -> Writable<Releases> {
  proved require draft.kind == :release

  Releases.rows()
}
