// The only way to the tables of records. A read needs a viewpoint, and gets just the rows that had
// been entered by then. A write needs a draft of the right kind, which only the right role can
// begin.
import sql
import server/tables
import ./ledger { Draft, Viewpoint }

type Writable<T> = sql.Writable<T, sql.Everyone>

fn entered<T: sql.Named>(rows: Writable<T>, view: Viewpoint) -> sql.Rows<T> {
  rows.read_only().where("id <= {view.as_of}")
}

pub type Companies {}
Companies is tables.Shared { name = "company" }

pub fn companies(view: Viewpoint) -> sql.Rows<Companies> { entered(Companies.rows(), view) }

pub fn new_company(draft: Draft) -> Writable<Companies> {
  proved require draft.kind == :company

  Companies.rows()
}
