// Registry staff keep the registers of companies and mines.
import error
import json { Json }
import sql { Row }
import server/db { Page, Tx }
import server/http { Created }
import server/verbs { Verbs }
import ./access { Router, Writer }
import ./fields { Added, Name, Number, Paging }
import ./ledger { Draft, Kind, Viewpoint }
import ./records

pub fn add_routes(edit router: Router) {
  router.change("POST /companies", add_company)
  router.query("GET /companies", list_companies)
  router.query("GET /companies/:id", show_company)
  router.change("POST /mines", add_mine)
  router.query("GET /mines", list_mines)
  router.query("GET /mines/:id", show_mine)
}

// ## Either register

// A company or a mine.
pub data Registration is Json, Row { id: Int, number: Text, name: Text }

data NewRegistration is Json { number: Number, name: Name }

// A registration is never withdrawn, so a unique index keeps each register's numbers apart. Nothing
// stops one company or mine from being registered again under another number.
fn add<T: sql.Named>(
  edit tx: Tx,
  draft: Draft,
  register: sql.Writable<T, sql.Everyone>,
  new: NewRegistration,
) -> Created<Added> {
  Created(
    tx.execute_one<Added>("""
      insert into {register} (id, number, name)
      values ({draft.id}, {new.number}, {new.name}) on conflict (number) do nothing returning id
      """)
      else fail error.conflict("another {draft.kind} has that number", code: "number_taken")
  )
}

data Search { number: Number? = none }
Search is http.Query { null_is_none = false }

fn list<T: sql.Named>(
  edit tx: Tx,
  take register: sql.Rows<T>,
  search: Search,
  paging: Paging,
) -> Page<Registration> {
  var rows = register
  if search.number is some(number) { rows = rows.where("number = {number}") }
  tx.page<Registration>(rows, "id", paging.page())
}

fn find<T: sql.Named>(edit tx: Tx, register: sql.Rows<T>, kind: Kind, id: Int) -> Registration {
  tx.find<Registration>(register, id) else fail error.not_found("there's no {kind} {id}")
}

// ## Companies

fn add_company(caller: Writer, edit tx: Tx, new: NewRegistration) -> Created<Added> {
  draft = ledger.begin(edit tx, caller, :company)
  add(edit tx, draft, records.new_company(draft), new)
}

fn list_companies(
  view: Viewpoint,
  edit tx: Tx,
  search: Search,
  paging: Paging,
) -> Page<Registration> {
  list(edit tx, records.companies(view), search, paging)
}

fn show_company(view: Viewpoint, edit tx: Tx, id: Int) -> Registration {
  company(edit tx, view, id)
}

// Fails with 404 if there's none.
pub fn company(edit tx: Tx, view: Viewpoint, id: Int) -> Registration {
  find(edit tx, records.companies(view), :company, id)
}

// ## Mines

fn add_mine(caller: Writer, edit tx: Tx, new: NewRegistration) -> Created<Added> {
  draft = ledger.begin(edit tx, caller, :mine)
  add(edit tx, draft, records.new_mine(draft), new)
}

fn list_mines(view: Viewpoint, edit tx: Tx, search: Search, paging: Paging) -> Page<Registration> {
  list(edit tx, records.mines(view), search, paging)
}

fn show_mine(view: Viewpoint, edit tx: Tx, id: Int) -> Registration { mine(edit tx, view, id) }

// Fails with 404 if there's none.
pub fn mine(edit tx: Tx, view: Viewpoint, id: Int) -> Registration {
  find(edit tx, records.mines(view), :mine, id)
}
