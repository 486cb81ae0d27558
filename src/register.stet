// Registry staff keep the registers of companies and mines.
import error
import json { Json }
import sql { Row }
import server/db { Page, Tx }
import server/http { Created }
import server/verbs { Verbs }
import ./access { Router, Writer }
import ./fields { Added, Name, Number, Paging }
import ./ledger { Viewpoint }
import ./records

pub fn add_routes(edit router: Router) {
  router.change("POST /companies", add_company)
  router.query("GET /companies", list_companies)
  router.query("GET /companies/:id", show_company)
  router.change("POST /mines", add_mine)
  router.query("GET /mines", list_mines)
  router.query("GET /mines/:id", show_mine)
}

data NewListing is Json { number: Number, name: Name }

data Search { number: Number? = none }
Search is http.Query { null_is_none = false }

// ## Companies

pub data Company is Json, Row { id: Int, number: Text, name: Text }

// The official number is unique, so that a company's record can't be split in two.
fn add_company(caller: Writer, edit tx: Tx, new: NewListing) -> Created<Added> {
  draft = ledger.begin(edit tx, caller, :company)
  Created(
    tx.execute_one<Added>("""
      insert into {records.new_company(draft)} (id, number, name)
      values ({draft.id}, {new.number}, {new.name}) on conflict (number) do nothing returning id
      """)
      else fail error.conflict("another company has that number", code: "number_taken")
  )
}

fn list_companies(view: Viewpoint, edit tx: Tx, search: Search, paging: Paging) -> Page<Company> {
  var rows = records.companies(view)
  if search.number is some(number) { rows = rows.where("number = {number}") }
  tx.page<Company>(rows, "id", paging.page())
}

fn show_company(view: Viewpoint, edit tx: Tx, id: Int) -> Company { company(edit tx, view, id) }

// Fails with 404 if there's none.
pub fn company(edit tx: Tx, view: Viewpoint, id: Int) -> Company {
  tx.find<Company>(records.companies(view), id) else fail error.not_found("there's no company {id}")
}

// ## Mines

pub data Mine is Json, Row { id: Int, number: Text, name: Text }

fn add_mine(caller: Writer, edit tx: Tx, new: NewListing) -> Created<Added> {
  draft = ledger.begin(edit tx, caller, :mine)
  Created(
    tx.execute_one<Added>("""
      insert into {records.new_mine(draft)} (id, number, name)
      values ({draft.id}, {new.number}, {new.name}) on conflict (number) do nothing returning id
      """)
      else fail error.conflict("another mine has that number", code: "number_taken")
  )
}

fn list_mines(view: Viewpoint, edit tx: Tx, search: Search, paging: Paging) -> Page<Mine> {
  var rows = records.mines(view)
  if search.number is some(number) { rows = rows.where("number = {number}") }
  tx.page<Mine>(rows, "id", paging.page())
}

fn show_mine(view: Viewpoint, edit tx: Tx, id: Int) -> Mine { mine(edit tx, view, id) }

// Fails with 404 if there's none.
pub fn mine(edit tx: Tx, view: Viewpoint, id: Int) -> Mine {
  tx.find<Mine>(records.mines(view), id) else fail error.not_found("there's no mine {id}")
}
