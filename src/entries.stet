// The ledger itself, which says who entered what, and when.
import error
import server/db { Page, Tx }
import server/verbs { Verbs }
import ./access { Router }
import ./fields { Paging }
import ./ledger { Entry, Viewpoint }

pub fn add_routes(edit router: Router) {
  router.query("GET /entries", list_entries)
  router.query("GET /entries/:id", show_entry)
}

fn list_entries(view: Viewpoint, edit tx: Tx, paging: Paging) -> Page<Entry> {
  tx.page<Entry>(ledger.entries(view), "id", paging.page())
}

fn show_entry(view: Viewpoint, edit tx: Tx, id: Int) -> Entry {
  error.found(tx.find<Entry>(ledger.entries(view), id))
}
