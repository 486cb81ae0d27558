// The ledger itself, which says who entered what, and when.
import error
import server/db { Page, Tx }
import server/http
import server/verbs { Verbs }
import ./fields { Paging }
import ./ledger { Entry, Viewpoint }

pub fn add_routes(edit router: http.Router<Text>) {
  router.query("GET /entries", list_entries)
  router.query("GET /entries/:id", show_entry)
}

fn list_entries(view: Viewpoint, edit tx: Tx, paging: Paging) -> Page<Entry> {
  tx.page<Entry>(ledger.entries(view), "id", paging.page())
}

fn show_entry(view: Viewpoint, edit tx: Tx, id: Int) -> Entry {
  error.found(tx.find<Entry>(ledger.entries(view), id))
}
