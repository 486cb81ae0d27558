// A mistaken entry is withdrawn by a later one, so earlier viewpoints still see it.
import error
import json { Json }
import server/db { Tx }
import server/http { Created }
import server/verbs { Verbs }
import ./access { Router, Writer }
import ./appeals
import ./fields { Added, Prose }
import ./ledger { Entry, Viewpoint, Withdrawal }
import ./ownership

pub fn add_routes(edit router: Router) {
  router.change("POST /entries/:id/withdrawal", add_withdrawal)
}

data NewWithdrawal is Json { reason: Prose }

// It takes the role that may make that kind of entry.
fn add_withdrawal(caller: Writer, edit tx: Tx, id: Int, new: NewWithdrawal) -> Created<Added> {
  before = ledger.latest(edit tx)
  entry =
    tx.find<Entry>(ledger.entries(before), id) else fail error.not_found("there's no entry {id}")
  draft = ledger.begin(edit tx, caller, entry.kind, Withdrawal { entry_id: id, reason: new.reason })
  if entry.withdraws is not none { fail permanent() }

  // `before` has the record, and the draft's view has what's left without it.
  match entry.kind {
    :policy | :visit | :fix => {}
    :operator => ownership.check_without_operator(edit tx, before, draft.view, id)
    :parents => ownership.check_without_parents(edit tx, before, draft.view, id)
    :appeal_step => appeals.check_without_step(edit tx, before, draft.view, id)
    // Only an appeals officer's ruling can cancel a citation.
    :company | :mine | :citation | :decision => fail permanent()
  }

  Created(Added { id: draft.id })
}

fn permanent() -> error.Error {
  error.conflict("that entry can't be withdrawn", code: "permanent")
}
