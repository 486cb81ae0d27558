// A mistaken entry is withdrawn by a later one, so earlier viewpoints still see it. A citation
// that was withdrawn by mistake is reinstated in the same way.
import error
import json { Json }
import server/db { Tx }
import server/http { Created }
import server/verbs { Verbs }
import ./access { Router, Writer }
import ./appeals
import ./citations
import ./fields { Added, Prose }
import ./ledger { Entry, Viewpoint }
import ./ownership

pub fn add_routes(edit router: Router) {
  router.change("POST /entries/:id/withdrawal", add_withdrawal)
  router.change("POST /citations/:id/reinstatement", add_reinstatement)
}

data NewCorrection is Json { reason: Prose }

fn add_withdrawal(caller: Writer, edit tx: Tx, id: Int, new: NewCorrection) -> Created<Added> {
  before = ledger.latest(edit tx)
  entry =
    tx.find<Entry>(ledger.entries(before), id) else fail error.not_found("there's no entry {id}")
  after = ledger.withdraw(edit tx, caller, entry, new.reason)
  if entry.is_correction() { fail permanent() }

  // `before` has the record, and `after` has what's left without it.
  match entry.kind {
    :policy | :visit | :fix | :order | :release => {}
    :operator => ownership.check_without_operator(edit tx, before, after, id)
    :parents => ownership.check_without_parents(edit tx, before, after, id)
    :appeal_step => appeals.check_without_step(edit tx, before, after, id)
    :citation => citations.check_unused(edit tx, after, id)
    :company | :mine | :decision => fail permanent()
  }

  Created(Added { id: after.as_of })
}

fn permanent() -> error.Error {
  error.conflict("that entry can't be withdrawn", code: "permanent")
}

fn add_reinstatement(caller: Writer, edit tx: Tx, id: Int, new: NewCorrection) -> Created<Added> {
  after = ledger.reinstate(edit tx, caller, id, new.reason)
  citations.check_reinstated(edit tx, after, id)
  Created(Added { id: after.as_of })
}
