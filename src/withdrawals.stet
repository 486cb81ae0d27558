// A mistaken entry is withdrawn by a later one, so earlier viewpoints still see it. A citation
// that was withdrawn by mistake is reinstated in the same way.
import json { Json }
import server/db { Tx }
import server/http { Created }
import server/verbs { Verbs }
import ./access { Router, Writer }
import ./appeals
import ./citations
import ./fields { Added, Prose }
import ./ledger { Withdrawn }
import ./ownership

pub fn add_routes(edit router: Router) {
  router.change("POST /entries/:id/withdrawal", add_withdrawal)
  router.change("POST /citations/:id/reinstatement", add_reinstatement)
}

data NewCorrection is Json { reason: Prose }

fn add_withdrawal(caller: Writer, edit tx: Tx, id: Int, new: NewCorrection) -> Created<Added> {
  Withdrawn { mistake, before, after } = ledger.withdraw(edit tx, caller, id, new.reason)

  // Other records may rest on the mistake.
  match mistake.kind {
    :policy | :visit | :fix | :order | :release => {}
    :operator => ownership.check_without_operator(edit tx, before, after, id)
    :parents => ownership.check_without_parents(edit tx, before, after, id)
    :appeal_step => appeals.check_without_step(edit tx, before, after, id)
    :citation => citations.check_unused(edit tx, after, id)
    :company | :mine | :decision => panic("the ledger withdraws no permanent kind")
  }

  Created(Added { id: after.as_of })
}

fn add_reinstatement(caller: Writer, edit tx: Tx, id: Int, new: NewCorrection) -> Created<Added> {
  after = ledger.reinstate(edit tx, caller, id, new.reason)
  citations.check_reinstated(edit tx, after, id)
  Created(Added { id: after.as_of })
}
