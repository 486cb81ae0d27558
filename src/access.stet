// Who is calling. Everyone who is signed in may read every record, and each role writes its own.
import error
import json { Json }
import keys
import sql { Row }
import server/auth
import server/db { Tx }
import server/http { SignedIn, Staff }
import server/tables
import server/verbs

// The library knows a role by its number, and takes the last for its staff. The others have no
// rank.
pub type Role = inspector | registrar | appeals_officer | supervisor | admin
pub Role is Json
pub Role is Row

// ## Signing in

// Who sent a request, and by which stored token. The first admin's isn't stored.
pub type Sender { account_id: Int, token_hash: [u8; 32]? }

pub type Router = http.Router<Sender>

// The first migration adds this account.
pub const first_admin_id = 1

data TokenOwner is Row { id: Int, role: Role }

// The first admin's token is a setting. Every other is stored, as its hash.
pub fn sign_in(request: http.SignInRequest, admin_token: keys.Key) -> auth.SignIn<Sender> {
  proof = auth.verify_key("ADMIN_TOKEN", request.bearer(), admin_token) catch e {
    return auth.key_unavailable(e)
  }

  if proof is not none {
    return auth.by_proof_lookup_with_id(
      proof,
      _ => :found(Sender { account_id: first_admin_id, token_hash: none }, Int(Role.admin)),
      name_of,
    )
  }

  auth.by_hash_with_id(request.bearer(), find_sender, name_of)
}

fn find_sender(take hash: [u8; 32]) -> auth.LookupResult<Sender> {
  owner = Accounts.whole().find_by_token<TokenOwner>("token_hash", hash) else return :unknown
  :found(Sender { account_id: owner.id, token_hash: hash }, Int(owner.role))
}

fn name_of(sender: Sender) -> Text { "{sender.account_id}" }

// ## Callers
// A request is signed in when its headers arrive, and its token may end before it's handled. So
// each caller looks at the token again, in the handler's transaction.

// Fails with 401 if the token has been revoked or replaced.
pub fn confirm_token(edit tx: Tx, by: SignedIn<Sender>) {
  hash = by.id.token_hash else return
  _ = tx.one<Int>("select id from {Accounts.readable(by.owner())} where token_hash = {hash}")
    else fail token_ended()
}

// For a change. This also locks the account's row, so the token can't end until the commit.
fn hold_token(edit tx: Tx, by: SignedIn<Sender>) {
  hash = by.id.token_hash else return
  _ = tx.one<Int>(
    "select id from {Accounts.writable(by.owner())} where token_hash = {hash} for no key update"
  ) else fail token_ended()
}

fn token_ended() -> error.Error { error.new(401, "that token has ended", code: "token_ended") }

// The caller of a change to the records. The ledger requires a role of it for each entry.
pub check Writer { pub account_id: Int, pub role: Int }

pub Writer is verbs.Caller<Sender> {
  checks = ["token"]
  fn admit(take by: SignedIn<Sender>, _given: (), edit tx: Tx) -> Writer {
    hold_token(edit tx, by)
    Writer { account_id: by.id.account_id, role: by.role }
  }
}

pub fn Writer.require_role(self, role: Role) {
  claim succeeds == (@role == Int(role))

  if @role != Int(role) { fail error.forbidden("that needs the role {role}") }
}

pub check Admin { staff: Staff<Sender> }

pub Admin is verbs.Caller<Sender> {
  checks = ["token"]
  fn admit(take by: Staff<Sender>, _given: (), edit tx: Tx) -> Admin {
    confirm_token(edit tx, http.caller_of_staff(by))
    Admin { staff: by }
  }
}

// ## Accounts

pub type Accounts {}

Accounts is tables.OfMember {
  name = "account"
  member_column = "id"
}

pub fn accounts(admin: Admin) -> sql.Rows<Accounts> {
  Accounts.whole().for_staff(admin.staff).read_only()
}

pub fn accounts_to_change(edit tx: Tx, admin: Admin) -> sql.Writable<Accounts, sql.Everyone> {
  hold_token(edit tx, http.caller_of_staff(admin.staff))
  Accounts.whole().for_staff(admin.staff)
}
