// Who is calling, and what their role lets them do.

import error
import json { Json }
import keys
import sql { Row }
import server/auth
import server/db { Tx }
import server/http { SignedIn, Staff }
import server/row
import server/tables
import server/verbs

// In order of rank, since the library knows a role by its number.
pub type Role = approver | engineer | admin
pub Role is Json
pub Role is Row

// `token_hash` is of the stored token that they signed in with. It's none for ADMIN_TOKEN.
pub type Caller { account: Text, token_hash: [u8; 32]? }
  // So changing that setting ends all access to its account.
  claim (@account == admin_id) == (@token_hash is none)

pub type Reader = SignedIn<Caller>
pub type Engineer = verbs.HasRole<Caller, 1>  // An engineer or an admin.
pub type Admin = Staff<Caller>

// The first migration adds this account, which is an admin. Only ADMIN_TOKEN signs in as it.
pub const admin_id: Str = "1"

data TokenOwner is Row { id: Int, role: Role }

// The admin's token is a setting. Every other is stored, as its hash.
pub fn sign_in(request: http.SignInRequest, admin_token: keys.Key) -> auth.SignIn<Caller> {
  proof = auth.verify_key("ADMIN_TOKEN", request.bearer(), admin_token) catch e {
    return auth.key_unavailable(e)
  }

  if proof is not none {
    admin = Caller { account: admin_id, token_hash: none }
    return auth.by_proof_lookup_with_id(proof, _ => :found(copy admin, Int(Role.admin)), account_of)
  }

  auth.by_hash_with_id(request.bearer(), hash => {
    owner = Accounts.whole().find_by_token<TokenOwner>("token_hash", hash) else return :unknown
    account = "{owner.id}"
    if account == admin_id { return :unknown }
    :found(Caller { account, token_hash: hash }, Int(owner.role))
  }, account_of)
}

fn account_of(caller: Caller) -> Text { caller.account }

// A token may be replaced while a request that it signed in is waiting. This fails if it has been,
// and otherwise keeps it from being replaced until the transaction ends.
pub fn hold_token(edit tx: Tx, caller: SignedIn<Caller>) {
  hash = caller.id.token_hash else return
  own = Accounts.writable(caller.owner())
  if tx.one<Int>("select id from {own} where token_hash = {hash} for update") is none {
    fail error.new(401, code: "token_replaced")
  }
}

pub type Accounts {}

Accounts is tables.OfMember {
  name = "account"
  member_column = "id"
}

pub fn accounts_for_admin(admin: Admin) -> sql.Writable<Accounts, sql.Everyone> {
  Accounts.whole().for_staff(admin)
}

// Two accounts may have the same name.
pub data Identity is Row { id: Int, name: Text }

pub fn identity_of(edit tx: Tx, engineer: Engineer) -> Identity {
  own = Accounts.readable(engineer.caller.owner())
  row.required(tx.one<Identity>("select id, name from {own}"))
}
