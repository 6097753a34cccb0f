// Who is calling, and which rows they may reach. Every statement takes its tables from here.

import keys
import sql { Row }
import server/auth
import server/http { Staff }
import server/tables

const user_rank = 0
pub const admin_rank = 1

data TokenOwner is Row { id: Int }

// The admin's token is a setting, and has no account. Every other is stored as its hash.
pub fn sign_in(request: http.SignInRequest, admin_token: keys.Key) -> auth.SignIn<Text> {
  proof = auth.verify_key("ADMIN_TOKEN", request.bearer(), admin_token) catch e {
    return auth.key_unavailable(e)
  }

  if proof is not none {
    return auth.by_proof_lookup(proof, _ => :found("admin", admin_rank))
  }

  auth.by_hash(request.bearer(), hash => {
    owner = Accounts.whole().find_by_token<TokenOwner>("token_hash", hash) else return :unknown
    :found("{owner.id}", user_rank)
  })
}

pub type Accounts {}

Accounts is tables.OfMember {
  name = "account"
  member_column = "id"
}

pub fn accounts(admin: Staff<Text>) -> sql.Writable<Accounts, sql.Everyone> {
  Accounts.whole().for_staff(admin)
}
