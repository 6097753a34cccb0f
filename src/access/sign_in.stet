// Who is calling.
part of access

const user_rank = 0
pub const admin_rank = 1

data AccountId is Row { id: Int }

// Who signed in, and with which of an account's tokens.
pub type Login { id: Text, token_hash: [u8; 32]? = none }
pub Login is Equal

// The admin's token is a setting, and has no account. Every other is stored as its hash.
pub fn sign_in(request: http.SignInRequest, admin_token: keys.Key) -> auth.SignIn<Login> {
  proof = auth.verify_key("ADMIN_TOKEN", request.bearer(), admin_token) catch e {
    return auth.key_unavailable(e)
  }

  if proof is not none {
    return auth.by_proof_lookup_with_id(
      proof,
      _ => :found(Login { id: "admin" }, admin_rank),
      it => it.id,
    )
  }

  auth.by_hash_with_id(
    request.bearer(),
    hash => {
      owner = Accounts.whole().find_by_token<AccountId>("token_hash", hash) else return :unknown
      :found(Login { id: "{owner.id}", token_hash: hash }, user_rank)
    },
    it => it.id,
  )
}

fn account_of(user: SignedIn<Login>) -> Int {
  user.id.id.to_int() else fail error.forbidden("the admin has no account")
}

// The library tests a membership whenever it's used, but a token only as its request arrives, and
// every 30 s. So each of a member's transactions checks it again.
fn Member.check_token(self, edit tx: Tx) {
  holders = Accounts.whole().any_owner_read<AccountId>("token_hash = {@login.token_hash}")
  if tx.find<AccountId>(holders, @account) is none {
    fail error.new(401, "your token has been replaced", code: "token_replaced")
  }
}
