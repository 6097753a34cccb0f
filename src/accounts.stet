// The admin adds accounts, and hands out their tokens.

import json { Json }
import sql { Row }
import server/auth
import server/db { Tx }
import server/http { Created, Staff }
import server/row
import server/verbs { Verbs }
import ./access { Login }
import ./core/storable { has_nul }

pub fn add_routes(edit router: http.Router<Login>) {
  router.change("POST /accounts", add_account)

  // A token is never stored, so a retry gets a new one.
  router.change("POST /accounts/:id/token", replace_token, key: :ignored)
}

type Name = Text where 1 <= it.char_count() <= 100
type StorableName = Name where not has_nul(it), "can't have a NUL"

data NewAccount is Json { name: StorableName }
data Added is Json, Row { id: Int }

fn add_account(admin: Staff<Login>, edit tx: Tx, new: NewAccount) -> Created<Added> {
  Created(
    row.required(
      tx.execute_one<Added>(
        "insert into {access.accounts(admin)} (name) values ({new.name}) returning id"
      )
    )
  )
}

fn replace_token(admin: Staff<Login>, edit tx: Tx, id: Int) -> http.Response {
  token = auth.new_token()
  tx.must_change("update {access.accounts(admin)} set token_hash = {token.hash} where id = {id}")
  http.json_with_token(201, "token", token)
}
