// Authors say who answers a survey, who reads its results, and who else edits it.

import error
import json { Json }
import sql { Row }
import server/db { Page, Tx }
import server/http
import server/owned
import server/verbs { Verbs }
import ./access { Author, Login, Role }

pub fn add_routes(edit router: http.Router<Login>) {
  router.query("GET /surveys/:survey/members", list_members)
  router.change("PUT /surveys/:survey/members/:account", set_role)
  router.change("DELETE /surveys/:survey/members/:account", remove_member)
}

data Listed is Json, Row { account: Int, role: Role }

fn list_members(author: Author, edit tx: Tx, paging: owned.Wanted<100>) -> Page<Listed> {
  rows: sql.Rows<Listed> = "select who::bigint as account, role from {author.seats()}"
  tx.page<Listed>(rows, "account", paging.page())
}

data Grant is Json { role: Role }

fn set_role(author: Author, edit tx: Tx, account: Int, grant: Grant) {
  check_is_other(author, account)
  if not access.account_exists(edit tx, account) { fail error.not_found("there's no such account") }
  tx.execute("""
    insert into {author.seats()} (who, role) values ({account}::text, {grant.role})
    on conflict (tenant, who) do update set role = excluded.role
    """)
}

fn remove_member(author: Author, edit tx: Tx, account: Int) {
  check_is_other(author, account)
  tx.must_change("delete from {author.seats()} where who = {account}::text")
}

// This leaves every survey with an author.
fn check_is_other(author: Author, account: Int) {
  if author.member.account == account {
    fail error.conflict("only another author can change your role", code: "own_role")
  }
}
