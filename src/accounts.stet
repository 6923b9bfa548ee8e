// Founders add accounts, and hand out and revoke their tokens.
import json { Json }
import sql { Row }
import server/auth
import server/db { Page, Tx }
import server/http { Created }
import server/row
import server/row_ids { Id }
import server/verbs { Verbs }
import ./access { Accounts, Founder, Role }
import ./inputs { Name, Paging }

pub fn add_routes(edit router: http.Router<access.User>) {
  router.read("GET /accounts", list_accounts)
  router.change("POST /accounts", add_account)

  // A token is never stored, so a retry can't be sent the same one. It gets a new one.
  router.change("POST /accounts/:id/token", replace_token, key: :ignored)
  router.change("DELETE /accounts/:id/token", revoke_token)

  // Its 204 says that no earlier token works, so a repeat has to end those issued in between.
  router.change("DELETE /tokens", revoke_every_token, key: :ignored)
}

data NewAccount is Json { name: Name, role: Role }
data Account is Json, Row { id: Id<Accounts>, name: Text, role: Role }

fn list_accounts(founder: Founder, paging: Paging) -> Page<Account> {
  db.page<Account>(access.accounts(founder), "id", paging.page())
}

fn add_account(founder: Founder, edit tx: Tx, new: NewAccount) -> Created<Account> {
  Created(row.required(tx.execute_one<Account>("""
    insert into {access.accounts(founder)} (name, role) values ({new.name}, {new.role})
    returning *
    """)))
}

// The account's last token stops working.
fn replace_token(founder: Founder, edit tx: Tx, id: Int) -> http.Response {
  token = auth.new_token()
  tx.must_change("update {access.accounts(founder)} set token_hash = {token.hash} where id = {id}")
  http.json_with_token(201, "token", token)
}

fn revoke_token(founder: Founder, edit tx: Tx, id: Int) {
  tx.must_change("update {access.accounts(founder)} set token_hash = null where id = {id}")
}

// Transactions are serializable, so one that's issuing a token either comes first, and has that
// token ended too, or finds that its own is gone.
fn revoke_every_token(founder: Founder, edit tx: Tx) {
  tx.execute("update {access.accounts(founder)} set token_hash = null")
}
