// Accounts and their tokens.
import json { Json }
import sql { Row }
import client/new_token
import server/auth
import server/db { Page, Tx }
import server/http { Anyone }
import server/rate
import server/row
import server/verbs { Verbs }
import ./access { Admin, Login, ReplacingAdmin, Role }
import ./fields { Line, Paging }

pub fn add_routes(edit router: http.Router<Login>) {
  router.change("POST /reporters", sign_up)
  router.change("POST /accounts", add_account)
  router.query("GET /accounts", list_accounts)

  // A token is never stored, so a retry can't be sent the same one. It gets a new one.
  router.change("POST /accounts/:id/token", replace_token, key: :ignored)
}

type SignUps {}
SignUps is http.Limit { rate = rate.Rate { name: "sign_ups", n: 20, per: 1h } }

data NewReporter is Json { name: Line }

fn sign_up(_: Anyone<SignUps>, edit tx: Tx, new: NewReporter) -> http.Response {
  token = auth.new_token()
  created(access.add_reporter(edit tx, new.name, token.hash), token)
}

data NewAccount is Json { name: Line, role: Role }

fn add_account(admin: Admin, edit tx: Tx, new: NewAccount) -> http.Response {
  token = auth.new_token()
  id = row.required(tx.execute_one<Int>("""
    insert into {admin.accounts()} (name, role, token_hash)
    values ({new.name}, {new.role}, {token.hash}) returning id
    """))
  created(id, token)
}

// The account's last token stops working.
fn replace_token(admin: ReplacingAdmin, edit tx: Tx, id: Int) -> http.Response {
  token = auth.new_token()
  tx.must_change("update {admin.token_holders()} set token_hash = {token.hash} where id = {id}")
  created(id, token)
}

// Only the token's hash is stored, so this reply is the one time that it's shown.
fn created(id: Int, token: new_token.NewToken) -> http.Response {
  http.json(201, json.object().put("id", id).finish()).with_token("token", token)
}

data Account is Json, Row { id: Int, name: Text, role: Role }

fn list_accounts(admin: Admin, edit tx: Tx, paging: Paging) -> Page<Account> {
  tx.page<Account>(admin.accounts(), "id", paging.page())
}
