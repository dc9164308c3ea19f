// Signing in, and making sure that a token saves nothing once its replacement has been answered.
//
// Sign-in comes before a request's body, which its sender can hold back until they're shut out. And
// a change takes a while to save. So:
// 1. Each request checks its token again, in the handler's own transaction (`confirm_token`).
// 2. A change then shares its account's lock until it ends (`hold_token`).
// 3. A replacement takes that lock for itself (`pause_changes`, by way of `ReplacingAdmin`). So it
//    waits for the changes that are under way, and later ones wait for it and then get 401.
part of access

// ## Signing in

// The first migration adds this account.
const first_admin_id = 1

// Who signed in, and with which token. The first admin's token is a setting, so it has no hash.
pub type Login { account_id: Int, token_hash: [u8; 32]? }

data TokenOwner is Row { id: Int, role: Role }

pub fn sign_in(request: http.SignInRequest, admin_token: keys.Key) -> auth.SignIn<Login> {
  proof = auth.verify_key("ADMIN_TOKEN", request.bearer(), admin_token) catch e {
    return auth.key_unavailable(e)
  }

  if proof is not none {
    first_admin = Login { account_id: first_admin_id, token_hash: none }
    return auth.by_proof_lookup_with_id(
      proof,
      _ => :found(first_admin, Int(Role.admin)),
      login => "{login.account_id}",
    )
  }

  auth.by_hash_with_id(
    request.bearer(),
    hash => {
      owner = Accounts.whole().find_by_token<TokenOwner>("token_hash", hash) else return :unknown
      :found(Login { account_id: owner.id, token_hash: hash }, Int(owner.role))
    },
    login => "{login.account_id}",
  )
}

// ## Using a token

data Lock is Row { key: Int }

// An account's advisory lock. Its key has the schema, since apps can share a database.
fn lock_of(account_id: Int) -> sql.Rows<Lock> {
  "select hashtextextended(current_schema(), {account_id}) as key"
}

data Confirmed is Row { is_change: Bool, lock: Lock }

// The transaction is read-only for a query, and for the library's first look at a caller who has a
// large body. Those take no lock.
fn confirm_token(edit tx: Tx, caller: SignedIn<Login>) {
  hash = caller.id.token_hash else return
  account = Accounts.writable(caller.owner())
  confirmed = tx.one<Confirmed>("""
    select current_setting('transaction_read_only') = 'off' as is_change, lock.key
    from {account} cross join {lock_of(caller.id.account_id)} lock where token_hash = {hash}
    """)
    else fail error.new(401, "this token has been replaced", code: "token_replaced")
  if confirmed.is_change { hold_token(edit tx, account, confirmed.lock) }
}

// If the token has been replaced since the change began, `for share` makes it start again.
//
// That row lock alone wouldn't do. Postgres lets a shared one pass an update that's waiting, so a
// stream of changes could hold off the replacement. An advisory lock is granted in turn.
fn hold_token(edit tx: Tx, account: sql.Writable<Accounts>, lock: Lock) {
  _ = tx.one<Int>("""
    select id from {account} where pg_advisory_xact_lock_shared({lock.key}) is not null for share
    """)
}

// ## Replacing a token

fn pause_changes(edit tx: Tx, id: Int) {
  _ = tx.one<Text>("select pg_advisory_xact_lock(lock.key)::text from {lock_of(id)} lock")
}

// An admin who has paused the changes of the account in the path, to replace its token.
pub check ReplacingAdmin { admin: Admin }

pub data InAccount { id: Int }

pub ReplacingAdmin is verbs.Caller<Login> {
  checks = ["admin"]
  role = Int(Role.admin)

  // The two accounts are locked in the order of their ids, or two replacements could deadlock.
  fn admit(take by: http.Staff<Login>, given: InAccount, edit tx: Tx) -> ReplacingAdmin {
    own_id = http.caller_of_staff(by).id.account_id
    if given.id <= own_id { pause_changes(edit tx, given.id) }
    admin = Admin { staff: admit_staff(edit tx, by) }
    if given.id > own_id { pause_changes(edit tx, given.id) }
    ReplacingAdmin { admin }
  }
}

// Leaves out the first admin, since a stored token would outlast a change of the setting.
pub fn ReplacingAdmin.token_holders(self) -> sql.Writable<Accounts, sql.Everyone> {
  @admin.accounts().where("id <> {first_admin_id}")
}
