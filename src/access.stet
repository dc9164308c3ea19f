// Who is calling, and which rows they may reach. A statement takes each table from one of these
// functions, so a handler can only do what its caller's type allows.
part tokens

import error
import json { Json }
import keys
import sql { Row }
import server/auth
import server/db { Tx }
import server/http { SignedIn }
import server/owned
import server/row
import server/row_ids { Id }
import server/tables
import server/verbs
import ./verdict { Affected, Entry, Verdict }

// ## Callers
// Each kind's `admit` has to call `confirm_token`, for the reasons in tokens.stet.

// In order of rank, since the library knows a role by its number. A reporter is an outsider. Staff
// can read everything, a triager can also change findings, and an admin can also manage accounts.
pub type Role = reporter | staff | triager | admin
pub Role is Json
pub Role is Row

pub check Reporter { caller: SignedIn<Login> }

// Staff can read every report, so they mustn't compete for credit.
pub Reporter is verbs.Caller<Login> {
  checks = ["reporter"]

  fn admit(take by: SignedIn<Login>, _given: (), edit tx: Tx) -> Reporter {
    if by.role != Int(Role.reporter) { fail error.forbidden("only a reporter may do this") }
    confirm_token(edit tx, by)
    Reporter { caller: by }
  }
}

// The library gives an `http.Staff` only to the role `staff` and those above it.
pub check Staff { caller: http.Staff<Login> }

pub Staff is verbs.Caller<Login> {
  checks = ["staff"]

  fn admit(take by: http.Staff<Login>, _given: (), edit tx: Tx) -> Staff {
    admit_staff(edit tx, by)
  }
}

fn admit_staff(edit tx: Tx, take caller: http.Staff<Login>) -> Staff {
  confirm_token(edit tx, http.caller_of_staff(caller))
  Staff { caller }
}

// Anyone with an account, who may be staff.
pub check Reader { caller: SignedIn<Login>, pub readonly staff: Staff? }

pub Reader is verbs.Caller<Login> {
  checks = ["reader"]

  fn admit(take by: http.MaybeStaff<Login>, _given: (), edit tx: Tx) -> Reader {
    confirm_token(edit tx, by.caller)
    http.MaybeStaff { caller, staff } = take by
    as_staff = staff else return Reader { caller, staff: none }
    Reader { caller, staff: Staff { caller: as_staff } }
  }
}

pub check Triager { pub readonly staff: Staff }

pub Triager is verbs.Caller<Login> {
  checks = ["triager"]
  role = Int(Role.triager)

  fn admit(take by: http.Staff<Login>, _given: (), edit tx: Tx) -> Triager {
    Triager { staff: admit_staff(edit tx, by) }
  }
}

pub check Admin { staff: Staff }

pub Admin is verbs.Caller<Login> {
  checks = ["admin"]
  role = Int(Role.admin)

  fn admit(take by: http.Staff<Login>, _given: (), edit tx: Tx) -> Admin {
    Admin { staff: admit_staff(edit tx, by) }
  }
}

// ## Accounts

pub type Accounts {}

Accounts is tables.OfMember {
  name = "account"
  member_column = "id"
}

pub fn Admin.accounts(self) -> sql.Writable<Accounts, sql.Everyone> {
  Accounts.whole().for_staff(@staff.caller)
}

pub data AccountName is Row { id: Int, name: Text }

pub fn account_names(staff: Staff) -> sql.Rows<AccountName> {
  "select id, name from {Accounts.whole().for_staff(staff.caller)}"
}

// Anyone may do this, so the role isn't a parameter.
pub fn add_reporter(edit tx: Tx, name: Str, token_hash: [u8; 32]) -> Int {
  row.required(tx.execute_one<Int>("""
    insert into {Accounts.whole().shared()} (name, role, token_hash)
    values ({name}, {Role.reporter}, {token_hash}) returning id
    """))
}

// ## Reports

pub type Reports {}

Reports is tables.OfMember {
  name = "report"
  member_column = "reporter_id"
  fixed = ["submitted_at"]
}

pub Reports is row_ids.Table {
  Key = Int
  fn column() -> row_ids.Column { Reports.whole().ids_in("id") }
}

pub fn Reporter.reports(self) -> sql.Writable<Reports> {
  claim if succeeds {
    any tables.OfMember.writable<Reports>(owner, _) returned own {
      owner == @caller.owner() and identical(result, own)
    }
  }

  Reports.writable(@caller.owner())
}

pub fn Triager.reports(self) -> sql.Writable<Reports, sql.Everyone> {
  Reports.whole().for_staff(@staff.caller)
}

pub fn reports(staff: Staff) -> sql.Rows<Reports> {
  Reports.whole().for_staff(staff.caller).read_only()
}

// Staff see everyone's reports, and a reporter only their own.
pub fn visible_reports(user: Reader) -> sql.Rows<Reports> {
  claim if succeeds and user.staff is none {
    any tables.OfMember.readable<Reports>(owner, _) returned own {
      owner == user.caller.owner() and identical(result, own)
    }
  }

  if user.staff is some(staff) { return reports(staff) }
  Reports.readable(user.caller.owner())
}

// ## Supplements

pub type Supplements {}

Supplements is tables.OfParent {
  Parent = Reports
  name = "supplement"
  parent_column = "report_id"
}

pub fn Reporter.supplements(self) -> sql.Writable<Supplements, sql.Children> {
  Supplements.under(@reports().as_parents()).writable()
}

pub fn supplements(staff: Staff) -> sql.Rows<Supplements> {
  Supplements.whole(Reports.whole()).for_staff(staff.caller).read_only()
}

pub fn visible_supplements(user: Reader) -> sql.Rows<Supplements> {
  claim before tables.OfMember.as_parents<Reports>(owner, _) { owner == user.caller.owner() }
  claim if user.staff is none { owned.Whole.for_staff never called }

  if user.staff is some(staff) { return supplements(staff) }
  Supplements.under(Reports.as_parents(user.caller.owner())).readable()
}

// ## Products

pub type Products {}
Products is tables.Shared { name = "product" }

pub Products is row_ids.Table {
  Key = Int
  fn column() -> row_ids.Column { Products.whole().ids_in("id") }
}

pub fn products(staff: Staff) -> sql.Rows<Products> {
  Products.whole().for_staff(staff.caller).read_only()
}

pub fn Triager.products(self) -> sql.Writable<Products, sql.Everyone> {
  Products.whole().for_staff(@staff.caller)
}

// ## Findings

pub type Findings {}
Findings is tables.Shared { name = "finding" }

pub Findings is row_ids.Table {
  Key = Int
  fn column() -> row_ids.Column { Findings.whole().ids_in("id") }
}

pub fn findings(staff: Staff) -> sql.Rows<Findings> {
  Findings.whole().for_staff(staff.caller).read_only()
}

pub fn Triager.findings(self) -> sql.Writable<Findings, sql.Everyone> {
  Findings.whole().for_staff(@staff.caller)
}

// Which products each finding affects, and their fixes.
pub type AffectedProducts {}
AffectedProducts is tables.Shared { name = "affected" }

pub fn affected(staff: Staff) -> sql.Rows<AffectedProducts> {
  AffectedProducts.whole().for_staff(staff.caller).read_only()
}

// These and links are written one part at a time, so that a separation gives back the others'.
pub fn Triager.affected(self, part: Id<Findings>) -> sql.Writable<AffectedProducts, sql.Everyone> {
  AffectedProducts.whole().for_staff(@staff.caller).restrict_to("finding_id = {part}")
}

// Which findings each report describes. A link's text is for that report's reporter.
pub type Links {}

Links is tables.OfParent {
  Parent = Reports
  name = "link"
  parent_column = "report_id"
}

pub fn links(staff: Staff) -> sql.Rows<Links> {
  Links.whole(Reports.whole()).for_staff(staff.caller).read_only()
}

pub fn Triager.links(self, part: Id<Findings>) -> sql.Writable<Links, sql.Everyone> {
  Links.whole(Reports.whole()).for_staff(@staff.caller).restrict_to("finding_id = {part}")
}

// One part's links, which a write has to hand to that other finding.
pub fn Triager.moving_links(
  self,
  part: Id<Findings>,
  to: Id<Findings>,
) -> sql.Writable<Links, sql.Everyone> {
  Links.whole(Reports.whole())
    .for_staff(@staff.caller)
    .restrict_to("finding_id = {part}", after_write: "finding_id = {to}")
}

pub fn Reporter.links(self) -> sql.Rows<Links> { Links.under(@reports().as_parents()).readable() }

pub fn visible_links(user: Reader) -> sql.Rows<Links> {
  claim before tables.OfMember.as_parents<Reports>(owner, _) { owner == user.caller.owner() }
  claim if user.staff is none { owned.Whole.for_staff never called }

  if user.staff is some(staff) { return links(staff) }
  Links.under(Reports.as_parents(user.caller.owner())).readable()
}

// ## Every caller's rows
// A reporter who completes or withdraws a report can move the credit, so recalculating has to reach
// rows that its caller can't see. package.stet says which modules may call these.

// A Plain record can't hold a Text, so nothing that anyone wrote is among these rows' columns.
fn without_text<R: Plain>(take rows: sql.Rows<R>) -> sql.Rows<R> { rows }

pub fn all_entries() -> sql.Rows<Entry> {
  without_text(Reports.whole().any_owner_read<Entry>("true"))
}

// A finding without its summary, which a triager may have taken from someone's report.
pub data BareFinding is Row { id: Int, verdict: Verdict, head_id: Int }

pub fn all_findings() -> sql.Rows<BareFinding> {
  without_text<BareFinding>(
    "select id, first_report_id, disclose_on, is_fixed, head_id from {Findings.rows()}"
  )
}

pub data Listing is Row { finding_id: Int, affected: Affected }

pub fn all_affected() -> sql.Rows<Listing> {
  without_text<Listing>(
    "select finding_id, product_id, fix_version is not null as has_fix from {AffectedProducts.rows()}"
  )
}

pub data BareLink is Row { finding_id: Int, report_id: Int, counts_from: Int? }

pub fn all_links() -> sql.Rows<BareLink> {
  without_text(Links.whole(Reports.whole()).any_owner_read<BareLink>("true"))
}

pub data BareSupplement is Row { report_id: Int, number: Int, added_at: Moment }

pub fn all_supplements() -> sql.Rows<BareSupplement> {
  without_text(Supplements.whole(Reports.whole()).any_owner_read<BareSupplement>("true"))
}

pub data SavedVerdict is Row { id: Int, verdict: Verdict }

// Writes only the answers that differ, if any do.
pub fn save_verdict(edit tx: Tx, before: SavedVerdict, verdict: Verdict) {
  tx.save(Findings.rows(), before, SavedVerdict { id: before.id, verdict })
}
