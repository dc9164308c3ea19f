// Triagers create, merge, separate and split findings. Staff read them.
import error
import format { Flat }
import json { Json }
import sql { Row }
import time { Date }
import server/db { Page, Tx }
import server/http { Created }
import server/row
import server/row_ids { Id }
import server/verbs { Verbs }
import ./access { Findings, Login, Reports, Staff, Triager }
import ./fields { Line, Paging }
import ./link_times
import ./other_part { Record, refuse_if_any_other_has }
import ./recalculation { recalculate }
import ./standing { LabeledLink, ShownLink }
import ./verdict { Credit }
import ./wholes { Whole, whole_of }

pub fn add_routes(edit router: http.Router<Login>) {
  router.query("GET /findings", list_findings)
  router.query("GET /findings/:id", show_finding)
  router.change("POST /findings", add_finding)
  router.change("PATCH /findings/:id", reword)
  router.change("POST /findings/:id/merge", merge)
  router.change("POST /findings/:id/separate", separate)
  router.change("POST /findings/:id/split", split)
}

// ## Reading

data Filter is http.Query { is_fixed: Bool? = none, disclose_by: Date? = none }

fn list_findings(staff: Staff, edit tx: Tx, filter: Filter, paging: Paging) -> Page<Whole> {
  var rows = access.findings(staff).where("merged_into is null")
  if filter.is_fixed is some(is_fixed) { rows = rows.where("is_fixed = {is_fixed}") }
  if filter.disclose_by is some(date) { rows = rows.where("disclose_on <= {date}") }
  tx.page<Whole>(rows, "id", paging.page())
}

data Part { id: Int, summary: Text, merged_into: Int? }
Part is Json { writes_null = true }
Part is Row

// `listed_by` has the parts that list it, and `fixes` the versions that fix it.
data AffectedProduct is Json, Row { id: Int, name: Text, listed_by: List<Int>, fixes: List<Text> }

data ReportersLink is Row { reporter_id: Int, link: LabeledLink }
data Linked is Row { reporter_id: Int, reporter_name: Text, link: LabeledLink }

// `linked_to` has the parts that the report is linked to.
data ReportCredit {
  report_id: Int,
  reporter_id: Int,
  reporter_name: Text,
  linked_to: List<Int>,
  credit: Credit,
  counts_at: Moment?,
  links: List<ShownLink>,
}

ReportCredit is Json { writes_null = true }

data FindingView is Json {
  whole: Flat<Whole>,
  parts: List<Part>,
  products: List<AffectedProduct>,
  credits: List<ReportCredit>,
}

// The id of any part shows the merged whole.
fn show_finding(staff: Staff, edit tx: Tx, id: Id<Findings>) -> FindingView {
  whole = whole_of(staff, edit tx, id)
  parts =
    tx.all<Part>("select * from {access.findings(staff)} where head_id = {whole.id} order by id")
  products = products_of(staff, edit tx, whole)
  credits = credits_of(staff, edit tx, whole)
  FindingView { whole: Flat(whole), parts, products, credits }
}

fn products_of(staff: Staff, edit tx: Tx, whole: Whole) -> List<AffectedProduct> {
  tx.all<AffectedProduct>("""
    select product.id, product.name, array_agg(finding.id order by finding.id) as listed_by,
      array_remove(array_agg(distinct fix_version), null) as fixes
    from {access.findings(staff)}
      join {access.affected(staff)} on affected.finding_id = finding.id
      join {access.products(staff)} on product.id = affected.product_id
    where finding.head_id = {whole.id}
    group by product.id, product.name order by product.id
    """)
}

// Lists each report once, by its time on this finding, and then by its submission.
fn credits_of(staff: Staff, edit tx: Tx, whole: Whole) -> List<ReportCredit> {
  timed: sql.Rows<ReportersLink> =
    link_times.join(access.links(staff), access.reports(staff), access.supplements(staff))
  rows = tx.all<Linked>("""
    select link.*, reporter.name as reporter_name
    from {access.findings(staff)}
      join {timed} link on link.finding_id = finding.id
      join {access.account_names(staff)} reporter on reporter.id = link.reporter_id
    where finding.head_id = {whole.id}
    order by link.submitted_at, link.id, finding.id
    """)

  // The sort is stable, so ties stay in the order of submission.
  rows
    .chunks_by(each => each.link.bare.entry.report_id)
    .map(own => credit_of(whole, own))
    .sorted_by(each => (each.counts_at is none, each.counts_at else Moment.epoch()))
}

// `own` has one report's links to this merged whole.
fn credit_of(whole: Whole, own: [Linked]) -> ReportCredit {
  require not own.is_empty()

  entry = own[0].link.bare.entry
  counts_at = verdict.counts_at(own.map(each => each.link.bare))
  ReportCredit {
    report_id: entry.report_id,
    reporter_id: own[0].reporter_id,
    reporter_name: own[0].reporter_name,
    linked_to: own.map(each => each.link.finding_id),
    credit: entry.credit(counts_at, whole.verdict.value.first_report_id),
    counts_at,
    links: own.map(each => each.link.for_staff()),
  }
}

// ## Changing

data Wording is Json { summary: Line }

fn add_finding(triager: Triager, edit tx: Tx, new: Wording) -> Created<Whole> {
  Created(insert_finding(triager, edit tx, new.summary))
}

fn insert_finding(triager: Triager, edit tx: Tx, summary: Line) -> Whole {
  // A new finding is a whole by itself, so its id is needed first.
  id = row.required(tx.execute_one<Int>("select nextval('finding_id_seq')"))
  row.required(tx.execute_one<Whole>("""
    insert into {triager.findings()} (id, head_id, summary) values ({id}, {id}, {summary})
    returning *
    """))
}

fn reword(triager: Triager, edit tx: Tx, id: Id<Findings>, new: Wording) -> Whole {
  tx.must_change("update {triager.findings()} set summary = {new.summary} where id = {id}")
  whole_of(triager.staff, edit tx, id)
}

data Merge is Json { into: Id<Findings> }

fn merge(triager: Triager, edit tx: Tx, id: Id<Findings>, wanted: Merge) -> Whole {
  // A merge moves nothing, so there's nothing for a separation to put back.
  claim never uses Triager.links
  claim never uses Triager.affected
  claim never uses Triager.reports

  if whole_of(triager.staff, edit tx, id).id != id {
    fail error.conflict("this finding is already merged into another", code: "already_merged")
  }

  whole = whole_of(triager.staff, edit tx, wanted.into)
  if whole.id == id {
    fail error.conflict("those are already one finding", code: "same_finding")
  }

  wholes.lock(triager, edit tx, [id, whole.id])

  // It's now only a part, and a verdict is only stored on the whole.
  findings = triager.findings()
  tx.execute("""
    update {findings} set merged_into = {wanted.into}, head_id = {whole.id},
      first_report_id = null, disclose_on = null, is_fixed = false
    where id = {id}
    """)
  tx.execute("update {findings} set head_id = {whole.id} where head_id = {id}")
  recalculate(triager, edit tx, whole.id)
}

// Undoes this finding's merge. Whatever was merged into it leaves with it.
fn separate(triager: Triager, edit tx: Tx, id: Id<Findings>) -> Whole {
  claim never uses Triager.links
  claim never uses Triager.affected
  claim never uses Triager.reports

  old_whole = whole_of(triager.staff, edit tx, id)
  if old_whole.id == id {
    fail error.conflict("this finding isn't merged into another", code: "not_merged")
  }

  wholes.lock(triager, edit tx, [old_whole.id])
  leaving = wholes.with_merged(triager.staff, edit tx, id)
  tx.execute("""
    update {triager.findings()}
    set head_id = {id}, merged_into = case when id <> {id} then merged_into end
    where id = any({leaving})
    """)
  _ = recalculate(triager, edit tx, old_whole.id)
  recalculate(triager, edit tx, id)
}

type ReportIds = List<Id<Reports>>
  where 1 <= it.size <= 100 and Set.of(it).size == it.size, "must have 1 to 100 different ids"

data Split is Json { summary: Line, report_ids: ReportIds }

// Moves some of this part's links to a new finding.
fn split(triager: Triager, edit tx: Tx, id: Id<Findings>, wanted: Split) -> Created<Whole> {
  // Links only leave the part in the path, and only the new finding's products are written.
  claim before Triager.links(_, part) { part == id }
  claim before Triager.moving_links(_, part, to) {
    part == id and any insert_finding(_, _, _) returned added { to == added.id }
  }

  claim before Triager.affected(_, part) {
    any insert_finding(_, _, _) returned added { part == added.id }
  }

  // Nothing is added until the reports have been accepted, and none of them is written.
  claim before insert_finding(_, _, _) { lock_links(_, _, id, wanted.report_ids) returned _ }
  claim before insert_finding(_, _, _) {
    refuse_unless_linked(_, _, _, wanted.report_ids) returned _
  }

  claim before insert_finding(_, _, _) {
    any links_to(_, asked) returned links {
      any refuse_if_any_other_has(_, _, part, records) returned _ {
        asked == wanted.report_ids and part == id and identical(records, links)
      }
    }
  }

  claim never uses Triager.reports

  old_whole = whole_of(triager.staff, edit tx, id)
  lock_links(triager, edit tx, id, wanted.report_ids)
  refuse_unless_linked(triager.staff, edit tx, old_whole, wanted.report_ids)

  // Another part's link can't move, and would keep its report on the old finding.
  refuse_if_any_other_has(triager.staff, edit tx, id, links_to(triager.staff, wanted.report_ids))

  new = insert_finding(triager, edit tx, wanted.summary)
  tx.execute("""
    insert into {triager.affected(new.id)} (finding_id, product_id)
    select distinct {new.id}, affected.product_id
    from {access.findings(triager.staff)}
      join {access.affected(triager.staff)} on affected.finding_id = finding.id
    where finding.head_id = {old_whole.id}
    """)

  // The rows themselves move, so each keeps its terms, and whether its question was answered.
  tx.execute("""
    update {triager.moving_links(id, new.id)} set finding_id = {new.id}
    where report_id = any({wanted.report_ids})
    """)
  _ = recalculate(triager, edit tx, id)
  Created(recalculate(triager, edit tx, new.id))
}

// The finding is locked later, as it is when a link is changed. Taking `wholes.lock` first would
// deadlock with that.
fn lock_links(triager: Triager, edit tx: Tx, id: Id<Findings>, report_ids: ReportIds) {
  _ = tx.all<Int>("""
    select report_id from {triager.links(id)} where report_id = any({report_ids})
    order by report_id for update
    """)
}

// Fails with 404 unless each of these reports is linked to some part of the merged whole.
fn refuse_unless_linked(staff: Staff, edit tx: Tx, whole: Whole, report_ids: ReportIds) {
  linked = row.required(tx.one<Int>("""
    select count(distinct link.report_id)
    from {access.findings(staff)} join {access.links(staff)} on link.finding_id = finding.id
    where finding.head_id = {whole.id} and link.report_id = any({report_ids})
    """))
  if linked < report_ids.size { fail error.not_found() }
}

fn links_to(staff: Staff, report_ids: ReportIds) -> sql.Rows<Record> {
  "select distinct finding_id from {access.links(staff)} where report_id = any({report_ids})"
}
