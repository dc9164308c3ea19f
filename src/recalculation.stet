// Keeps each merged whole's stored verdict in step with its rows. A reporter who completes or
// withdraws a report can move the credit, so this reads every caller's rows, without their text.
import format { Flat }
import sql { Row }
import server/db { Tx }
import server/row_ids { Id }
import ./access { Findings, Reports, SavedVerdict, Triager }
import ./link_times
import ./verdict { Affected, Link, Verdict }
import ./wholes { Whole, whole_of }

data PartLink is Row { finding_id: Int, link: Link }

// Returns the answers that follow from a merged whole's rows as they are now.
fn work_out(edit tx: Tx, whole_id: Int) -> Verdict {
  findings = access.all_findings()
  affected = tx.all<Affected>("""
    select affected.* from {findings} finding
      join {access.all_affected()} affected on affected.finding_id = finding.id
    where finding.head_id = {whole_id}
    """)

  timed: sql.Rows<PartLink> =
    link_times.join(access.all_links(), access.all_entries(), access.all_supplements())
  links = tx.all<Link>("""
    select link.* from {findings} finding join {timed} link on link.finding_id = finding.id
    where finding.head_id = {whole_id}
    """)

  Verdict {
    first_report_id: verdict.first_report(links),
    disclose_on: verdict.earliest_promise(links.map(link => link.entry)),
    is_fixed: verdict.is_fixed(affected),
  }
}

// Saves a merged whole's new verdict, and returns it.
fn update(edit tx: Tx, before: SavedVerdict) -> Verdict {
  after = work_out(edit tx, before.id)
  access.save_verdict(edit tx, before, after)
  after
}

// Brings this finding's merged whole up to date with its rows. Call it after changing any of them.
pub fn recalculate(triager: Triager, edit tx: Tx, id: Id<Findings>) -> Whole {
  whole = whole_of(triager.staff, edit tx, id)
  after = update(edit tx, SavedVerdict { id: whole.id.value, verdict: whole.verdict.value })
  Whole { ..whole, verdict: Flat(after) }
}

// Returns the verdict of each whole that this report is linked to. What its reporter is shown comes
// from the same query as what's recalculated, so the database's rules notice if it misses one.
pub fn verdicts_for_report(edit tx: Tx, report_id: Id<Reports>) -> List<SavedVerdict> {
  findings = access.all_findings()
  tx.all<SavedVerdict>("""
    select * from {findings} where id in (
      select part.head_id from {findings} part
        join {access.all_links()} link on link.finding_id = part.id
      where link.report_id = {report_id})
    order by id
    """)
}

// Recalculates each whole that this report is linked to, in the order that `wholes.lock` needs.
pub fn recalculate_for_report(edit tx: Tx, report_id: Id<Reports>) {
  for before in verdicts_for_report(edit tx, report_id) { _ = update(edit tx, before) }
}
