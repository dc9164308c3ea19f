// Reads the rows from which standing.stet works out what a report's reader is told.
import error
import sql { Row }
import server/db { Tx }
import server/row_ids { Id }
import ./access { Reader, Reports, SavedVerdict }
import ./link_times
import ./recalculation { verdicts_for_report }
import ./standing { LinkedWhole, LabeledLink, Standing }
import ./verdict { Entry }

data LinkInWhole is Row { head_id: Int, link: LabeledLink }

// Returns each merged whole that this report is linked to, with those links.
fn linked_wholes(user: Reader, edit tx: Tx, report_id: Id<Reports>) -> List<LinkedWhole> {
  claim if succeeds {
    any verdicts_for_report(_, asked) returned verdicts {
      asked == report_id
        and result.map(whole => SavedVerdict { id: whole.id, verdict: whole.verdict }) == verdicts
    }
  }

  timed: sql.Rows<LabeledLink> =
    link_times.join(access.visible_links(user), access.all_entries(), access.all_supplements())
  rows = tx.all<LinkInWhole>("""
    select part.head_id, link.* from {timed} link
      join {access.all_findings()} part on part.id = link.finding_id
    where link.id = {report_id} order by part.id
    """)

  by_whole = rows.group_by(row => row.head_id)
  verdicts_for_report(edit tx, report_id).map(found => {
    links = by_whole.get(found.id) else panic("a whole is only found by its links")
    LinkedWhole { id: found.id, verdict: found.verdict, links: links.map(row => row.link) }
  })
}

// Fails with 404 unless this caller can see the report.
pub fn of_report(user: Reader, edit tx: Tx, report_id: Id<Reports>) -> List<Standing> {
  // What's shown follows from that report's wholes, and a reporter never gets the staff's version.
  claim if succeeds {
    any Tx.find<Entry>(_, _, _) returned some(entry) {
      any linked_wholes(_, _, asked) returned wholes {
        asked == report_id
          and result
            == if user.staff is none {
              standing.for_reporter(entry, wholes)
            } else {
              standing.for_staff(entry, wholes)
            }
      }
    }
  }

  entry = error.found(tx.find<Entry>(access.visible_reports(user), report_id))
  wholes = linked_wholes(user, edit tx, report_id)
  if user.staff is none { return standing.for_reporter(entry, wholes) }
  standing.for_staff(entry, wholes)
}
