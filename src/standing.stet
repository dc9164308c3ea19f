// What a report's reader is told about the findings that it's linked to.
must not panic

import json { Json }
import ./verdict { Credit, Entry, Verdict }

// How a report stands with one finding. Only staff are shown the id.
pub data Standing { id: Int?, credit: Credit, is_fixed: Bool }
pub Standing is Json

pub fn for_staff(entry: Entry, findings: [Verdict]) -> List<Standing> {
  claim result.size == findings.size
  claim every at, finding in findings {
    result[at].id == finding.id
      and result[at].credit == entry.credit(finding.first_report_id)
      and result[at].is_fixed == finding.is_fixed
  }

  findings.map(finding => Standing {
    id: finding.id,
    credit: entry.credit(finding.first_report_id),
    is_fixed: finding.is_fixed,
  })
}

// These are sorted by what they show, since the findings' own order would say which is older.
pub fn for_reporter(entry: Entry, findings: [Verdict]) -> List<Standing> {
  // A reporter is told just what staff are, but for the id.
  claim is_permutation(result, for_staff(entry, findings)
    .map(shown => Standing { ..shown, id: none }))

  claim every at in 1..result.size {
    (one, next) = (result[at - 1], result[at])
    if one.credit == next.credit { next.is_fixed or not one.is_fixed } else { one.credit is :first }
  }

  for_staff(entry, findings)
    .map(shown => Standing { ..shown, id: none })
    .sorted_by(shown => (shown.credit is not :first, shown.is_fixed))
}

// It makes no difference to a reporter which findings they are, who else is first, or what was
// promised to anyone else.
pub proof fn reporter_learns_nothing_else(entry: Entry, one: [Verdict], other: [Verdict]) {
  require one.size == other.size
  require every at in 0..one.size {
    one[at].is_fixed == other[at].is_fixed
      and (one[at].first_report_id == entry.report_id)
        == (other[at].first_report_id == entry.report_id)
  }

  claim for_reporter(entry, one) == for_reporter(entry, other)
}
