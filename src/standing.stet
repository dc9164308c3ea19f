// What a report's reader is told about the findings that it's linked to.
must not panic

import json { Json }
import sql { Row }
import ./verdict { Credit, Entry, Link, Verdict }

// A link, with what a triager wrote on it.
pub data LabeledLink is Row { finding_id: Int, label: Text?, question: Text?, bare: Link }

// Only staff are shown the id.
pub data ShownLink { finding_id: Int??, label: Text?, question: Text?, counts_from: Int? }
pub ShownLink is Json { writes_null = true }

pub fn LabeledLink.for_staff(self) -> ShownLink {
  ShownLink {
    finding_id: some(some(@finding_id)),
    label: @label,
    question: @question,
    counts_from: @bare.counts_from,
  }
}

// A finding's answers, and one report's links to any of its parts.
pub data Finding { verdict: Verdict, links: List<LabeledLink> }

fn Finding.counts_at(self) -> Moment? { verdict.counts_at(@links.map(link => link.bare)) }

// How a report stands with one finding. Only staff are shown the id.
pub data Standing { id: Int?, credit: Credit, is_fixed: Bool, links: List<ShownLink> }
pub Standing is Json

pub fn for_staff(entry: Entry, findings: [Finding]) -> List<Standing> {
  claim result.size == findings.size
  claim every at, finding in findings {
    result[at].id == finding.verdict.id
      and result[at].credit == entry.credit(finding.counts_at(), finding.verdict.first_report_id)
      and result[at].is_fixed == finding.verdict.is_fixed
      and result[at].links == finding.links.map(link => link.for_staff())
  }

  findings.map(finding => Standing {
    id: finding.verdict.id,
    credit: entry.credit(finding.counts_at(), finding.verdict.first_report_id),
    is_fixed: finding.verdict.is_fixed,
    links: finding.links.map(link => link.for_staff()),
  })
}

// A reporter's lists are sorted by these keys, since the findings' own order would say which is
// older. Each has all that's shown, or that order would be left to settle a tie.
type LinkKey = ((Bool, Str), (Bool, Str), (Bool, Int))

fn ShownLink.key(self) -> LinkKey {
  (
    (@label is none, @label else ""),
    (@question is none, @question else ""),
    (@counts_from is none, @counts_from else 0),
  )
}

fn Standing.key(self) -> (Int, Bool, List<LinkKey>) {
  (Int(@credit), @is_fixed, @links.map(link => link.key()))
}

fn Standing.without_ids(self) -> Standing {
  links = @links.map(link => ShownLink { ..link, finding_id: none }).sorted_by(link => link.key())
  Standing { id: none, credit: @credit, is_fixed: @is_fixed, links }
}

pub fn for_reporter(entry: Entry, findings: [Finding]) -> List<Standing> {
  // A reporter is told just what staff are, but for the ids.
  claim is_permutation(result, for_staff(entry, findings).map(shown => shown.without_ids()))

  claim every at in 1..result.size {
    (one, next) = (result[at - 1], result[at])
    if one.credit == next.credit {
      next.is_fixed or not one.is_fixed
    } else {
      Int(one.credit) < Int(next.credit)
    }
  }

  for_staff(entry, findings).map(shown => shown.without_ids()).sorted_by(shown => shown.key())
}

// It makes no difference to a reporter which findings they are, who else is first, or what was
// promised to anyone else.
pub proof fn reporter_learns_nothing_else(entry: Entry, one: [Finding], other: [Finding]) {
  require one.size == other.size
  require every at in 0..one.size {
    one[at].verdict.is_fixed == other[at].verdict.is_fixed
      and (one[at].verdict.first_report_id == entry.report_id)
        == (other[at].verdict.first_report_id == entry.report_id)
      and one[at].links.map(link => LabeledLink { ..link, finding_id: 0 })
        == other[at].links.map(link => LabeledLink { ..link, finding_id: 0 })
  }

  claim for_reporter(entry, one) == for_reporter(entry, other)
}
