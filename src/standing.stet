// What a report's reader is told about the findings that it's linked to.
must not panic

import json { Json }
import sql { Row }
import ./verdict { Credit, Entry, Link, Verdict }

// A link, with what a triager wrote on it.
pub data LabeledLink is Row { finding_id: Int, label: Text?, question: Text?, bare: Link }

// Only staff are shown the id.
pub data ShownLink { finding_id: Int??, label: Text?, question: Text?, counts_from: Int? }
pub ShownLink is Json { writes_null = true }

pub fn LabeledLink.for_staff(self) -> ShownLink {
  ShownLink {
    finding_id: some(some(@finding_id)),
    label: @label,
    question: @question,
    counts_from: @bare.counts_from,
  }
}

// A merged whole's verdict, and one report's links to any of its parts.
pub data LinkedWhole { id: Int, verdict: Verdict, links: List<LabeledLink> }

fn LinkedWhole.counts_at(self) -> Moment? { verdict.counts_at(@links.map(link => link.bare)) }

// How a report stands with one finding. Only staff are shown the id.
pub data Standing { id: Int?, credit: Credit, is_fixed: Bool, links: List<ShownLink> }
pub Standing is Json

pub fn for_staff(entry: Entry, wholes: [LinkedWhole]) -> List<Standing> {
  claim result.size == wholes.size
  claim every at, whole in wholes {
    result[at].id == whole.id
      and result[at].credit == entry.credit(whole.counts_at(), whole.verdict.first_report_id)
      and result[at].is_fixed == whole.verdict.is_fixed
      and result[at].links == whole.links.map(link => link.for_staff())
  }

  wholes.map(whole => standing_with(entry, whole))
}

fn standing_with(entry: Entry, whole: LinkedWhole) -> Standing {
  Standing {
    id: whole.id,
    credit: entry.credit(whole.counts_at(), whole.verdict.first_report_id),
    is_fixed: whole.verdict.is_fixed,
    links: whole.links.map(link => link.for_staff()),
  }
}

// A reporter's lists are sorted by these keys, since the findings' own order would say which is
// older. Each has all that's shown, or that order would be left to settle a tie.
type LinkKey = ((Bool, Str), (Bool, Str), (Bool, Int))

fn ShownLink.key(self) -> LinkKey {
  (
    (@label is none, @label else ""),
    (@question is none, @question else ""),
    (@counts_from is none, @counts_from else 0),
  )
}

fn Standing.key(self) -> (Int, Bool, List<LinkKey>) {
  (Int(@credit), @is_fixed, @links.map(link => link.key()))
}

fn ShownLink.without_id(self) -> ShownLink { ShownLink { ..self, finding_id: none } }

fn Standing.without_ids(self) -> Standing {
  claim result.id is none and every link in result.links { link.finding_id is none }
  claim result.credit == @credit and result.is_fixed == @is_fixed
  claim is_permutation(result.links, @links.map(link => link.without_id()))
  claim result.links.sorted((one, other) => one.key() < other.key())

  links = @links.map(link => link.without_id()).sorted_by(link => link.key())
  Standing { id: none, credit: @credit, is_fixed: @is_fixed, links }
}

fn in_order(standings: [Standing]) -> List<Standing> {
  claim is_permutation(result, standings)
  claim result.sorted((one, other) => one.key() < other.key())

  standings.sorted_by(shown => shown.key())
}

pub fn for_reporter(entry: Entry, wholes: [LinkedWhole]) -> List<Standing> {
  // A reporter is told just what staff are, but for the ids.
  claim is_permutation(result, for_staff(entry, wholes).map(shown => shown.without_ids()))

  in_order(for_staff(entry, wholes).map(shown => shown.without_ids()))
}

// No order tells a reporter which of a finding's parts is older.
pub proof fn order_of_links_is_hidden(one: Standing, other: Standing) {
  require one.credit == other.credit and one.is_fixed == other.is_fixed
  require is_permutation(
    one.links.map(link => link.without_id()),
    other.links.map(link => link.without_id()),
  )

  claim one.without_ids() == other.without_ids()

  (mine, theirs) = (one.without_ids().links, other.without_ids().links)
  prove is_permutation(mine, theirs)
  prove every at in 1..theirs.size {
    theirs[at - 1].key() < theirs[at].key() or identical(theirs[at - 1], theirs[at])
  }

  permutation_sorted(mine, theirs, (a, b) => a.key() < b.key())
}

spec fn has_no_ids(shown: Standing) -> Bool {
  shown.id is none and every link in shown.links { link.finding_id is none }
}

proof fn key_has_all_that_is_shown(one: Standing, other: Standing) {
  require has_no_ids(one) and has_no_ids(other) and one.key() == other.key()
  claim identical(one, other)
}

proof fn one_order(one: [Standing], other: [Standing]) {
  require is_permutation(one, other) and every shown in other { has_no_ids(shown) }
  claim in_order(one) == in_order(other)

  sorted = in_order(other)
  prove every shown in sorted { has_no_ids(shown) }
  prove every at in 1..sorted.size {
    sorted[at - 1].key() < sorted[at].key() or identical(sorted[at - 1], sorted[at])
  } by {
    if sorted[at - 1].key() == sorted[at].key() {
      key_has_all_that_is_shown(sorted[at - 1], sorted[at])
    }
  }

  permutation_sorted(in_order(one), sorted, (a, b) => a.key() < b.key())
}

// Nor which finding is.
pub proof fn order_of_findings_is_hidden(entry: Entry, one: [LinkedWhole], other: [LinkedWhole]) {
  require is_permutation(one, other)

  claim for_reporter(entry, one) == for_reporter(entry, other)

  permutation_map(one, other, whole => standing_with(entry, whole))
  permutation_map(for_staff(entry, one), for_staff(entry, other), shown => shown.without_ids())
  one_order(
    for_staff(entry, one).map(shown => shown.without_ids()),
    for_staff(entry, other).map(shown => shown.without_ids()),
  )
}

// It makes no difference to a reporter which findings they are, who else is first, or what was
// promised to anyone else.
pub proof fn reporter_learns_nothing_else(entry: Entry, one: [LinkedWhole], other: [LinkedWhole]) {
  require one.size == other.size
  require every at in 0..one.size {
    one[at].verdict.is_fixed == other[at].verdict.is_fixed
      and (one[at].verdict.first_report_id == entry.report_id)
        == (other[at].verdict.first_report_id == entry.report_id)
      and one[at].links.map(link => LabeledLink { ..link, finding_id: 0 })
        == other[at].links.map(link => LabeledLink { ..link, finding_id: 0 })
  }

  claim for_reporter(entry, one) == for_reporter(entry, other)

  (mine, theirs) = (for_staff(entry, one), for_staff(entry, other))
  prove every at in 0..one.size { mine[at].without_ids() == theirs[at].without_ids() } by {
    prove one[at].links.size == other[at].links.size
    prove every n in 0..one[at].links.size {
      LabeledLink { ..one[at].links[n], finding_id: 0 }
        == LabeledLink { ..other[at].links[n], finding_id: 0 }
    }

    prove one[at].links.map(link => link.bare) == other[at].links.map(link => link.bare)
    prove mine[at].links.map(link => link.without_id())
      == theirs[at].links.map(link => link.without_id())
    order_of_links_is_hidden(mine[at], theirs[at])
  }

  prove mine.map(shown => shown.without_ids()) == theirs.map(shown => shown.without_ids())
}
