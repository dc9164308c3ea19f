// What follows from a finding's reports and products. Each function is given the rows of all the
// findings that are merged together, so a merge is just a longer list. Nothing limits its length,
// and a request has little CPU time, so none may search the list once for each row.
must not panic

import json { Json }
import sql { Row }
import time { Date }

// The answers that are stored on a merged whole.
pub data Verdict { first_report_id: Int?, disclose_on: Date?, is_fixed: Bool }
pub Verdict is Json { writes_null = true }
pub Verdict is Row

// ## Credit

pub type Status = open | withdrawn | rejected
pub Status is Json
pub Status is Row

// A report that's linked to a finding. It has none of the reporter's text.
pub data Entry {
  report_id: Int,
  status: Status,
  submitted_at: Moment,
  completed_at: Moment?,
  promised_on: Date?,
}

pub Entry is Row { report_id as "id" }

// One of a report's links. It has no `counts_from` while it's waiting on a question. If that's a
// supplement's number, `added_at` is that supplement's.
pub data Link is Row { entry: Entry, counts_from: Int?, added_at: Moment? }

// Returns when the words that it counts from were saved.
fn Link.time(self) -> Moment? {
  number = try @counts_from
  if number == 0 { @entry.completed_at } else { @added_at }
}

// Links are ranked by this. Ids count up, so they order two submissions in one microsecond.
type Place = (Moment, Moment, Int)

fn Entry.would_qualify(self) -> Bool { @status is :open and @completed_at is not none }

// Returns none if its report doesn't qualify by this link.
fn Link.place(self) -> Place? {
  if not @entry.would_qualify() { return none }
  (try @time(), @entry.submitted_at, @entry.report_id)
}

spec fn saved_at(link: Link) -> Moment? {
  match link.counts_from {
    none => none
    some(0) => link.entry.completed_at
    some(_) => link.added_at
  }
}

spec fn is_eligible(entry: Entry) -> Bool {
  entry.status is :open and entry.completed_at is not none
}

spec fn qualifies(link: Link) -> Bool { is_eligible(link.entry) and saved_at(link) is not none }

spec fn is_ahead(one: Link, other: Link) -> Bool {
  mine = saved_at(one) else return false
  theirs = saved_at(other) else return true
  if mine != theirs { return mine < theirs }
  if one.entry.submitted_at != other.entry.submitted_at {
    return one.entry.submitted_at < other.entry.submitted_at
  }

  one.entry.report_id < other.entry.report_id
}

// Returns the id of the report whose reporter has the first credit.
pub fn first_report(links: [Link]) -> Int? {
  claim (result is not none) == any link in links { qualifies(link) }

  claim if result is some(id) {
    any first in links {
      first.entry.report_id == id and qualifies(first) and every other in links {
        if qualifies(other) { not is_ahead(other, first) }
      }
    }
  }

  (_, _, id) = try links.filter_map(link => link.place()).min()
  id
}

// Returns a report's time on a finding, given its links to any of the parts.
pub fn counts_at(links: [Link]) -> Moment? {
  claim every link in links {
    if saved_at(link) is some(saved) { result is some(time) and time <= saved }
  }

  claim if result is some(time) {
    any link in links { saved_at(link) == time }
  }

  links.filter_map(link => link.time()).min()
}

pub type Credit = first | duplicate | needs_info | not_qualified
pub Credit is Json

// `time` is this report's `counts_at` on the finding.
pub fn Entry.credit(self, time: Moment?, first_report_id: Int?) -> Credit {
  claim (result is :not_qualified) == not is_eligible(self)
  claim (result is :needs_info) == (is_eligible(self) and time is none)
  claim (result is :first)
    == (is_eligible(self) and time is not none and first_report_id == @report_id)

  if not @would_qualify() { return :not_qualified }
  if time is none { return :needs_info }
  if first_report_id == @report_id { :first } else { :duplicate }
}

spec fn links_of(entry: Entry, links: [Link]) -> [Link] {
  links.filter(link => link.entry == entry)
}

pub proof fn exactly_one_is_first(links: [Link], qualifying: Link) {
  require links.has(qualifying) and qualifies(qualifying)

  claim any link in links {
    link.entry.credit(counts_at(links_of(link.entry, links)), first_report(links)) is :first
  }

  claim every one in links {
    every other in links {
      if one.entry.credit(counts_at(links_of(one.entry, links)), first_report(links)) is :first
          and other.entry.credit(counts_at(links_of(other.entry, links)), first_report(links))
            is :first {
        one.entry.report_id == other.entry.report_id
      }
    }
  }
}

// A reporter is told that theirs is a duplicate only if another really was ahead of each of its
// links, and is told so whenever one was.
pub proof fn duplicate_means_another_was_ahead(links: [Link], mine: Link) {
  require links.has(mine) and qualifies(mine)

  // A report that's linked to several merged findings is the same report in each link.
  require every other in links {
    if other.entry.report_id == mine.entry.report_id { other.entry == mine.entry }
  }

  claim (mine.entry.credit(counts_at(links_of(mine.entry, links)), first_report(links))
      is :duplicate)
    == any other in links {
      qualifies(other) and every own in links {
        if own.entry == mine.entry { is_ahead(other, own) }
      }
    }
}

// The order in which triagers link and merge makes no difference, and nor does linking a report
// twice.
pub proof fn order_of_triage_is_ignored(one: [Link], other: [Link]) {
  require every link in one { other.has(link) }
  require every link in other { one.has(link) }

  claim first_report(one) == first_report(other)
}

// Someone who hinted at a flaw early, and described it late, never beats one who described it in
// between. It doesn't matter when either was submitted or complete, or who else is linked.
pub proof fn hint_holds_no_place(links: [Link], hinter: Int, full: Link, described_at: Moment) {
  require links.has(full) and full.entry.status is :open
  require full.counts_from == 0 and full.entry.completed_at == described_at
  require every link in links {
    if link.entry.report_id == hinter {
      link.counts_from is none
        or (link.counts_from != 0
          and link.added_at is some(answered_at)
          and answered_at > described_at)
    }
  }

  claim first_report(links) != hinter
}

// And someone whose answer is accepted never loses to those who only wrote anything after it.
pub proof fn answer_keeps_its_place(links: [Link], mine: Link, answered_at: Moment) {
  require links.has(mine) and is_eligible(mine.entry)
  require mine.counts_from is some(number) and number > 0 and mine.added_at == answered_at
  require every link in links {
    if link.entry.report_id != mine.entry.report_id {
      (if link.entry.completed_at is some(time) { time > answered_at })
        and (if link.added_at is some(time) { time > answered_at })
    }
  }

  claim first_report(links) == mine.entry.report_id
}

// Nobody who was a duplicate on their own finding becomes first by a merge.
pub proof fn merge_promotes_no_duplicate(one: [Link], other: [Link], merged: [Link]) {
  require is_permutation(merged, one + other)

  claim first_report(merged) == first_report(one) or first_report(merged) == first_report(other)
}

// ## Disclosure

// A promise counts whether or not its report qualifies, or its link is waiting.
pub fn earliest_promise(entries: [Entry]) -> Date? {
  // No promise is broken.
  claim every entry in entries {
    if entry.promised_on is some(promised) { result is some(date) and date <= promised }
  }

  // And no date is made up.
  claim if result is some(date) {
    any entry in entries { entry.promised_on == date }
  }

  entries.filter_map(entry => entry.promised_on).min()
}

// ## Fixes

// A finding's note that it affects a product. Merged findings may each have one for that product.
pub data Affected { product_id: Int, has_fix: Bool }
pub Affected is Row

// A finding that names no product has had nothing fixed.
pub fn is_fixed(affected: [Affected]) -> Bool {
  claim result
    == (affected.size > 0 and every needed in affected {
      any other in affected { other.product_id == needed.product_id and other.has_fix }
    })

  fixed = Set.of(affected.filter(each => each.has_fix).map(each => each.product_id))
  affected.size > 0 and affected.all(needed => fixed.has(needed.product_id))
}

// Merging with a fixed finding never hides a product that nobody has fixed.
pub proof fn merge_hides_no_unfixed_product(
  one: [Affected],
  other: [Affected],
  merged: [Affected],
  product_id: Int,
) {
  require is_permutation(merged, one + other)
  require any each in one { each.product_id == product_id }
  require every each in one + other {
    if each.product_id == product_id { not each.has_fix }
  }

  claim not is_fixed(merged)
}
