// What follows from a finding's reports and products. Each function is given the rows of all the
// findings that are merged together, so a merge is just a longer list.
must not panic

import json { Json }
import sql { Row }
import time { Date }

// The answers that are stored on a group's head, whose id this is.
pub data Verdict { id: Int, first_report_id: Int?, disclose_on: Date?, is_fixed: Bool }
pub Verdict is Row

// ## Credit

pub type Status = open | withdrawn | rejected
pub Status is Json
pub Status is Row

// A report that's linked to a finding. It has none of the reporter's text.
pub data Entry {
  report_id: Int,
  status: Status,
  submitted_at: Moment,
  completed_at: Moment?,
  promised_on: Date?,
}

pub Entry is Row { report_id as "id" }

// Reports are ranked by this. Ids count up, so they order two submissions in one microsecond.
type Place = (Moment, Moment, Int)

// Returns none if the report doesn't qualify.
fn Entry.place(self) -> Place? {
  if @status is not :open { return none }
  (try @completed_at, @submitted_at, @report_id)
}

spec fn qualifies(entry: Entry) -> Bool { entry.status is :open and entry.completed_at is not none }

spec fn is_ahead(one: Entry, other: Entry) -> Bool {
  mine = one.completed_at else return false
  theirs = other.completed_at else return true
  if mine != theirs { return mine < theirs }
  if one.submitted_at != other.submitted_at { return one.submitted_at < other.submitted_at }
  one.report_id < other.report_id
}

// Returns the id of the report whose reporter has the first credit.
pub fn first_report(entries: [Entry]) -> Int? {
  claim (result is not none) == any entry in entries { qualifies(entry) }

  claim if result is some(id) {
    any first in entries {
      first.report_id == id and qualifies(first) and every other in entries {
        if qualifies(other) { not is_ahead(other, first) }
      }
    }
  }

  (_, _, id) = try entries.filter_map(entry => entry.place()).min()
  id
}

pub type Credit = first | duplicate | not_qualified
pub Credit is Json

pub fn Entry.credit(self, first_report_id: Int?) -> Credit {
  claim (result is :not_qualified) == not qualifies(self)
  claim (result is :first) == (qualifies(self) and first_report_id == @report_id)

  if @place() is none { return :not_qualified }
  if first_report_id == @report_id { :first } else { :duplicate }
}

pub proof fn exactly_one_is_first(entries: [Entry], qualifying: Entry) {
  require entries.has(qualifying) and qualifies(qualifying)

  claim any entry in entries { entry.credit(first_report(entries)) is :first }

  claim every one in entries {
    every other in entries {
      if one.credit(first_report(entries)) is :first
          and other.credit(first_report(entries)) is :first {
        one.report_id == other.report_id
      }
    }
  }
}

// A reporter is told that theirs is a duplicate only if another really was ahead of it, and is told
// so whenever one was.
pub proof fn duplicate_means_another_was_ahead(entries: [Entry], mine: Entry) {
  require entries.has(mine) and qualifies(mine)

  // A report that's linked to several merged findings is listed once for each.
  require every other in entries {
    if other.report_id == mine.report_id { other == mine }
  }

  claim (mine.credit(first_report(entries)) is :duplicate)
    == any other in entries { qualifies(other) and is_ahead(other, mine) }
}

// The order in which triagers link and merge makes no difference, and nor does linking a report
// twice.
pub proof fn order_of_triage_is_ignored(one: [Entry], other: [Entry]) {
  require every entry in one { other.has(entry) }
  require every entry in other { one.has(entry) }

  claim first_report(one) == first_report(other)
}

// Nobody who was a duplicate on their own finding becomes first by a merge.
pub proof fn merge_promotes_no_duplicate(one: [Entry], other: [Entry], merged: [Entry]) {
  require is_permutation(merged, one + other)

  claim first_report(merged) == first_report(one) or first_report(merged) == first_report(other)
}

// ## Disclosure

// A promise counts whether or not its report qualifies.
pub fn earliest_promise(entries: [Entry]) -> Date? {
  // No promise is broken.
  claim every entry in entries {
    if entry.promised_on is some(promised) { result is some(date) and date <= promised }
  }

  // And no date is made up.
  claim if result is some(date) {
    any entry in entries { entry.promised_on == date }
  }

  entries.filter_map(entry => entry.promised_on).min()
}

// ## Fixes

// A finding's note that it affects a product. Merged findings may each have one for that product.
pub data Affected { product_id: Int, has_fix: Bool }
pub Affected is Row

// A finding that names no product has had nothing fixed.
pub fn is_fixed(affected: [Affected]) -> Bool {
  claim result
    == (affected.size > 0 and every needed in affected {
      any other in affected { other.product_id == needed.product_id and other.has_fix }
    })

  affected.size > 0 and affected.all(needed => has_fix(affected, needed.product_id))
}

fn has_fix(affected: [Affected], product_id: Int) -> Bool {
  affected.any(each => each.product_id == product_id and each.has_fix)
}

// Merging with a fixed finding never hides a product that nobody has fixed.
pub proof fn merge_hides_no_unfixed_product(
  one: [Affected],
  other: [Affected],
  merged: [Affected],
  product_id: Int,
) {
  require is_permutation(merged, one + other)
  require any each in one { each.product_id == product_id }
  require every each in one + other {
    if each.product_id == product_id { not each.has_fix }
  }

  claim not is_fixed(merged)
}
