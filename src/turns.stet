// Whose turn it is on a link that's waiting on a question.
//
// A report's texts are numbered in the order that they're saved: 0 is the report itself, once it's
// complete, and its supplements go on from 1. When a question is asked, its link stores the number
// that the next text will have, as `answer_number`. It's the reporter's turn until that text
// exists, and then a triager's. Times wouldn't do, since they can tie, or be out of order between
// requests that overlap.
import json { Json }
import sql { Row }
import server/db { Tx }
import server/row
import ./access { Reader, Reports, Supplements }
import ./verdict { Entry }

// The texts that a report has so far.
pub type Texts { is_complete: Bool, pub readonly supplements: Int }

pub fn texts_of(edit tx: Tx, report: Entry, rows: sql.Rows<Supplements>) -> Texts {
  if report.completed_at is none { return Texts { is_complete: false, supplements: 0 } }
  count = tx.one<Int>("select count(*) from {rows} where report_id = {report.report_id}")
  Texts { is_complete: true, supplements: row.required(count) }
}

pub fn Texts.next_number(self) -> Int {
  if @is_complete { @supplements + 1 } else { 0 }
}

// What a link stores beside a question that's asked now. One that has no question stores none.
pub fn Texts.answer_number(self, question: Str?) -> Int? {
  if question is none { none } else { @next_number() }
}

pub type Party = triager | reporter
pub Party is Json
pub Party is Row

// A waiting link. Its answer is either the report's completion, or a supplement.
data Question is Row { report_id: Int, needs_completion: Bool, has_supplement: Bool }

fn questions(user: Reader) -> sql.Rows<Question> {
  """
    select link.report_id, link.answer_number = 0 as needs_completion,
      exists (select 1 from {access.visible_supplements(user)} answer
        where answer.report_id = link.report_id and answer.number = link.answer_number) as has_supplement
    from {access.visible_links(user)} link where link.question is not null
    """
}

// Holds of an open report if it's this party's turn on any of its links. Time any rewrite, since a
// join to the supplements, or a statement for each party, made some long lists slower.
pub fn awaits(user: Reader, party: Party) -> sql.Where<Reports> {
  is_answered: sql.Fragment<Question> =
    "((question.needs_completion and report.completed_at is not null) or question.has_supplement)"
  """
    report.status = 'open' and exists (
      select 1 from {questions(user)} question
      where question.report_id = report.id
        and case {party}::text when 'triager' then {is_answered} else not ({is_answered}) end)
    """
}
