// A reporter answers a triager's question by adding a supplement to their report.
import error
import json { Json }
import sql { Row }
import server/db { Tx }
import server/http { Created }
import server/row
import server/row_ids { Id }
import server/verbs { Verbs }
import ./access { Login, Reader, Reporter, Reports }
import ./fields { Passage }
import ./reports
import ./turns

pub fn add_routes(edit router: http.Router<Login>) {
  // The longest one fits, even if JSON escapes every character.
  router.with(http.Options { max_body: 131_072 }, group => {
    group.change("POST /reports/:id/supplements", add_supplement)
  })
}

const max_supplements = 20

pub data Supplement { number: Int, text: Text, added_at: Moment }
pub Supplement is Json
pub Supplement is Row

// It's never removed, so a repeated request can always be shown it.
Supplement is row_ids.Searchable { skip text }

pub fn of_report(user: Reader, edit tx: Tx, id: Id<Reports>) -> List<Supplement> {
  tx.all<Supplement>("""
    select * from {access.visible_supplements(user)} where report_id = {id} order by number
    """)
}

data Answer is Json { text: Passage }

fn add_supplement(
  reporter: Reporter,
  edit tx: Tx,
  id: Id<Reports>,
  new: Answer,
) -> Created<Supplement> {
  // Only a triager can make it count.
  claim never uses access.save_verdict

  report = reports.find_open(reporter, edit tx, id)
  if report.completed_at is none {
    fail error.conflict("fill in the report instead", code: "not_complete")
  }

  waiting = reporter.links().where("report_id = {id} and question is not null")
  if tx.one<Int>("select report_id from {waiting} limit 1") is none {
    fail error.conflict("none of this report's links is waiting", code: "no_question")
  }

  rows = reporter.supplements()
  texts = turns.texts_of(edit tx, report, rows.read_only())
  if texts.supplements >= max_supplements {
    fail error.conflict("this report has as many as it may", code: "too_many_supplements")
  }

  Created(row.required(tx.execute_one<Supplement>("""
    insert into {rows.under_parent(id)} (number, text) values ({texts.next_number()}, {new.text})
    returning *
    """)))
}
