import tasks

fn link(report_id: Int, submitted: u8, completed: u8?, status: Status = :open) -> Link {
  entry = Entry {
    report_id,
    status,
    submitted_at: Moment.from_seconds(submitted),
    completed_at: completed.map(seconds => Moment.from_seconds(seconds)),
    promised_on: none,
  }

  Link { entry, counts_from: 0, added_at: none }
}

fn Link.waiting(self) -> Link { Link { ..self, counts_from: none } }

fn Link.answered(self, at: u8) -> Link {
  Link { ..self, counts_from: 1, added_at: Moment.from_seconds(at) }
}

test "the first to be complete wins, and not the first to be submitted" {
  expect first_report([link(1, 0, 9), link(2, 5, 5)]) == 2
}

test "a tie goes to the earlier submission" {
  expect first_report([link(1, 4, 9), link(2, 3, 9), link(3, 5, 9)]) == 2
  expect first_report([link(8, 4, 9), link(7, 4, 9)]) == 7
}

test "a report that doesn't qualify is passed over" {
  passed_over = [link(1, 0, none), link(2, 1, 1, :withdrawn), link(3, 2, 2, :rejected)]
  expect first_report([]) is none and first_report(passed_over) is none
  expect first_report(passed_over + [link(4, 8, 9)]) == 4
}

test "a waiting link is passed over, but another link to the same report still counts" {
  (anns, bos) = (link(1, 0, 0), link(2, 5, 5))
  expect first_report([anns.waiting()]) is none and first_report([anns.waiting(), bos]) == 2
  expect first_report([anns.waiting(), bos, anns]) == 1
  expect counts_at([anns.waiting()]) is none
  expect counts_at([anns.waiting(), anns]) == anns.entry.completed_at
}

test "a link that counts from a supplement has its time, and a tie goes to the earlier submission" {
  (anns, bos) = (link(2, 0, 0), link(1, 5, 5))
  expect [4, 5, 6].map(at => first_report([bos, anns.answered(u8(at))])) == [2, 2, 1]
  expect first_report([bos.answered(7), anns.answered(7)]) == 2
  expect counts_at([anns.answered(9), anns.waiting(), anns.answered(3)]) == Moment.from_seconds(3)
}

// Each part has the same products and reports. Only one part has fixes and links that count, and it
// comes first or last.
test "a finding's answers fit in a request's CPU time, whatever its shape" {
  rows = 50_000
  parts = each(1, 50, 1000, rows)
  (per_part, counting_part) = (rows / parts, each(0, parts - 1))
  affected = List.filled_by(rows, at => {
    Affected { product_id: at % per_part, has_fix: at / per_part == counting_part }
  })

  links = List.filled_by(rows, at => {
    made = link(per_part - at % per_part, 0, 0)
    if at / per_part == counting_part { made } else { made.waiting() }
  })

  answers = tasks.isolated(limits: tasks.Limits { cpu: :total(250ms) }, () => {
    entries = links.map(each => each.entry)
    (is_fixed(affected), first_report(links), counts_at(links), earliest_promise(entries))
  })

  expect answers == (true, 1, Moment.from_seconds(0), none)
}
