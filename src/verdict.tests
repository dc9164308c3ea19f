fn entry(report_id: Int, submitted: u8, completed: u8?, status: Status = :open) -> Entry {
  Entry {
    report_id,
    status,
    submitted_at: Moment.from_seconds(submitted),
    completed_at: completed.map(seconds => Moment.from_seconds(seconds)),
    promised_on: none,
  }
}

test "the first to be complete wins, and not the first to be submitted" {
  expect first_report([entry(1, 0, 9), entry(2, 5, 5)]) == 2
}

test "a tie goes to the earlier submission" {
  expect first_report([entry(1, 4, 9), entry(2, 3, 9), entry(3, 5, 9)]) == 2
  expect first_report([entry(8, 4, 9), entry(7, 4, 9)]) == 7
}

test "a report that doesn't qualify is passed over" {
  passed_over = [entry(1, 0, none), entry(2, 1, 1, :withdrawn), entry(3, 2, 2, :rejected)]
  expect first_report([]) is none and first_report(passed_over) is none
  expect first_report(passed_over + [entry(4, 8, 9)]) == 4
}
