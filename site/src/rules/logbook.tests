import ./samples { ledger_of, marking_of, two_calls }

test "the logbook keeps the latest forty stops" {
  var logbook = Logbook {}
  logbook.record(marking_of(ledger_of(two_calls, [(:back, 64)]), 6000))
  expect logbook.entries == [Entry { played_at: Progress {}, mistakes: [:forgotten] }]
  for _ in 0..40 {
    logbook.record(marking_of(ledger_of(two_calls, [(:back, 64), (:first, 26)]), 6000))
  }

  expect logbook.entries.size == 40 and logbook.entries.all(entry => entry.mistakes.is_empty())
  expect logbook.progress == Progress { sums: 15, memory: 9 }
}
