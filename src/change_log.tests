import ./helpers { put }

test "a batch starts at the first change that isn't confirmed" {
  var log = ChangeLog.new(10)
  for id in 0..5 { log.append(put(id, "a")) }
  log.confirm(12)
  log.confirm(11)
  expect log.backlog() == 3
  expect log.next_batch(2, 77, 5ms) == Batch {
    sent_at: 5ms,
    start: 12,
    changes: [put(2, "a"), put(3, "a")],
    log_end: 15,
    checksum: 77,
  }

  log.confirm(15)
  expect log.next_batch(2, 77, 5ms)
    == Batch { sent_at: 5ms, start: 15, changes: [], log_end: 15, checksum: 77 }
}
