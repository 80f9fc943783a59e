test "a burst ends soon after its last event" {
  start = Clock.monotonic()
  var burst = Burst.new(start)
  burst.note("a.c", :moved_away, false, start)
  burst.note("ai", :created, true, start)
  _ = burst.prolong(start + 50ms)
  expect burst.end() - start == 150ms
}

test "a burst waits for a file that's being written" {
  start = Clock.monotonic()
  var burst = Burst.new(start)
  burst.note("a.c", each(:created, :written), false, start)
  burst.note("a.c", :metadata_changed, false, start)
  expect burst.end() - start == 5s

  burst.note("a.c", each(:closed_after_write, :removed, :moved_away), false, start)
  expect burst.end() - start == 100ms
}

test "constant changes don't keep a burst going, unless it's restarted" {
  start = Clock.monotonic()
  var burst = Burst.new(start)
  _ = burst.prolong(start + 5s)
  expect burst.end() - start == 5s

  burst.restart(start + 5s)
  expect burst.end() - start == 5.1s
}

test "a file that's open or has other code gets five seconds of its own, and no more" {
  start = Clock.monotonic()
  var burst = Burst.new(start)
  is_open = each(true, false)
  for now in [start + 4s, start + 9s] {
    if is_open {
      burst.note("a.c", :written, false, now)
    } else {
      burst.note_reading("a.c", none, true, now)
    }

    _ = burst.prolong(now)
  }

  expect burst.end() - start == 9s

  burst.note("a.c", :closed_after_write, false, start + 9s)
  burst.note_reading("a.c", none, false, start + 9s)
  expect burst.end() - start == 5s
}

test "the time that it takes to act on a release doesn't count as quiet" {
  start = Clock.monotonic()
  var burst = Burst.new(start)
  burst.note_reading("a.c", none, true, start + 6s)
  _ = burst.prolong(start + 6s)
  expect burst.due() - start == 6s and not burst.release(start + 6s).is_last

  burst.resume(start + 8s)
  expect burst.due() - start == 8.1s
  _ = burst.prolong(start + 9s)
  expect burst.due() - start == 9s
}
