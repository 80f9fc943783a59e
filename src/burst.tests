test "a burst ends soon after its last event" {
  start = Clock.monotonic()
  var burst = Burst.new(start)
  burst.note("a.c", :moved_away, false)
  burst.note("ai", :created, true)
  burst.prolong(start + 50ms)
  expect burst.end() - start == 150ms
}

test "a burst waits for a file that's being written" {
  start = Clock.monotonic()
  var burst = Burst.new(start)
  burst.note("a.c", each(:created, :written), false)
  burst.note("a.c", :metadata_changed, false)
  expect burst.end() - start == 5s

  burst.note("a.c", each(:closed_after_write, :removed, :moved_away), false)
  expect burst.end() - start == 100ms
}

test "constant changes don't keep a burst going, unless it's restarted" {
  start = Clock.monotonic()
  var burst = Burst.new(start)
  burst.prolong(start + 5s)
  expect burst.end() - start == 5s

  burst.restart(start + 5s)
  expect burst.end() - start == 5.1s
}
