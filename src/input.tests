fn Input.take_all(edit self, time: MonotonicTime) -> List<Command> {
  var commands = List<Command>()
  while @next_read_by(time) is some(command) { commands.push(command) }
  commands
}

test "lines are the same wherever the input is cut" {
  text = concat([" \tstatus \r\n\n  \nstatus now\nStatus\nstatus", [0xff], "\nstatus\nsta"])
  cut = each(0..=text.size)
  now = Clock.monotonic()
  var input = Input.new(true)
  input.add(text[..cut], now)
  input.add(text[cut..], now)
  expect input.take_all(now) == [:status, :unknown, :unknown, :unknown, :status]
}

test "a command counts from when its line ended" {
  start = Clock.monotonic()
  var input = Input.new(true)
  input.add("oops\nsta", start)
  input.add("tus\n", start + 1s)
  expect input.take_all(start + 999ms) == [:unknown]
  expect input.take_all(start + 1s) == [:status] and not input.has_commands()
}
