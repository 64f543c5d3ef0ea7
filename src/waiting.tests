import ./helpers { message, messages }

fn waiting_with(lines: [Str]) -> Waiting {
  var waiting = Waiting.new()
  for early in messages(lines) { waiting.add(early) }
  waiting
}

test "messages are found by number, and come out lowest first" {
  var waiting = waiting_with(["7 1 cancel 7 end", "3 3 cancel 3 end", "5 2 cancel 5 end"])
  expect waiting.count() == 3 and waiting.lowest_number() == 3
  expect waiting.get(5) == message("5 2 cancel 5 end") and waiting.get(4) is none
  expect waiting.has_number_above(6) and not waiting.has_number_above(7)

  for sequence in [3, 5, 7] { expect waiting.pop()?.stamp.sequence == sequence }
  expect waiting.pop() is none and waiting.lowest_number() is none
  expect waiting.count() == 0 and not waiting.has_number_above(0)
}

test "the earliest time may be any message's, and stays until all that have it are gone" {
  var waiting = waiting_with([
    "1 20 heartbeat end", "2 10 heartbeat end", "3 10 heartbeat end", "4 30 heartbeat end",
  ])

  for time in [10, 10, 10, 30] {
    expect waiting.earliest_time() == time
    _ = waiting.pop()
  }

  expect waiting.earliest_time() is none
}
