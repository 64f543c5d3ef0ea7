import ./helpers { message }

fn assembler_after(lines: [Str]) -> Assembler {
  var assembler = Assembler.new()
  for line in lines { _ = assembler.add(message(line)) }
  assembler
}

// Returns the sequence numbers in each event that comes out.
fn events_in(lines: [Str]) -> List<List<Int>> {
  var assembler = Assembler.new(), events = List<List<Int>>()
  for line in lines {
    if assembler.add(message(line)) is some(event) {
      events.push(event.map(part => Int(part.stamp.sequence)))
    }
  }

  events
}

test "an event comes out with its last message" {
  expect events_in([
    "1 0 snapshot end", "2 0 cancel 1 more", "3 0 cancel 2 end", "4 0 cancel 3 more",
  ]) == [[1], [2, 3]]
}

test "an event with a message missing never comes out" {
  expect events_in([
    "1 0 snapshot more", "3 0 cancel 1 more", "4 0 cancel 2 end", "5 0 cancel 3 end",
  ]) == [[5]]
}

test "after a gap, only a snapshot is known to begin an event" {
  expect events_in(["1 0 snapshot end", "3 0 cancel 1 end", "5 0 snapshot end"]) == [[1], [5]]
}

test "a snapshot abandons an unfinished event" {
  expect events_in(["1 0 snapshot end", "2 0 cancel 1 more", "3 0 snapshot end"]) == [[1], [3]]
}

test "each kind of break is told apart" {
  expect Assembler.new().break_before(message("1 0 heartbeat end")) == :no_snapshot
  expect Assembler.new().break_before(message("7 0 snapshot end")) is none

  assembler = assembler_after(["7 0 snapshot more"])
  expect assembler.break_before(message("8 0 heartbeat end")) is none
  expect assembler.break_before(message("9 0 heartbeat end")) == :gap
  expect assembler.break_before(message("1:7 1 heartbeat end")) == :restart
  expect assembler.break_before(message("8 0 snapshot end")) == :unfinished_event
}

test "a message is old if its session or its number is, whatever its time" {
  assembler = assembler_after(["2:7 50 snapshot end", "2:8 40 heartbeat end"])
  time = each(0, 40, 50, 51)
  expect assembler.is_old(message("{each("9", "1:9", "2:1", "2:7", "2:8")} {time} snapshot end"))
  expect not assembler.is_old(message("{each("2:9", "2:10", "3:0")} {time} heartbeat end"))
}

test "an old message is ambiguous in just three cases" {
  assembler =
    assembler_after(["1:1 60 snapshot end", "2:7 50 snapshot end", "2:8 40 heartbeat end"])
  for line in [
    "1:9 61 heartbeat end",
    "2:1 61 heartbeat end",
    "2:8 39 heartbeat end",
    "2:8 40 heartbeat more",
    "2:8 40 cancel 1 end",
    "2:1 41 snapshot end",
    "2:7 50 snapshot more",
  ] {
    expect assembler.is_ambiguous(message(line))
  }

  for line in [
    "1:9 60 heartbeat end",
    "2:1 60 heartbeat end",
    "2:8 40 heartbeat end",
    "1:8 40 cancel 1 end",
    "2:1 40 snapshot end",
    "2:7 50 snapshot end",
    "1:2 60 snapshot end",
  ] {
    expect not assembler.is_ambiguous(message(line))
  }
}
