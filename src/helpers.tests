// Helpers that the modules' tests share.
import ./feed { Message }
import ./output { Output }
import ./replica { Replica }
import ./sequencer { Sequencer }

pub fn message(line: Str) -> Message { feed.parse(line) else panic("the line is blank") }
pub fn messages(lines: [Str]) -> List<Message> { lines.map(line => message(line)) }

pub fn two_bids() -> Replica {
  Replica.of(messages(["1 10 snapshot more", "2 10 add 1 buy 10 5 more", "3 11 add 2 buy 9 1 end"]))
}

pub fn text_of(outputs: [Output]) -> Text {
  var text = ""
  for output in outputs { output.write(edit text) }
  text
}

pub fn on_one_line(outputs: [Output]) -> Text { text_of(outputs).lines().join("; ") }

// Each step has a line of input, and what it should bring out. `at_end` is what the end of the
// input should. Returns the sequencer after that.
pub fn after_steps(take sequencer: Sequencer, steps: [(Str, Str)], at_end: Str = "") -> Sequencer {
  for (line, reply) in steps {
    expect (line, on_one_line(sequencer.accept(message(line)))) == (line, Text(reply))
  }

  expect on_one_line(sequencer.finish()) == at_end
  sequencer
}
