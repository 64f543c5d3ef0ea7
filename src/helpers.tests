import ./feed { Message }
import ./output { Output }

pub fn message(line: Str) -> Message { feed.parse(line) else panic("the line is blank") }
pub fn messages(lines: [Str]) -> List<Message> { lines.map(line => message(line)) }

pub fn text_of(outputs: [Output]) -> Text {
  var text = ""
  for output in outputs { output.write(edit text) }
  text.trim().replace("\n", "; ")
}
