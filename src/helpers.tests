import ./feed { Message }

pub fn message(line: Str) -> Message { feed.parse(line) else panic("the line is blank") }
pub fn messages(lines: [Str]) -> List<Message> { lines.map(line => message(line)) }
