// Reads the input's lines, until it ends or the program is told to stop.
import io
import streams { LineReader, LineTooLong }
import system
import tasks

const byte_order_mark = "\u{feff}"

// Like `io.Reader.each_line`, but returns between two lines once the task is canceled. Half a line
// is then left out.
pub fn each_line<E>(path: Path?, handle: fn([u8]) fails E | io.Error) {
  var reader = io.reader_or_stdin(path), lines = LineReader.new(system.no_limit)
  while not tasks.is_canceled() and advance(edit lines, edit reader) {
    line = lines.line()
    handle(if lines.number == 1 { line.strip_prefix(byte_order_mark) else line } else { line })
  }
}

fn advance(edit lines: LineReader, edit reader: io.Reader) -> Bool {
  lines.next(() => next_chunk(edit reader)) catch e {
    match e {
      LineTooLong(_) => panic("a line has no limit")
      io.Error(cause) => if cause.reason is :canceled { false } else { fail cause }
    }
  }
}

fn next_chunk(edit reader: io.Reader) -> List<u8>? {
  chunk = reader.next()

  // This pause covers a huge line. It follows the read because Ctrl-C stops a pipe's writer too,
  // and the half line that it leaves mustn't pass for the input's last.
  if tasks.sleep(0s) is not :woke { fail io.Error { path: reader.name, reason: :canceled } }
  chunk
}
