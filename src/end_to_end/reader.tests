// Reads the command's output as its user would.
import ./exchange { Notice, View }

fn number(word: Str) -> Int { word.to_int() else panic("{word} isn't a number") }

// What a reader makes of the output, going by README.md.
pub fn replay(stdout: Str) -> List<Notice> {
  var notices = List<Notice>(), trades = List<Text>()
  var view = View(), is_live = false, news = Set<Text>()
  for line in stdout.lines() {
    words = line.words().list()
    if words[0] != "stale" { expect is_live == (line != "live") }

    // No publication is empty, has a price twice, or is cut off by a stale line.
    expect match words {
      ["stale", ..] => news.is_empty()
      ["publish", ..] => not news.is_empty()
      ["trade", ..] => news.add("trade {trades.size}")
      else => news.add(words.first_items(2).join(" "))
    }

    match words {
      ["live"] => is_live = true
      ["trade", ..] => trades.push(line)
      ["bid" | "ask", price, total] => {
        key = "{words[0]} {price}"
        expect number(total) != (view.get(key) else 0)
        if total == "0" { view.swap_remove(key) } else { view[key] = number(total) }
      }
      ["publish", ..] => {
        notices.push(:published(line, replace(edit trades, []), view))
        news.clear()
      }
      ["stale", ..] => {
        notices.push(:stale(line))
        view.clear()
        is_live = false
      }
      else => panic("unexpected output: {line}")
    }
  }

  expect news.is_empty()
  notices
}
