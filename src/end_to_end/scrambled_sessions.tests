// Loses, copies and reorders the messages of several sessions. Unlike the made-up exchange, these
// tests know none of the rules for ignoring a message.
import random
import server/scenarios { run_command }
import ../main { with_tool }
import ./exchange { View }
import ./reader { replay }

// A feed's lines, the true view after each of its events, and the trades of those events.
type Truth { lines: List<Text> = [], views: Map<Text, View> = Map(), trades: List<Text> = [] }

fn Truth.add_message(edit self, stamp: Str, body: Str, ends_event: Bool, view: View) {
  @lines.push("{stamp} {body} {if ends_event { "end" } else { "more" }}")
  if ends_event { @views["publish {stamp}"] = view }
}

// Each session has 12 messages, opens and closes with a snapshot, and has its orders at a price of
// its own. Times always rise.
fn two_sessions(edit rng: random.Rng) -> Truth {
  var truth = Truth {}, view = View()
  for session in 1..=2 {
    for sequence in 1..=12 {
      stamp = "{session}:{sequence} {session * 100 + sequence}"
      if sequence is 1 | 11 or (sequence < 11 and rng.below(4) == 0) {
        view.clear()
        truth.add_message(stamp, "snapshot", ends_event: false, view)
      } else {
        view.increment("bid {session}")
        body = "add {session * 100 + sequence} buy {session} 1"
        truth.add_message(stamp, body, ends_event: true, view)
      }
    }
  }

  truth
}

// The sessions' numbers and times are few, and so overlap. Each opens on a snapshot, has its orders
// at a price of its own, and may stop inside an event.
fn three_sessions(edit rng: random.Rng, can_time_fall: Bool = true) -> Truth {
  var truth = Truth {}
  for session in 1..=3 {
    first = rng.below(8)
    var view = View(), trades = List<Text>(), ends_event = true, time = 0
    for sequence in first..=first + rng.below(10) {
      time = if can_time_fall { rng.below(20) } else { time + 400 * rng.below(3) }
      stamp = "{session}:{sequence} {time}"
      var body = "add {session * 100 + sequence} buy {session} 1"
      if sequence == first or (ends_event and rng.below(4) == 0) {
        body = "snapshot"
        view.clear()
      } else if rng.below(3) == 0 {
        body = "trade {session} 1"
        trades.push("trade {stamp} {session} 1")
      } else {
        view.increment("bid {session}")
      }

      ends_event = rng.below(3) > 0
      truth.add_message(stamp, body, ends_event, view)
      if ends_event { truth.trades.append(replace(edit trades, [])) }
    }
  }

  truth
}

// Loses some of the lines, and puts copies of any of them in anywhere.
fn scrambled(lines: [Text], edit rng: random.Rng) -> List<Text> {
  var arrived = List<Text>()
  for line in lines {
    if rng.below(6) > 0 { arrived.push(line) }
    while rng.below(6) == 0 { arrived.push(lines[rng.below(lines.size)]) }
  }

  arrived
}

// Shuffles each session's lines among copies of some of them, but keeps its first line first.
fn reordered(lines: [Text], edit rng: random.Rng) -> List<Text> {
  var arrived = List<Text>()
  for session in lines.chunks_by(line => Text(line.cut(':').0)) {
    var rest = copy session[1..]
    while rng.below(4) > 0 { rest.push(session[rng.below(session.size)]) }
    rng.shuffle(edit rest)
    arrived.push(session[0])
    arrived.append(rest)
  }

  arrived
}

// Runs the command on these lines, checks that each publication is true, and returns the trades.
fn published_trades(lines: [Text], arguments: Str, truth: Truth) -> List<Text> {
  var published = List<Text>()
  for notice in replay(run_command(arguments, input: lines.join("\n")).stdout) {
    if notice is :published(line, trades, view) {
      expect view == truth.views.get(line)
      published.extend(trades)
    }
  }

  published
}

test "every publication is true, whichever old messages arrive after a restart" (seed: Int)
    with scenarios {
  var rng = random.new(seed)
  truth = two_sessions(edit rng)
  earlier = truth.lines[..12]
  var lines = copy earlier[..1 + rng.below(earlier.size)]
  for at, line in truth.lines[12..] {
    lines.push(line)
    while at < 10 and rng.below(2) == 0 { lines.push(earlier[rng.below(earlier.size)]) }
  }

  with_tool(() => {
    notices = replay(run_command("--slice 0s", input: lines.join("\n")).stdout)
    for notice in notices {
      if notice is :published(line, _, view) { expect view == truth.views[line] }
    }

    // No stray comes during the last snapshot, so that one brings the book back.
    expect notices.last() is some(:published(_, _, view))
      and view == truth.views["publish 2:12 212"]
  })
}

test "whichever messages arrive, every publication is true and no trade comes twice" (seed: Int)
    with scenarios {
  var rng = random.new(seed)
  with_tool(() => {
    for _ in 0..10 {
      truth = three_sessions(edit rng)
      lines = scrambled(truth.lines, edit rng)
      for arguments in ["--slice 0s", "--slice 0s --wait 1us --max-waiting 3", "--prompt-trades"] {
        trades = published_trades(lines, arguments, truth)
        expect trades == truth.trades.filter(trade => trades.has(trade))
      }
    }
  })
}

test "a feed that's complete and in order loses no trade, whatever its clock does" (seed: Int)
    with scenarios {
  var rng = random.new(seed)
  with_tool(() => {
    for slice in ["0s", "1s"] {
      for _ in 0..5 {
        truth = three_sessions(edit rng)
        expect published_trades(truth.lines, "--slice {slice}", truth) == truth.trades
        expect published_trades(truth.lines, "--slice {slice} --wait 1us", truth) == truth.trades
      }
    }
  })
}

test "if nothing is given up on, reordering and exact copies change no output" (seed: Int)
    with scenarios {
  var rng = random.new(seed)
  with_tool(() => {
    for slice in ["0s", "1us", "1s"] {
      lines = three_sessions(edit rng, can_time_fall: false).lines
      arrived = reordered(lines, edit rng)
      for arguments in ["--slice {slice}", "--slice {slice} --prompt-trades"] {
        expect run_command("{arguments} --wait 1s", input: arrived.join("\n")).stdout
          == run_command(arguments, input: lines.join("\n")).stdout
      }
    }
  })
}
