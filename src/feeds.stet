// Keeps a connection to one operator's feed, which sends a report on each line.
import backoff
import net
import settings { Peer }
import streams
import tasks
import ./keeper { Keeper }
import ./reports
import ./rota { FeedTurn }

const max_line_bytes = 64 << 10

// A mobile link can die without closing. A feed with nothing to report sends blank lines.
const longest_silence = 1m

// A broken feed may send thousands of bad lines a second, so the log gets one this often.
const complaint_interval = 1m

type Feed {
  number: Size,
  name: Text,
  retries: backoff.Backoff,
  lines_skipped: Int = 0,
  last_complaint: MonotonicTime? = none,
}

// Passes the feed's reports to the keeper, and reconnects whenever it has to, until it's canceled.
pub fn follow(peer: Peer, number: Size) {
  var feed = Feed {
    number,
    name: "{peer.host}:{peer.port}",
    retries: backoff.Backoff.new(max_attempts: Int.max_value(), first_delay: 1s, max_delay: 30s),
  }

  loop {
    feed.read_until_closed(peer) catch e {
      if tasks.is_canceled() { return }
      Log.line("feed {feed.name}: {e}")
    }

    if not feed.retries.wait() { return }
  }
}

fn Feed.read_until_closed(edit self, peer: Peer) {
  connection = net.connect(peer.host, peer.port)
  Log.line("feed {@name}: connected")
  var lines = streams.LineReader.new(max_line_bytes)

  // Lines that have already arrived take no wait, so a busy feed has to give way to the other
  // tasks.
  var turn = FeedTurn.new()
  while turn.carry_on() {
    has_line = tasks.limit_waits(longest_silence, () => connection.next_line(edit lines)) catch e {
      if e.cause is not :long_line(_) { fail e }
      @skip_line("it's over {max_line_bytes} bytes long")
      continue
    }

    if not has_line { return Log.line("feed {@name}: closed by the operator") }
    @handle(lines.line())
  }
}

fn Feed.handle(edit self, line: [u8]) {
  if not line.trim().is_empty() {
    now = Clock.now()
    report = reports.parse(line, now) catch e { return @skip_line("{e}") }
    Keeper.accept(report, @number, now) catch e { return @skip_line("{e}") }
  }

  @retries.reset()
}

fn Feed.skip_line(edit self, reason: LogLine) {
  @lines_skipped += 1
  now = Clock.monotonic()
  if @last_complaint is some(last) and now - last < complaint_interval { return }
  @last_complaint = now
  Log.line("feed {@name}: skipped a line ({@lines_skipped} so far): {reason}")
}
